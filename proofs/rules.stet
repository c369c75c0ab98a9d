// The lemmas behind proved.stet.
part of proved

spec fn is_in_case(case: Case, byte: u8) -> Bool {
  match case {
    :sensitive => true
    :ignored => byte is not 'A'..='Z'
    :uppercased => byte is not 'a'..='z'
  }
}

proof fn in_one_case(codec: Codec, path: [u8], key: [u8]) {
  require codec.spells(path, key)

  claim every byte in path { is_in_case(codec.alphabet.storage.case, byte) } by {
    byte_in_case(codec, path, key, byte)
  }
}

proof fn byte_in_case(codec: Codec, path: [u8], key: [u8], byte: u8) {
  require codec.spells(path, key), path.has(byte)

  claim is_in_case(codec.alphabet.storage.case, byte)

  if byte < 128 and byte != '/' and byte != codec.alphabet.joiner {
    text = layout.stripped(codec.alphabet, path)
    prove text.has(byte)
  }
}

proof fn never_inside(alphabet: Alphabet, file: [u8], other: [u8]) {
  require layout.is_file_path(alphabet, file.parts('/'))
  require layout.is_file_path(alphabet, other.parts('/'))

  claim not other.starts_with(file + "/")

  if other.starts_with(file + "/") {
    below = other[file.size + 1..]
    prove other == file + ['/'] + below
    last = file.parts('/').size - 1
    prove other.parts('/')[last] == file.parts('/')[last]
  }
}

proof fn never_inside_when_folded(alphabet: Alphabet, folding: Folding, file: [u8], other: [u8]) {
  require all_fold_safely(alphabet.storage.case)
  require is_utf8(file), layout.is_file_path(alphabet, file.parts('/'))
  require is_utf8(other), layout.is_file_path(alphabet, other.parts('/'))

  spec case = alphabet.storage.case
  spec folder = folded(case, folding, file) + [Int('/')]
  claim not folder.is_prefix_of(folded(case, folding, other))

  if folder.is_prefix_of(folded(case, folding, other)) {
    folding_is_undone(alphabet, folding, file)
    folding_is_undone(alphabet, folding, other)
    character_is_restored(case, folding, '/')
    prefix_of_characters(file + "/", other)
    never_inside(alphabet, file, other)
  }
}

proof fn prefix_of_characters(start: [u8], text: [u8]) {
  require is_utf8(start), is_utf8(text), utf8_chars(start).is_prefix_of(utf8_chars(text))

  claim text.starts_with(start)

  rest = utf8_chars(text)[utf8_chars(start).size..]
  unicode.utf8_decodes_to_scalars(text)
  unicode.utf8_round_trips_chars(rest)
  utf8_back(start + unicode.utf8_of_chars(rest), text)
}

proof fn legal_as_described(storage: Storage, codec: Codec, name: [u8]) {
  require codec.alphabet.storage == storage.with_names_as_written()
  require layout.is_legal_name(codec.alphabet, name)

  claim is_legal(storage, name)
}
