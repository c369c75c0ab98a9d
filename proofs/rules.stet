// The lemmas behind proved.stet.
part of proved

spec fn is_in_case(case: Case, byte: u8) -> Bool {
  match case {
    :sensitive => true
    :ignored => byte is not 'A'..='Z'
    :uppercased => byte is not 'a'..='z'
  }
}

proof fn in_one_case(codec: Codec, path: [u8], key: [u8]) {
  require codec.spells(path, key)

  claim every byte in path { is_in_case(codec.alphabet.storage.case, byte) } by {
    byte_in_case(codec, path, key, byte)
  }
}

proof fn byte_in_case(codec: Codec, path: [u8], key: [u8], byte: u8) {
  require codec.spells(path, key), path.has(byte)

  claim is_in_case(codec.alphabet.storage.case, byte)

  if byte < 128 and byte != '/' and byte != codec.alphabet.joiner {
    text = layout.stripped(codec.alphabet, path)
    prove text.has(byte)
  }
}

proof fn never_inside(codec: Codec, file: [u8], other: [u8]) {
  require layout.is_file_path(codec.alphabet, file.parts('/'))
  require layout.is_file_path(codec.alphabet, other.parts('/'))

  claim not other.starts_with(file + "/")

  if other.starts_with(file + "/") {
    below = other[file.size + 1..]
    prove other == file + ['/'] + below
    last = file.parts('/').size - 1
    prove other.parts('/')[last] == file.parts('/')[last]
  }
}

proof fn legal_as_described(storage: Storage, codec: Codec, name: [u8]) {
  require codec.alphabet.storage == storage.with_names_as_written()
  require layout.is_legal_name(codec.alphabet, name)

  claim is_legal(storage, name)
}
