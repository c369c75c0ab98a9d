// The lemmas behind proved.stet.
part of proved

spec fn has_legal_names(alphabet: Alphabet, path: [u8]) -> Bool {
  every name in path.parts('/') { layout.has_legal_characters(alphabet, name) }
}

proof fn never_inside(alphabet: Alphabet, file: [u8], other: [u8]) {
  require layout.is_path(alphabet, file.parts('/'), :file)
  require layout.is_path(alphabet, other.parts('/'), :file)

  claim not other.starts_with(file + "/")

  if other.starts_with(file + "/") {
    below = other[file.size + 1..]
    prove other == file + ['/'] + below
    last = file.parts('/').size - 1
    prove other.parts('/')[last] == file.parts('/')[last]
  }
}

// Ignoring case puts no path inside a folder, and takes none out of it.
proof fn inside_when_folded(alphabet: Alphabet, folding: Folding, folder: [u8], path: [u8]) {
  require all_fold_safely(alphabet.storage.case)
  require is_utf8(folder), has_legal_names(alphabet, folder)
  require is_utf8(path), has_legal_names(alphabet, path)

  spec case = alphabet.storage.case
  spec seen = folded(case, folding, folder) + [Int('/')]
  claim seen.is_prefix_of(folded(case, folding, path)) == path.starts_with(folder + "/")

  folding_is_undone(alphabet, folding, folder)
  folding_is_undone(alphabet, folding, path)
  if seen.is_prefix_of(folded(case, folding, path)) {
    character_is_restored(case, folding, '/')
    prefix_of_characters(folder + "/", path)
  }

  if path.starts_with(folder + "/") {
    prove path == folder + "/" + path[folder.size + 1..]
    utf8_chars_join(folder, "/")
    utf8_chars_join(folder + "/", path[folder.size + 1..])
    prove Int(folded_char(folding, '/')) == Int('/')
  }
}

proof fn prefix_of_characters(start: [u8], text: [u8]) {
  require is_utf8(start), is_utf8(text), utf8_chars(start).is_prefix_of(utf8_chars(text))

  claim text.starts_with(start)

  rest = utf8_chars(text)[utf8_chars(start).size..]
  unicode.utf8_decodes_to_scalars(text)
  unicode.utf8_round_trips_chars(rest)
  utf8_back(start + unicode.utf8_of_chars(rest), text)
}

proof fn legal_as_described(storage: Storage, codec: Codec, name: [u8]) {
  require codec.alphabet.storage == with_written_forms(storage)
  require layout.is_legal_name(codec.alphabet, name)

  claim is_legal(storage, name)
}
