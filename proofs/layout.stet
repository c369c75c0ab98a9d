// Why each name is legal, and why the names together hold the whole spelling.
part of layout

spec fn holds_start(alphabet: Alphabet, name: Name, rest: [u8], role: Role) -> Bool {
  is_first_piece(alphabet, name, rest) or is_last_name(alphabet, name, rest, role)
}

// Whether a name is a piece that holds one or more whole characters from the start of `rest`.
spec fn is_first_piece(alphabet: Alphabet, name: Name, rest: [u8]) -> Bool {
  is_piece(alphabet, name.text)
    and not name.text.has('/')
    and name.held >= 1
    and rest.is_boundary(name.held)
    and stripped(alphabet, name.text) == rest[..name.held]
}

// Whether a name holds all of `rest`, and shows its role unless an extension will.
spec fn is_last_name(alphabet: Alphabet, name: Name, rest: [u8], role: Role) -> Bool {
  not is_piece(alphabet, name.text)
    and not name.text.has('/')
    and name.held == rest.size
    and is_with_or_without_mark(alphabet, stripped(alphabet, name.text), rest)
    and (ending(alphabet, role).size > 0
      or is_folder_name(alphabet, name.text) == ends_in_folder(alphabet, role))
}

// Whether a name is a legal piece, or will be a legal last name once it has its ending.
spec fn is_legal_when_ended(alphabet: Alphabet, name: [u8], role: Role) -> Bool {
  if is_piece(alphabet, name) { return is_legal_name(alphabet, name) }
  ended = name + ending(alphabet, role)
  is_legal_name(alphabet, ended)
    and is_folder_name(alphabet, ended) == ends_in_folder(alphabet, role)
}

// Whether a path is empty, or is some pieces that each have a slash after them.
spec fn is_open_part(alphabet: Alphabet, path: [u8]) -> Bool {
  (path.size == 0 or path[path.size - 1] == '/')
    and every at in 0..path.size { not is_part_end(alphabet, path, at) }
}

// Whether these are the names of a path that's empty, or ends with a folder and its slash.
spec fn is_open_folder(alphabet: Alphabet, names: [[u8]]) -> Bool {
  names.size >= 1 and names[names.size - 1].size == 0 and every i in 0..names.size - 1 {
    is_legal_name(alphabet, names[i]) and is_folder_name(alphabet, names[i])
  }
}

proof fn nothing_to_strip(alphabet: Alphabet, spelling: [u8]) {
  require is_utf8(spelling), is_spelling(alphabet, spelling)

  claim not spelling.has('/') and not spelling.has(alphabet.joiner)
  claim stripped(alphabet, spelling) == spelling
}

proof fn spelling_cut(alphabet: Alphabet, spelling: [u8], at: Int) {
  require is_utf8(spelling), spelling.is_boundary(at)
  require is_spelling(alphabet, spelling), ends_well(alphabet, spelling)

  claim is_utf8(spelling[..at]) and is_spelling(alphabet, spelling[..at])
  claim is_spelling(alphabet, spelling[at..]) and ends_well(alphabet, spelling[at..])

  utf8_chars_cut(spelling, at)
}

proof fn first_char_fits(alphabet: Alphabet, spelling: [u8]) {
  require is_utf8(spelling), is_spelling(alphabet, spelling), spelling.size > 0

  claim utf8_width(spelling[0]) + 2 <= alphabet.storage.max_name_bytes
  claim spelling.is_boundary(utf8_width(spelling[0]))
}

proof fn joiner_behind(alphabet: Alphabet, part: [u8]) {
  require is_utf8(part), is_spelling(alphabet, part)

  claim has_legal_characters(alphabet, part + [alphabet.joiner])
  claim stripped(alphabet, part + [alphabet.joiner]) == part

  nothing_to_strip(alphabet, part)
}

proof fn mark_behind(alphabet: Alphabet, part: [u8]) {
  require is_utf8(part), is_spelling(alphabet, part)

  spec marked = part + [alphabet.escape_mark]
  claim has_legal_characters(alphabet, marked) and stripped(alphabet, marked) == marked
  claim marked.has('.') == part.has('.')

  nothing_to_strip(alphabet, part)
}

proof fn ascii_characters(text: [u8]) {
  require every byte in text { byte < 128 }

  claim utf8_chars(text).size == text.size
  claim every at in 0..text.size { utf8_chars(text)[at] == Int(text[at]) }

  decreases text.size

  if text.size > 0 { ascii_characters(text[1..]) }
}

proof fn extension_is_legal(alphabet: Alphabet) {
  require not alphabet.extension.is_empty()

  claim has_legal_characters(alphabet, alphabet.extension)

  ascii_characters(alphabet.extension)
}

proof fn extension_behind(alphabet: Alphabet, name: [u8]) {
  require has_legal_characters(alphabet, name), not alphabet.extension.is_empty()

  spec ended = name + alphabet.extension.bytes
  claim has_legal_characters(alphabet, ended) and not is_folder_name(alphabet, ended)
  claim if name.first() == alphabet.joiner { not is_reserved_or_starts_badly(alphabet, ended) }

  extension_is_legal(alphabet)
  if name.first() == alphabet.joiner { joiner_starts_well(alphabet, ended) }
}

proof fn joiner_in_front(alphabet: Alphabet, name: [u8]) {
  require has_legal_characters(alphabet, name)

  spec longer = [alphabet.joiner] + name
  claim has_legal_characters(alphabet, longer)
  claim stripped(alphabet, longer) == stripped(alphabet, name)
  claim not is_reserved_or_starts_badly(alphabet, longer)

  joiner_starts_well(alphabet, longer)
}

proof fn still_last_name(alphabet: Alphabet, name: Name, longer: Name, rest: [u8], role: Role) {
  require is_last_name(alphabet, name, rest, role), not name.text.has(alphabet.joiner)
  require longer.text == [alphabet.joiner] + name.text.bytes, longer.held == name.held

  claim is_last_name(alphabet, longer, rest, role)
}

proof fn joiner_starts_well(alphabet: Alphabet, name: [u8]) {
  require name.size > 0, name[0] == alphabet.joiner

  claim not is_reserved_or_starts_badly(alphabet, name)
}

proof fn name_added(alphabet: Alphabet, path: [u8], name: [u8], role: Role) {
  require is_open_folder(alphabet, path.parts('/')), is_legal_when_ended(alphabet, name, role)

  claim stripped(alphabet, path + name) == stripped(alphabet, path) + stripped(alphabet, name)
  claim stripped(alphabet, path + name + "/") == stripped(alphabet, path + name)
  claim if is_piece(alphabet, name) { is_open_folder(alphabet, (path + name + "/").parts('/')) }
  claim if not is_piece(alphabet, name) {
    is_path(alphabet, (path + name + ending(alphabet, role)).parts('/'), role)
  }

  if is_piece(alphabet, name) { last_part_filled(path, name) }
}

proof fn part_continued(alphabet: Alphabet, path: [u8], name: [u8]) {
  require is_open_part(alphabet, path), not name.has('/')

  claim if is_piece(alphabet, name) {
    is_open_part(alphabet, path + name + "/")
  } else {
    is_one_part(alphabet, path + name)
  }
}

proof fn last_part_filled(path: [u8], name: [u8]) {
  spec names = path.parts('/')

  require not name.has('/')

  claim (path + name).parts('/') == names[..names.size - 1] + [names[names.size - 1] + name]

  decreases path.size

  end = path.find_or_end('/')
  if end < path.size {
    last_part_filled(path[end + 1..], name)
    parts_join(path[..end], '/', path[end + 1..] + name)
  }
}
