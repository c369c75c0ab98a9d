// Why a path of many parts is legal and reads back, if each part's is and does.
part of parts

spec fn with_start(start: [u8], rest: List<u8>?) -> List<u8>? { start + try rest }

pub spec fn joined(first: List<u8>?, between: u8, second: List<u8>?) -> List<u8>? {
  (try first) + [between] + try second
}

// What `read_part` gives.
spec fn part_of(alphabet: Alphabet, path: [u8]) -> List<u8>? {
  opaque

  text = layout.stripped(alphabet, path)
  if is_utf8(text) { spelling.spelled_bytes(alphabet, text) } else { none }
}

spec fn is_part_path(alphabet: Alphabet, path: [u8], part: [u8], role: Role) -> Bool {
  part_of(alphabet, path) == part
    and layout.is_path(alphabet, (path + layout.ending(alphabet, role)).parts('/'), role)
    and layout.is_one_part(alphabet, path)
}

// What `write_part` gives.
spec fn part_path(alphabet: Alphabet, part: [u8], role: Role) -> List<u8>? {
  opaque

  claim if result is some(path) { is_part_path(alphabet, path, part, role) }

  if part.size > 1 << 48 or not (write_part(alphabet, part, role) returns _) { return none }
  write_part(alphabet, part, role).bytes
}

pub proof fn path_is_sound(alphabet: Alphabet, key: [u8], role: Role, path: [u8]) {
  require path_of(alphabet, key, role) == path

  claim key_of(alphabet, path) == key
  claim layout.is_path(alphabet, (path + layout.ending(alphabet, role)).parts('/'), role)
  claim not layout.is_after_piece(alphabet, path, path.size)

  decreases key.size

  if alphabet.separator is some(separator) and key.find_or_end(separator) < key.size {
    end = key.find_or_end(separator)
    if part_path(alphabet, key[..end], :folder) is some(first)
        and path_of(alphabet, key[end + 1..], role) is some(below) {
      path_is_sound(alphabet, key[end + 1..], role, below)

      folder_in_front(alphabet, first, below, role)

      // The reader cuts the path just where the writer joined it.
      first_part_read(alphabet, separator, first, below)
    }
  }
}

proof fn folder_in_front(alphabet: Alphabet, folder: [u8], below: [u8], role: Role) {
  spec ending = layout.ending(alphabet, role)

  require alphabet.separator is not none, layout.is_path(alphabet, folder.parts('/'), :folder)
  require layout.is_path(alphabet, (below + ending).parts('/'), role)

  claim layout.is_path(alphabet, (folder + "/" + below + ending).parts('/'), role)
}

proof fn first_part_read(alphabet: Alphabet, separator: Ascii, first: [u8], below: [u8]) {
  require alphabet.separator == separator, layout.is_one_part(alphabet, first)

  spec path = first + "/" + below
  claim key_of(alphabet, path)
    == joined(part_of(alphabet, first), separator, key_of(alphabet, below))
}
