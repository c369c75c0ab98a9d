// Why a path can be taken apart at any separator, which is what the rules about folders rest on.
part of parts

pub proof fn written_apart(
  alphabet: Alphabet,
  separator: Ascii,
  above: [u8],
  below: [u8],
  role: Role,
) {
  require alphabet.separator == separator

  spec key = above + [separator] + below
  claim path_of(alphabet, key, role)
    == joined(path_of(alphabet, above, :folder), '/', path_of(alphabet, below, role))

  decreases above.size

  end = above.find_or_end(separator)
  prove key.find_or_end(separator) == end
  if end < above.size {
    written_apart(alphabet, separator, above[end + 1..], below, role)
  }
}

proof fn read_apart(alphabet: Alphabet, separator: Ascii, above: [u8], below: [u8]) {
  require alphabet.separator == separator, not layout.is_after_piece(alphabet, above, above.size)

  spec path = above + "/" + below
  claim key_of(alphabet, path)
    == joined(key_of(alphabet, above), separator, key_of(alphabet, below))

  decreases above.size

  end = layout.first_part_size(alphabet, above)
  if end < above.size {
    first = above[..end]
    rest = above[end + 1..]

    first_part_read(alphabet, separator, first, rest + "/" + below)
    read_apart(alphabet, separator, rest, below)
  }
}

// A key's file is inside a prefix's folder just if the key starts with the prefix.
pub proof fn inside_folder(
  alphabet: Alphabet,
  separator: Ascii,
  above: [u8],
  folder: [u8],
  key: [u8],
  file: [u8],
) {
  require alphabet.separator == separator
  require path_of(alphabet, above, :folder) == folder, path_of(alphabet, key, :file) == file

  spec ended = file + alphabet.extension.bytes
  claim ended.starts_with(folder + "/") == key.starts_with(above + [separator])

  if key.starts_with(above + [separator]) {
    written_apart(alphabet, separator, above, key[above.size + 1..], :file)
  }

  if file.starts_with(folder + "/") {
    path_is_sound(alphabet, above, :folder, folder)
    path_is_sound(alphabet, key, :file, file)
    read_apart(alphabet, separator, folder, file[folder.size + 1..])
  }
}

// Wherever a part ends, the path so far is the folder of one of the key's prefixes.
proof fn folder_at(alphabet: Alphabet, key: [u8], path: [u8], at: Int) {
  require path_of(alphabet, key, :file) == path, layout.is_part_end(alphabet, path, at)

  claim prefix_at(alphabet, path[..at]) is not none

  decreases key.size

  if alphabet.separator is some(separator) and key.find_or_end(separator) < key.size {
    end = key.find_or_end(separator)
    part = key[..end]
    if part_path(alphabet, part, :folder) is some(first)
        and path_of(alphabet, key[end + 1..], :file) is some(below) {
      // No part ends inside `first`, and if this one is `first`, its prefix is `part`.
      if at != first.size {
        inner = at - first.size - 1
        folder_at(alphabet, key[end + 1..], below, inner)
        if key_of(alphabet, below[..inner]) is some(between) {
          // The first part goes in front of the prefix that was found below it.
          written_apart(alphabet, separator, part, between, :folder)
          path_is_sound(alphabet, part + [separator] + between, :folder, path[..at])
        }
      }
    }
  }
}

// Whether each slash that doesn't follow a piece follows a prefix's folder.
pub spec fn has_known_folders(alphabet: Alphabet, path: [u8]) -> Bool {
  every at in 0..path.size {
    not layout.is_part_end(alphabet, path, at) or prefix_at(alphabet, path[..at]) is not none
  }
}

pub proof fn folders_are_known(alphabet: Alphabet, key: [u8], path: [u8], end: Int) {
  require path_of(alphabet, key, :file) == path, 0 <= end < path.size, path[end] == '/'

  spec folder = path[..end]
  claim if layout.is_after_piece(alphabet, folder, end) {
    has_known_folders(alphabet, folder)
  } else {
    prefix_at(alphabet, folder) is not none
  }

  if layout.is_part_end(alphabet, path, end) { folder_at(alphabet, key, path, end) }
  prove every at in 0..end {
    not layout.is_part_end(alphabet, folder, at) or prefix_at(alphabet, folder[..at]) is not none
  } by {
    if layout.is_part_end(alphabet, folder, at) { folder_at(alphabet, key, path, at) }
  }
}
