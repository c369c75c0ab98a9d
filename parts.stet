// Splits a key into parts at its separators, and gives each part names of its own. What's written
// for a part doesn't depend on the others, which is why a folder can be renamed.
import ./alphabet { Alphabet }
import ./layout { Role }
import ./spelling

part proofs/parts, proofs/folders

// Returns the path in which a key's last part has this role, and the others are folders. The caller
// adds any extension.
pub fn write(alphabet: Alphabet, key: [u8], role: Role) -> Text {
  claim path_of(alphabet, key, role) == result

  separator = alphabet.separator else return write_part(alphabet, key, role)
  var path = "", rest = key
  loop {
    decreases rest.size
    invariant path_of(alphabet, key, role) == with_start(path, path_of(alphabet, rest, role))

    end = rest.find(separator) else return path + write_part(alphabet, rest, role)
    path.add(write_part(alphabet, rest[..end], :folder))
    path.push('/')
    rest = rest[end + 1..]
  }
}

fn write_part(alphabet: Alphabet, part: [u8], role: Role) -> Text {
  claim is_part_path(alphabet, result, part, role)

  layout.lay_out(alphabet, spelling.spell(alphabet, part), role)
}

// Undoes `write`, for either role. It also reads some paths that `write` never returns.
pub fn read(alphabet: Alphabet, path: [u8]) -> List<u8>? {
  claim if key_of(alphabet, path) is some(key) { result == key }

  separator = alphabet.separator else return read_part(alphabet, path)
  var key = List<u8>(), rest = path
  loop {
    decreases rest.size
    invariant key_of(alphabet, path) is none
      or key_of(alphabet, path) == with_start(key, key_of(alphabet, rest))

    end = layout.first_part_end(alphabet, rest) else return key + try read_part(alphabet, rest)
    key.extend(try read_part(alphabet, rest[..end]))
    key.push(separator)
    rest = rest[end + 1..]
  }
}

fn read_part(alphabet: Alphabet, path: [u8]) -> List<u8>? {
  claim if part_of(alphabet, path) is some(part) { result == part }

  spelling.read(alphabet, try layout.spelling_of(alphabet, path))
}

// The claims above are written in terms of these definitions, and those in proofs/parts.stet.

// What `write` gives. It's only none if that would run out of memory.
pub spec fn path_of(alphabet: Alphabet, key: [u8], role: Role) -> List<u8>? {
  decreases key.size

  separator = alphabet.separator else return part_path(alphabet, key, role)
  end = key.find_or_end(separator)
  if end == key.size { return part_path(alphabet, key, role) }
  joined(part_path(alphabet, key[..end], :folder), '/', path_of(alphabet, key[end + 1..], role))
}

// What `read` gives.
pub spec fn key_of(alphabet: Alphabet, path: [u8]) -> List<u8>? {
  decreases path.size

  separator = alphabet.separator else return part_of(alphabet, path)
  end = layout.first_part_size(alphabet, path)
  if end == path.size { return part_of(alphabet, path) }
  joined(part_of(alphabet, path[..end]), separator, key_of(alphabet, path[end + 1..]))
}

// The prefix that a folder is written for, if there is one.
pub spec fn prefix_at(alphabet: Alphabet, folder: [u8]) -> List<u8>? {
  separator = try alphabet.separator
  key = try key_of(alphabet, folder)
  if path_of(alphabet, key, :folder) == folder { key + [separator] } else { none }
}
