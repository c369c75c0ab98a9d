// Splits a key into parts at its separators, and gives each part names of its own. What's written
// for a part doesn't depend on the others, which is why a folder can be renamed.
import ./alphabet { Alphabet }
import ./layout { Role }
import ./spelling

// Returns the path in which a key's last part has this role, and the others are folders.
pub fn write(alphabet: Alphabet, key: [u8], role: Role) -> Text {
  separator = alphabet.separator else return write_part(alphabet, key, role)
  var path = "", rest = key
  loop {
    decreases rest.size

    end = rest.find(separator) else return path + write_part(alphabet, rest, role)
    path.add(write_part(alphabet, rest[..end], :folder))
    path.push('/')
    rest = rest[end + 1..]
  }
}

fn write_part(alphabet: Alphabet, part: [u8], role: Role) -> Text {
  layout.lay_out(alphabet, spelling.spell(alphabet, part), role)
}

// Undoes `write`, for either role. It also reads some paths that `write` never returns.
pub fn read(alphabet: Alphabet, path: [u8]) -> List<u8>? {
  separator = alphabet.separator else return read_part(alphabet, path)
  var key = List<u8>(), rest = path
  loop {
    decreases rest.size

    end = layout.first_part_end(alphabet, rest) else return key + try read_part(alphabet, rest)
    key.extend(try read_part(alphabet, rest[..end]))
    key.push(separator)
    rest = rest[end + 1..]
  }
}

fn read_part(alphabet: Alphabet, path: [u8]) -> List<u8>? {
  spelling.read(alphabet, try layout.spelling_of(alphabet, path))
}
