// Lays a key's spelling out as a path of legal names.
//
// This adds only slashes and joiners, and a spelling has neither. A folder's name ends with a
// joiner and a file's doesn't, so no name is used for both. The exception is the empty key's file,
// which is a joiner alone, and so is shorter than any folder's name.
import ./alphabet { Alphabet }

pub fn lay_out(alphabet: Alphabet, spelling: Str) -> Text {
  var path = "", rest = spelling
  loop {
    (name, used) = next_name(alphabet, rest)
    path.add(name)
    rest = rest[used..]
    if rest.is_empty() { return path }
    path.push('/')
  }
}

// Undoes `lay_out`. It doesn't check that the slashes and joiners are in the right places.
pub fn spelling_of(alphabet: Alphabet, path: [u8]) -> Text? {
  path.filter(byte => byte != '/' and byte != alphabet.joiner).into_text()
}

// Returns the name that holds the start of `rest`, and how many bytes of `rest` it holds.
fn next_name(alphabet: Alphabet, rest: Str) -> (Text, Size) {
  limit = alphabet.storage.max_name_bytes
  (name, used) = cut_name(alphabet, rest, limit)
  if not alphabet.storage.refuses_start(name) { return (name, used) }

  (shorter, used_by_shorter) = cut_name(alphabet, rest, limit - 1)
  ("{Char(alphabet.joiner)}{shorter}", used_by_shorter)
}

// A file's name holds all of `rest`. If that doesn't fit, a folder's holds as much as it can.
fn cut_name(alphabet: Alphabet, rest: Str, room: Int) -> (Text, Size) {
  if rest.size <= room { return (rest, rest.size) }
  part = rest.first_bytes(room - 1)
  ("{part}{Char(alphabet.joiner)}", part.size)
}
