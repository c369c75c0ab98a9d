// Lays a key's spelling out as a path of legal names.
//
// This adds only slashes and joiners, and a spelling has neither. A folder's name ends with a
// joiner and a file's doesn't, so no name is used for both. The exception is the empty key's file,
// which is a joiner alone, and so is shorter than any folder's name.
import ./alphabet { Alphabet }
import ./proofs/text { char_of }
import ./spelling { ends_well, is_spelling }

part proofs/layout

pub fn lay_out(alphabet: Alphabet, spelling: Str) -> Text {
  proved require is_spelling(alphabet, spelling) and ends_well(alphabet, spelling)

  claim stripped(alphabet, result) == spelling
  claim is_file_path(alphabet, result.parts('/'))

  var path = "", rest = spelling
  loop {
    decreases rest.size
    invariant stripped(alphabet, path) + rest == spelling

    // The names so far are all legal names of folders.
    invariant is_open_folder(alphabet, path.parts('/'))

    (name, used) = next_name(alphabet, rest)
    proof name_added(alphabet, path, name)
    proof spelling_cut(alphabet, rest, used)
    path.add(name)
    rest = rest[used..]
    if rest.is_empty() { return path }
    path.push('/')
  }
}

// Undoes `lay_out`. It doesn't check that the slashes and joiners are in the right places.
pub fn spelling_of(alphabet: Alphabet, path: [u8]) -> Text? {
  claim if is_utf8(stripped(alphabet, path)) {
    result is some(spelling) and spelling == stripped(alphabet, path)
  }

  path.filter(byte => byte != '/' and byte != alphabet.joiner).into_text()
}

// Returns the name that holds the start of `rest`, and how many bytes of `rest` it holds.
fn next_name(alphabet: Alphabet, rest: Str) -> (Text, Size) {
  proved require is_spelling(alphabet, rest) and ends_well(alphabet, rest)

  claim holds_start(alphabet, result.0, rest, result.1) and is_legal_name(alphabet, result.0)

  limit = alphabet.storage.max_name_bytes
  (name, used) = cut_name(alphabet, rest, limit)
  if not alphabet.storage.refuses_start(name) { return (name, used) }

  (shorter, used_by_shorter) = cut_name(alphabet, rest, limit - 1)
  proof joiner_in_front(alphabet, shorter, rest, used_by_shorter)
  ("{Char(alphabet.joiner)}{shorter}", used_by_shorter)
}

// A file's name holds all of `rest`. If that doesn't fit, a folder's holds as much as it can.
fn cut_name(alphabet: Alphabet, rest: Str, room: Int) -> (Text, Size) {
  proved require is_spelling(alphabet, rest) and ends_well(alphabet, rest)
  proved require room >= alphabet.storage.max_name_bytes - 1

  claim holds_start(alphabet, result.0, rest, result.1)
  claim result.0.size <= room and has_legal_characters(alphabet, result.0)

  proof nothing_to_strip(alphabet, rest)
  if rest.size <= room { return (rest, rest.size) }

  proof first_char_fits(alphabet, rest)
  var end = room - 1
  while not rest.is_boundary(end) {
    invariant utf8_width(rest[0]) <= end < room

    end -= 1
  }

  proof spelling_cut(alphabet, rest, end)
  proof joiner_behind(alphabet, rest[..end])
  ("{rest[..end]}{Char(alphabet.joiner)}", end)
}

// The claims above are written in terms of these definitions, and those in proofs/layout.stet.

pub spec fn stripped(alphabet: Alphabet, path: [u8]) -> List<u8> {
  path.filter(byte => byte != '/' and byte != alphabet.joiner)
}

// Whether these are legal names, of some folders and then a file.
pub spec fn is_file_path(alphabet: Alphabet, names: [[u8]]) -> Bool {
  every i, name in names {
    is_legal_name(alphabet, name) and is_folder_name(alphabet, name) == (i < names.size - 1)
  }
}

pub spec fn is_folder_name(alphabet: Alphabet, name: [u8]) -> Bool {
  name.size >= 2 and name[name.size - 1] == alphabet.joiner
}

pub spec fn is_legal_name(alphabet: Alphabet, name: [u8]) -> Bool {
  name.size <= alphabet.storage.max_name_bytes
    and has_legal_characters(alphabet, name)
    and not alphabet.storage.has_refused_start(name)
}

pub spec fn has_legal_characters(alphabet: Alphabet, name: [u8]) -> Bool {
  is_utf8(name)
    and not name.has('/')
    and ends_well(alphabet, name)
    and every code in utf8_chars(name) { alphabet.may_appear(char_of(code), false) }
}
