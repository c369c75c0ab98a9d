// Lays the spelling of one part of a key out as a path of legal names. Without a separator, the
// whole key is one part.
//
// A long part is cut into pieces, which are folders whose names end with a joiner. A spelling has
// no joiners or slashes, so its last name can't look like a piece. That may be a joiner alone, if
// there's nothing left for it to hold, but a piece's name is longer.
//
// With a separator, the last name may be a folder's too. So that no name is used for both, an
// escape mark ends a file's name that has no dot, and a folder's name that has one. A spelling
// never ends with that mark. A file that gets an extension has a dot, so it isn't marked.
//
// The extension isn't added here, but a file's name is chosen so that it's legal with it on.
import ./alphabet { Alphabet }
import ./proofs/text { char_of }
import ./spelling { ends_well, has_end_mark, is_spelling }

part proofs/layout

// What a part's last name is the name of.
pub type Role = file | folder

pub fn lay_out(alphabet: Alphabet, spelling: Str, role: Role) -> Text {
  proved require is_spelling(alphabet, spelling) and ends_well(alphabet, spelling)
  proved require not has_end_mark(alphabet, spelling)

  claim is_with_or_without_mark(alphabet, stripped(alphabet, result), spelling)
  claim is_path(alphabet, (result + ending(alphabet, role)).parts('/'), role)
  claim is_one_part(alphabet, result)

  var path = "", rest = spelling
  loop {
    decreases rest.size
    invariant stripped(alphabet, path) + rest == spelling

    // The names so far are all legal names of pieces.
    invariant is_open_folder(alphabet, path.parts('/')) and is_open_part(alphabet, path)

    (name, used) = next_name(alphabet, rest, role)
    proof name_added(alphabet, path, name, role)
    proof part_continued(alphabet, path, name)
    proof spelling_cut(alphabet, rest, used)
    path.add(name)
    if not ends_with_piece(alphabet, name) { return path }
    rest = rest[used..]
    path.push('/')
  }
}

// Undoes `lay_out`, but leaves any escape mark on the end. It doesn't check that the slashes and
// joiners are in the right places.
pub fn spelling_of(alphabet: Alphabet, path: [u8]) -> Text? {
  claim if is_utf8(stripped(alphabet, path)) {
    result is some(spelling) and spelling == stripped(alphabet, path)
  }

  path.filter(byte => byte != '/' and byte != alphabet.joiner).into_text()
}

// Returns where the first slash between two parts is, or none if the path has just one part.
pub fn first_part_end(alphabet: Alphabet, path: [u8]) -> Size? {
  claim (result else path.size) == first_part_size(alphabet, path)
  claim if result is some(end) { end < path.size }

  for at in 0..path.size {
    if ends_part(alphabet, path, at) { return at }
  }

  none
}

// Returns where the last such slash is.
pub fn last_part_end(alphabet: Alphabet, path: [u8]) -> Size? {
  claim if result is some(end) { end < path.size and is_part_end(alphabet, path, end) }

  for at in reverse 0..path.size {
    if ends_part(alphabet, path, at) { return at }
  }

  none
}

fn ends_part(alphabet: Alphabet, path: [u8], at: Size) -> Bool {
  require at < path.size

  claim result == is_part_end(alphabet, path, at)

  path[at] == '/' and not ends_with_piece(alphabet, path[..at])
}

// Whether a path's last name has two bytes or more, and ends with a joiner.
pub fn ends_with_piece(alphabet: Alphabet, path: [u8]) -> Bool {
  claim result == is_after_piece(alphabet, path, path.size)

  path.size >= 2 and path[path.size - 1] == alphabet.joiner and path[path.size - 2] != '/'
}

// Returns the name that holds the start of `rest`, and how many bytes of `rest` it holds.
fn next_name(alphabet: Alphabet, rest: Str, role: Role) -> (Text, Size) {
  proved require is_spelling(alphabet, rest) and ends_well(alphabet, rest)
  proved require not has_end_mark(alphabet, rest)

  claim holds_start(alphabet, result.0, rest, result.1, role)
  claim is_legal_when_ended(alphabet, result.0, role)

  (name, used) = legal_name(alphabet, rest, role, may_be_last: true)
  if not gets_extension(alphabet, role) or ends_with_piece(alphabet, name) { return (name, used) }

  // The name only changes if the extension would make it reserved or too long. Then a piece may
  // hold all of `rest`, and leave the file just a joiner.
  proof extension_behind(alphabet, name)
  is_refused = alphabet.storage.refuses_start(name + alphabet.extension)
  proof if is_refused { joiner_in_front(alphabet, name, rest, used, role) }
  file = if is_refused { "{Char(alphabet.joiner)}{name}" } else { name }
  proof extension_behind(alphabet, file)
  if file.size + alphabet.extension.size <= alphabet.storage.max_name_bytes { return (file, used) }
  legal_name(alphabet, rest, role, may_be_last: false)
}

// Like `next_name`, but takes no account of the extension.
fn legal_name(alphabet: Alphabet, rest: Str, role: Role, may_be_last: Bool) -> (Text, Size) {
  proved require is_spelling(alphabet, rest) and ends_well(alphabet, rest)
  proved require not has_end_mark(alphabet, rest) and (may_be_last or not rest.is_empty())

  claim holds_start(alphabet, result.0, rest, result.1, role) and is_legal_name(alphabet, result.0)
  claim may_be_last or is_piece(alphabet, result.0)
  claim if rest.is_empty() and gets_extension(alphabet, role) { result.0 == [alphabet.joiner] }

  limit = alphabet.storage.max_name_bytes
  (name, used) = cut_name(alphabet, rest, role, may_be_last, limit)
  if not alphabet.storage.refuses_start(name) { return (name, used) }

  (shorter, used_by_shorter) = cut_name(alphabet, rest, role, may_be_last, limit - 1)
  proof joiner_in_front(alphabet, shorter, rest, used_by_shorter, role)
  ("{Char(alphabet.joiner)}{shorter}", used_by_shorter)
}

// The last name holds all of `rest`. If that doesn't fit, a piece holds as much as it can.
fn cut_name(
  alphabet: Alphabet,
  rest: Str,
  role: Role,
  may_be_last: Bool,
  room: Int,
) -> (Text, Size) {
  proved require is_spelling(alphabet, rest) and ends_well(alphabet, rest)
  proved require not has_end_mark(alphabet, rest) and (may_be_last or not rest.is_empty())
  proved require room >= alphabet.storage.max_name_bytes - 1

  claim holds_start(alphabet, result.0, rest, result.1, role)
  claim result.0.size <= room and has_legal_characters(alphabet, result.0)
  claim may_be_last or is_piece(alphabet, result.0)
  claim if rest.is_empty() and gets_extension(alphabet, role) { result.0.is_empty() }

  proof nothing_to_strip(alphabet, rest)

  // The size comes first, or a long part would be searched for a dot once for each piece.
  if may_be_last and rest.size <= room {
    if not needs_end_mark(alphabet, rest, role) { return (rest, rest.size) }
    proof mark_behind(alphabet, rest)
    if rest.size < room { return ("{rest}{Char(alphabet.escape_mark)}", rest.size) }
  }

  proof first_char_fits(alphabet, rest)
  var end = min(room - 1, rest.size)
  while not rest.is_boundary(end) {
    invariant utf8_width(rest[0]) <= end < room and end <= rest.size

    end -= 1
  }

  proof spelling_cut(alphabet, rest, end)
  proof joiner_behind(alphabet, rest[..end])
  ("{rest[..end]}{Char(alphabet.joiner)}", end)
}

fn needs_end_mark(alphabet: Alphabet, name: Str, role: Role) -> Bool {
  alphabet.separator is not none
    and not gets_extension(alphabet, role)
    and name.has('.') == (role is :folder)
}

fn gets_extension(alphabet: Alphabet, role: Role) -> Bool {
  role is :file and not alphabet.extension.is_empty()
}

// The claims above are written in terms of these definitions, and those in proofs/layout.stet.

pub spec fn stripped(alphabet: Alphabet, path: [u8]) -> List<u8> {
  path.filter(byte => byte != '/' and byte != alphabet.joiner)
}

pub spec fn is_with_or_without_mark(alphabet: Alphabet, text: [u8], spelling: [u8]) -> Bool {
  text == spelling or text == spelling + [alphabet.escape_mark]
}

// What's added to a part's last name.
pub spec fn ending(alphabet: Alphabet, role: Role) -> List<u8> {
  if role is :file { alphabet.extension.bytes } else { [] }
}

// Whether these are legal names, of some folders and then one that has this role.
pub spec fn is_path(alphabet: Alphabet, names: [[u8]], role: Role) -> Bool {
  every i, name in names {
    is_legal_name(alphabet, name)
      and is_folder_name(alphabet, name) == (i < names.size - 1 or ends_in_folder(alphabet, role))
  }
}

// Without a separator, no part is a folder.
pub spec fn ends_in_folder(alphabet: Alphabet, role: Role) -> Bool {
  role is :folder and alphabet.separator is not none
}

pub spec fn is_folder_name(alphabet: Alphabet, name: [u8]) -> Bool {
  is_piece(alphabet, name)
    or alphabet.separator is not none and name.has('.') == has_end_mark(alphabet, name)
}

pub spec fn is_piece(alphabet: Alphabet, name: [u8]) -> Bool {
  name.size >= 2 and name[name.size - 1] == alphabet.joiner
}

// Whether the name that ends at this position is a piece.
pub spec fn is_after_piece(alphabet: Alphabet, path: [u8], at: Int) -> Bool {
  2 <= at <= path.size and path[at - 1] == alphabet.joiner and path[at - 2] != '/'
}

// Whether there's a slash between two parts at this position.
pub spec fn is_part_end(alphabet: Alphabet, path: [u8], at: Int) -> Bool {
  0 <= at < path.size and path[at] == '/' and not is_after_piece(alphabet, path, at)
}

// Whether each name but the last is a piece, and the last isn't.
pub spec fn is_one_part(alphabet: Alphabet, path: [u8]) -> Bool {
  not is_after_piece(alphabet, path, path.size)
    and every at in 0..path.size { not is_part_end(alphabet, path, at) }
}

pub spec fn first_part_size(alphabet: Alphabet, path: [u8]) -> Int {
  opaque

  claim 0 <= result <= path.size and (result == path.size or is_part_end(alphabet, path, result))
  claim every at in 0..result { not is_part_end(alphabet, path, at) }

  range_list(0, path.size).find_where(at => is_part_end(alphabet, path, at)) else path.size
}

pub spec fn is_legal_name(alphabet: Alphabet, name: [u8]) -> Bool {
  name.size <= alphabet.storage.max_name_bytes
    and has_legal_characters(alphabet, name)
    and not alphabet.storage.has_refused_start(name)
}

pub spec fn has_legal_characters(alphabet: Alphabet, name: [u8]) -> Bool {
  is_utf8(name)
    and not name.has('/')
    and ends_well(alphabet, name)
    and every code in utf8_chars(name) { alphabet.may_appear(char_of(code), false) }
}
