// Lays the spelling of one part of a key out as a path of legal names. Without a separator, the
// whole key is one part.
//
// A long part is cut into pieces, which are folders whose names end with a joiner. A spelling has
// no joiners or slashes, so its last name can't look like a piece. That may be a joiner alone, if
// there's nothing left for it to hold, but a piece's name is longer.
//
// With a separator, the last name may be a folder's too. So that no name is used for both, an
// escape mark ends a file's name that has no dot, and a folder's name that has one. A spelling
// never ends with that mark. A file that gets an extension has a dot, so it isn't marked.
//
// The extension isn't added here, but a file's name is chosen so that it's legal with it on.
import ./alphabet { Alphabet }
import ./proofs/text { char_of }
import ./reserved { is_reserved, is_reserved_name }
import ./spelling { ends_well, has_end_mark, is_spelling }

part proofs/layout

// What a part's last name is the name of.
pub type Role = file | folder

pub fn lay_out(alphabet: Alphabet, spelling: Str, role: Role) -> Text {
  proved require is_spelling(alphabet, spelling) and ends_well(alphabet, spelling)
  proved require not has_end_mark(alphabet, spelling)

  claim is_with_or_without_mark(alphabet, stripped(alphabet, result), spelling)
  claim is_path(alphabet, (result + ending(alphabet, role)).parts('/'), role)
  claim is_one_part(alphabet, result)

  var path = "", rest = spelling
  loop {
    decreases rest.size
    invariant stripped(alphabet, path) + rest == spelling

    // The names so far are all legal names of pieces.
    invariant is_open_folder(alphabet, path.parts('/')) and is_open_part(alphabet, path)

    name = next_name(alphabet, rest, role)
    proof name_added(alphabet, path, name.text, role)
    proof part_continued(alphabet, path, name.text)
    proof spelling_cut(alphabet, rest, name.held)
    path.add(name.text)
    if not ends_with_piece(alphabet, name.text) { return path }
    rest = rest[name.held..]
    path.push('/')
  }
}

// Undoes `lay_out`, but leaves any escape mark on the end. It doesn't check that the slashes and
// joiners are in the right places.
pub fn spelling_of(alphabet: Alphabet, path: [u8]) -> Text? {
  claim if is_utf8(stripped(alphabet, path)) {
    result is some(spelling) and spelling == stripped(alphabet, path)
  }

  path.filter(byte => byte != '/' and byte != alphabet.joiner).into_text()
}

// Returns where the first slash between two parts is, or none if the path has just one part.
pub fn first_part_end(alphabet: Alphabet, path: [u8]) -> Size? {
  claim (result else path.size) == first_part_size(alphabet, path)
  claim if result is some(end) { end < path.size }

  for at in 0..path.size {
    if ends_part(alphabet, path, at) { return at }
  }

  none
}

// Returns where the last such slash is.
pub fn last_part_end(alphabet: Alphabet, path: [u8]) -> Size? {
  claim if result is some(end) { end < path.size and is_part_end(alphabet, path, end) }

  for at in reverse 0..path.size {
    if ends_part(alphabet, path, at) { return at }
  }

  none
}

fn ends_part(alphabet: Alphabet, path: [u8], at: Size) -> Bool {
  require at < path.size

  claim result == is_part_end(alphabet, path, at)

  path[at] == '/' and not ends_with_piece(alphabet, path[..at])
}

// Whether a path's last name has two bytes or more, and ends with a joiner.
pub fn ends_with_piece(alphabet: Alphabet, path: [u8]) -> Bool {
  claim result == is_after_piece(alphabet, path, path.size)

  path.size >= 2 and path[path.size - 1] == alphabet.joiner and path[path.size - 2] != '/'
}

// One name of a path, and how many bytes of the spelling it holds.
data Name { text: Text, held: Size }

// Chooses the name that holds the start of `rest`. That's the part's last name if all of `rest`
// fits in it, with any joiner in front and any extension behind. Otherwise it's a piece.
fn next_name(alphabet: Alphabet, rest: Str, role: Role) -> Name {
  proved require is_spelling(alphabet, rest) and ends_well(alphabet, rest)
  proved require not has_end_mark(alphabet, rest)

  claim holds_start(alphabet, result, rest, role)
  claim is_legal_when_ended(alphabet, result.text, role)

  limit = alphabet.storage.max_name_bytes
  var name = last_name(alphabet, rest, role) else return legal_piece(alphabet, rest)

  // A name with no room for the joiner that it needs is cut. The format has that piece keep the
  // joiner, even if cutting it was enough to make it legal.
  is_refused = needs_joiner(alphabet, name.text)
  if is_refused and name.text.size == limit { return piece_behind_joiner(alphabet, rest) }

  // The name has to be legal both without its extension and with it.
  extension = extension_for(alphabet, role)
  if is_refused or not extension.is_empty() and needs_joiner(alphabet, name.text + extension) {
    spec bare = name
    name = behind_joiner(alphabet, name)
    proof still_last_name(alphabet, bare, name, rest, role)
  }

  // If the extension doesn't fit, a piece may hold all of `rest`. The file is then just a joiner.
  proof if not extension.is_empty() { extension_behind(alphabet, name.text) }
  if name.text.size + extension.size <= limit { name } else { legal_piece(alphabet, rest) }
}

// Returns all of `rest` and any end mark as one name, or none if that's over the limit.
fn last_name(alphabet: Alphabet, rest: Str, role: Role) -> Name? {
  proved require is_spelling(alphabet, rest) and ends_well(alphabet, rest)
  proved require not has_end_mark(alphabet, rest)

  claim if result is some(name) {
    is_last_name(alphabet, name, rest, role)
      and name.text.size <= alphabet.storage.max_name_bytes
      and not name.text.has(alphabet.joiner)
      and has_legal_characters(alphabet, name.text)
  } else {
    not rest.is_empty()
  }

  // The size comes first, or a long part would be searched for a dot once for each piece.
  limit = alphabet.storage.max_name_bytes
  if rest.size > limit { return none }
  proof nothing_to_strip(alphabet, rest)
  if not needs_end_mark(alphabet, rest, role) { return Name { text: rest, held: rest.size } }
  if rest.size == limit { return none }
  proof mark_behind(alphabet, rest)
  Name { text: "{rest}{Char(alphabet.escape_mark)}", held: rest.size }
}

// Returns the longest piece that the storage accepts, with a joiner in front only if it needs one.
fn legal_piece(alphabet: Alphabet, rest: Str) -> Name {
  proved require is_spelling(alphabet, rest) and ends_well(alphabet, rest) and not rest.is_empty()

  claim is_first_piece(alphabet, result, rest) and is_legal_name(alphabet, result.text)

  piece = cut_piece(alphabet, rest, alphabet.storage.max_name_bytes)
  if needs_joiner(alphabet, piece.text) { piece_behind_joiner(alphabet, rest) } else { piece }
}

fn piece_behind_joiner(alphabet: Alphabet, rest: Str) -> Name {
  proved require is_spelling(alphabet, rest) and ends_well(alphabet, rest) and not rest.is_empty()

  claim is_first_piece(alphabet, result, rest) and is_legal_name(alphabet, result.text)

  behind_joiner(alphabet, cut_piece(alphabet, rest, alphabet.storage.max_name_bytes - 1))
}

// Returns as many whole characters of `rest` as fit in `room` bytes with a joiner after them.
fn cut_piece(alphabet: Alphabet, rest: Str, room: Int) -> Name {
  proved require is_spelling(alphabet, rest) and ends_well(alphabet, rest) and not rest.is_empty()
  proved require room >= alphabet.storage.max_name_bytes - 1

  claim is_first_piece(alphabet, result, rest)
  claim result.text.size <= room and has_legal_characters(alphabet, result.text)

  proof first_char_fits(alphabet, rest)
  var end = min(room - 1, rest.size)
  while not rest.is_boundary(end) {
    invariant utf8_width(rest[0]) <= end < room and end <= rest.size

    end -= 1
  }

  proof spelling_cut(alphabet, rest, end)
  proof joiner_behind(alphabet, rest[..end])
  Name { text: "{rest[..end]}{Char(alphabet.joiner)}", held: end }
}

// No name that starts with a joiner is reserved, or has a forbidden first character.
fn behind_joiner(alphabet: Alphabet, name: Name) -> Name {
  proved require has_legal_characters(alphabet, name.text)

  claim result.text == [alphabet.joiner] + name.text.bytes and result.held == name.held
  claim stripped(alphabet, result.text) == stripped(alphabet, name.text)
  claim has_legal_characters(alphabet, result.text)
  claim not is_reserved_or_starts_badly(alphabet, result.text)

  proof joiner_in_front(alphabet, name.text)
  Name { text: "{Char(alphabet.joiner)}{name.text}", held: name.held }
}

// Whether the storage would refuse a name for a reason that a joiner in front mends.
fn needs_joiner(alphabet: Alphabet, name: Str) -> Bool {
  claim result == is_reserved_or_starts_badly(alphabet, name)

  alphabet.storage.forbids_start_of(name) or is_reserved(alphabet.storage, name)
}

fn needs_end_mark(alphabet: Alphabet, name: Str, role: Role) -> Bool {
  alphabet.separator is not none
    and extension_for(alphabet, role).is_empty()
    and name.has('.') == (role is :folder)
}

// It's empty for a folder, and where the description has none.
fn extension_for(alphabet: Alphabet, role: Role) -> Str {
  if role is :file { alphabet.extension } else { "" }
}

// The claims above are written in terms of these definitions, and those in proofs/layout.stet.

pub spec fn stripped(alphabet: Alphabet, path: [u8]) -> List<u8> {
  path.filter(byte => byte != '/' and byte != alphabet.joiner)
}

pub spec fn is_with_or_without_mark(alphabet: Alphabet, text: [u8], spelling: [u8]) -> Bool {
  text == spelling or text == spelling + [alphabet.escape_mark]
}

// What's added to a part's last name.
pub spec fn ending(alphabet: Alphabet, role: Role) -> List<u8> {
  if role is :file { alphabet.extension.bytes } else { [] }
}

// Whether these are legal names, of some folders and then one that has this role.
pub spec fn is_path(alphabet: Alphabet, names: [[u8]], role: Role) -> Bool {
  every i, name in names {
    is_legal_name(alphabet, name)
      and is_folder_name(alphabet, name) == (i < names.size - 1 or ends_in_folder(alphabet, role))
  }
}

// Without a separator, no part is a folder.
pub spec fn ends_in_folder(alphabet: Alphabet, role: Role) -> Bool {
  role is :folder and alphabet.separator is not none
}

pub spec fn is_folder_name(alphabet: Alphabet, name: [u8]) -> Bool {
  is_piece(alphabet, name)
    or alphabet.separator is not none and name.has('.') == has_end_mark(alphabet, name)
}

pub spec fn is_piece(alphabet: Alphabet, name: [u8]) -> Bool {
  name.size >= 2 and name[name.size - 1] == alphabet.joiner
}

// Whether the name that ends at this position is a piece.
pub spec fn is_after_piece(alphabet: Alphabet, path: [u8], at: Int) -> Bool {
  2 <= at <= path.size and path[at - 1] == alphabet.joiner and path[at - 2] != '/'
}

// Whether there's a slash between two parts at this position.
pub spec fn is_part_end(alphabet: Alphabet, path: [u8], at: Int) -> Bool {
  0 <= at < path.size and path[at] == '/' and not is_after_piece(alphabet, path, at)
}

// Whether each name but the last is a piece, and the last isn't.
pub spec fn is_one_part(alphabet: Alphabet, path: [u8]) -> Bool {
  not is_after_piece(alphabet, path, path.size)
    and every at in 0..path.size { not is_part_end(alphabet, path, at) }
}

pub spec fn first_part_size(alphabet: Alphabet, path: [u8]) -> Int {
  opaque

  claim 0 <= result <= path.size and (result == path.size or is_part_end(alphabet, path, result))
  claim every at in 0..result { not is_part_end(alphabet, path, at) }

  range_list(0, path.size).find_where(at => is_part_end(alphabet, path, at)) else path.size
}

pub spec fn is_legal_name(alphabet: Alphabet, name: [u8]) -> Bool {
  name.size <= alphabet.storage.max_name_bytes
    and has_legal_characters(alphabet, name)
    and not is_reserved_or_starts_badly(alphabet, name)
}

pub spec fn is_reserved_or_starts_badly(alphabet: Alphabet, name: [u8]) -> Bool {
  is_reserved_name(alphabet.storage, name) or alphabet.storage.has_forbidden_start(name)
}

pub spec fn has_legal_characters(alphabet: Alphabet, name: [u8]) -> Bool {
  is_utf8(name)
    and not name.has('/')
    and ends_well(alphabet, name)
    and every code in utf8_chars(name) { alphabet.may_appear(char_of(code), false) }
}
