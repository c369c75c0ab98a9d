// A storage system's own view of a path, written from what the fields of Storage mean. It uses
// none of the package's code.
import keynames { Storage }
import unicode

// Two paths are the same to the storage if this gives the same for both.
pub fn compared(storage: Storage, path: Str) -> Text {
  normal = decomposed(storage, path)
  if storage.case is :sensitive { return normal }
  decomposed(storage, unicode.fold_full(unicode.upper(normal)))
}

fn decomposed(storage: Storage, path: Str) -> Text {
  if storage.non_ascii is :normalization_ignored | :decomposed { unicode.nfd(path) } else { path }
}

// A description doesn't say how its storage ignores case, so it could be in any of these ways.
pub type Folding = to_small | to_capitals | to_capitals_then_small | simple | full | full_capitals

pub fn Folding.apply(self, text: Str) -> Text {
  match self {
    :to_small => unicode.lower_simple(text)
    :to_capitals => Text.from_chars(text.chars.map(c => unicode.upper_char(c)))
    :to_capitals_then_small => unicode.lower_simple(Folding.to_capitals.apply(text))
    :simple => unicode.fold_simple(text)
    :full => unicode.fold_full(text)
    :full_capitals => unicode.fold_full(unicode.upper(text))
  }
}

// What each storage that fits the description would compare, for one name.
fn views(storage: Storage, name: Str) -> List<Text> {
  var forms: List<Text> = [decomposed(storage, name)]
  if storage.case is :sensitive { return forms }
  if storage.non_ascii is :normalization_ignored { forms.push(unicode.nfc(name)) }
  forms.flat_map(form => Folding.all.map(folding => decomposed(storage, folding.apply(form))))
}

// Whether any of those storages takes a name to be a reserved one.
fn is_reserved(storage: Storage, name: Str) -> Bool {
  wholes = views(storage, name)
  stems = wholes.map(whole => Text(whole.cut('.').0.trim_end_chars(" ")))
  storage.reserved_names.any(reserved => agree_anywhere(views(storage, reserved), wholes))
    or storage.reserved_stems.any(reserved => agree_anywhere(views(storage, reserved), stems))
}

fn agree_anywhere(some_views: [Text], other_views: [Text]) -> Bool {
  for at, view in some_views {
    if view == other_views[at] { return true }
  }

  false
}

// Whether a listing is sure to show the path just as it was written.
fn is_listed_unchanged(storage: Storage, path: Str) -> Bool {
  keeps_case = match storage.case {
    :sensitive => true
    :ignored => unicode.lower(path) == path
    :uppercased => unicode.upper(path) == path
  }

  keeps_form = match storage.non_ascii {
    :exact | :forbidden => true
    :normalization_ignored => unicode.nfc(path) == path
    :decomposed => unicode.nfd(path) == path
  }

  keeps_case and keeps_form
}

pub fn is_legal(storage: Storage, path: Str) -> Bool {
  path.split('/').all(name => is_legal_name(storage, name))
}

fn is_legal_name(storage: Storage, name: Str) -> Bool {
  chars = name.char_list()
  1 <= name.size <= storage.max_name_bytes
    and name != "."
    and name != ".."
    and not name.has_controls()
    and (name.is_ascii() or storage.non_ascii is not :forbidden)
    and not chars.any(c => storage.forbidden.chars.has(c))
    and not storage.forbidden_first.chars.has(chars[0])
    and not storage.forbidden_last.chars.has(chars[chars.size - 1])
    and not is_reserved(storage, name)
}

// Holds files as the storage would.
pub data Drive {
  storage: Storage,
  files: Set<Text> = Set(),
  folders: Set<Text> = Set(),
  // Judging a name is slow, and paths share many of theirs.
  legal_names: Set<Text> = Set(),
}

// Returns false if the storage would refuse or change the path, or if it clashes with one that's
// there.
pub fn Drive.create(edit self, written: Str) -> Bool {
  for name in written.split('/') {
    if not (@legal_names.has(name) or is_legal_name(@storage, name)) { return false }
    @legal_names.add(name)
  }

  if not is_listed_unchanged(@storage, written) { return false }
  path = compared(@storage, written)
  for at, byte in path.bytes {
    if byte != '/' { continue }
    if @files.has(path[..at]) { return false }
    @folders.add(path[..at])
  }

  not @folders.has(path) and @files.add(path)
}
