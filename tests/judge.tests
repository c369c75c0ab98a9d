// A storage system's own view of a path, written from what the fields of Storage mean. It uses
// none of the package's code.
import keynames { Storage }
import unicode

// Two paths are the same to the storage if this gives the same for both.
pub fn compared(storage: Storage, path: Str) -> Text {
  normal = decomposed(storage, path)
  if storage.case is :sensitive { return normal }
  decomposed(storage, unicode.fold_full(unicode.upper(normal)))
}

fn decomposed(storage: Storage, path: Str) -> Text {
  if storage.non_ascii is :normalization_ignored | :decomposed { unicode.nfd(path) } else { path }
}

// Whether a listing is sure to show the path just as it was written.
fn is_listed_unchanged(storage: Storage, path: Str) -> Bool {
  keeps_case = match storage.case {
    :sensitive => true
    :ignored => unicode.lower(path) == path
    :uppercased => unicode.upper(path) == path
  }

  keeps_form = match storage.non_ascii {
    :exact | :forbidden => true
    :normalization_ignored => unicode.nfc(path) == path
    :decomposed => unicode.nfd(path) == path
  }

  keeps_case and keeps_form
}

pub fn is_legal(storage: Storage, path: Str) -> Bool {
  path.split('/').all(name => is_legal_name(storage, name))
}

fn is_legal_name(storage: Storage, name: Str) -> Bool {
  chars = name.char_list()
  whole = compared(storage, name)
  stem = whole.cut('.').0.trim_end_chars(" ")
  1 <= name.size <= storage.max_name_bytes
    and name != "."
    and name != ".."
    and not name.has_controls()
    and (name.is_ascii() or storage.non_ascii is not :forbidden)
    and not chars.any(c => storage.forbidden.chars.has(c))
    and not storage.forbidden_first.chars.has(chars[0])
    and not storage.forbidden_last.chars.has(chars[chars.size - 1])
    and not storage.reserved_names.any(reserved => compared(storage, reserved) == whole)
    and not storage.reserved_stems.any(reserved => compared(storage, reserved) == stem)
}

// Holds files as the storage would.
pub data Drive { storage: Storage, files: Set<Text> = Set(), folders: Set<Text> = Set() }

// Returns false if the storage would refuse or change the path, or if it clashes with one that's
// there.
pub fn Drive.create(edit self, written: Str) -> Bool {
  if not is_legal(@storage, written) or not is_listed_unchanged(@storage, written) { return false }
  path = compared(@storage, written)
  for at, byte in path.bytes {
    if byte != '/' { continue }
    if @files.has(path[..at]) { return false }
    @folders.add(path[..at])
  }

  not @folders.has(path) and @files.add(path)
}
