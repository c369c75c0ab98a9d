// Turns any key into a file path that's legal on a given storage system, and turns the path back
// into exactly that key.

pub module

// Keys and listings come from outside, so no input may cause a panic.
must only panic explicitly

import ./alphabet { Alphabet }
import ./layout
import ./parts
import ./reserved { with_written_forms }
import ./storage as description

pub type Storage = description.Storage
pub type Case = description.Case
pub type NonAscii = description.NonAscii
pub type Unusable = alphabet.Unusable

// The descriptions below are part of the format of the files that were named with them, so a
// correction needs a new name.

// ext4, XFS and Btrfs, as they're usually set up.
pub const linux: Storage = Storage { case: :sensitive, non_ascii: :exact, max_name_bytes: 255 }

// APFS. Finder shows a colon as a slash, and leaves files of its own that start with a dot.
pub const macos: Storage = Storage {
  forbidden: ":",
  forbidden_first: ".",
  case: :ignored,
  non_ascii: :normalization_ignored,
  max_name_bytes: 255,
}

// NTFS, exFAT and FAT with long names. A tilde is legal, but `progra~1` may be the short alias of
// another key's file. Names that start with $ belong to NTFS at the top of a drive.
pub const windows: Storage = Storage {
  forbidden: `<>:"\|?*~`,
  forbidden_first: " $",
  forbidden_last: " .",
  reserved_names: ["desktop.ini", "thumbs.db"],
  reserved_stems: windows_devices(),
  case: :ignored,
  non_ascii: :exact,
  max_name_bytes: 255,
}

// For files that move among all three. A name that starts with a dash would look like an option.
pub const portable: Storage = Storage {
  ..windows,
  forbidden_first: " $.-",
  non_ascii: :normalization_ignored,
}

fn windows_devices() -> List<Text> {
  var devices: List<Text> = ["con", "conin$", "conout$", "prn", "aux", "nul", "clock$"]
  for digit in "0123456789¹²³".chars { devices += ["com{digit}", "lpt{digit}"] }
  devices
}

// Converts between keys and paths for one storage system.
pub type Codec { internal alphabet: Alphabet }

// Fails if the storage allows too little to spell every key, the separator isn't ASCII, or the
// extension can't be used.
pub fn Codec.new(storage: Storage) -> Codec fails Unusable {
  claim if succeeds { result.alphabet.storage == with_written_forms(storage) }
  claim if succeeds { result.alphabet.storage.case == storage.case }
  claim if succeeds { result.alphabet.extension == storage.written_extension() }
  claim terminates
  claim never panics

  Codec { alphabet: Alphabet.new(storage) }
}

// Returns the path of a key's file, which is relative and has "/" between its names. The key may be
// any text or bytes.
pub fn Codec.encode(self, key: [u8]) -> Text {
  claim parts.path_of(@alphabet, key, :file) is some(bare)
    and result == bare + @alphabet.extension.bytes
    and parts.key_of(@alphabet, bare) == key
  claim layout.is_path(@alphabet, result.parts('/'), :file)
  claim terminates
  claim never panics

  path = parts.write(@alphabet, key, :file)
  proof parts.path_is_sound(@alphabet, key, :file, path)
  path + @alphabet.extension
}

// Returns the key that `encode` gives this path to, or none if there's no such key.
pub fn Codec.decode(self, path: [u8]) -> List<u8>? {
  claim if result is some(key) { @encode(key) == path }
  claim terminates
  claim never panics

  key = try parts.read(@alphabet, try path.strip_suffix(@alphabet.extension))

  // Many spellings read as the same key. Accepting a second one would let a stray file pass for it.
  if @encode(key).bytes == path { key } else { none }
}

// Like `decode`, for a program whose keys are all text. It's also none if the key isn't UTF-8.
pub fn Codec.decode_text(self, path: [u8]) -> Text? {
  claim if @decode(path) is some(key) and is_utf8(key) {
    result is some(text) and text == key
  } else {
    result is none
  }

  claim terminates
  claim never panics

  (try @decode(path)).into_text()
}

// A file that holds a key.
pub data Entry { path: Text, key: List<u8> }

// Each path of a listing is in one of these lists, in the order that it was given.
pub data Listing { entries: List<Entry>, strays: List<Text> }

// Sorts files into those that hold keys and those that `encode` couldn't have named. Give it the
// paths of files only, in the form that `encode` returns. A folder's own path would be a stray.
pub fn Codec.decode_listing(self, paths: [Text]) -> Listing {
  claim result.strays == paths.filter(path => @decode(path) is none)
  claim result.entries.map(entry => entry.path) == paths.filter(path => @decode(path) is not none)
  claim every entry in result.entries { @decode(entry.path) == entry.key }
  claim terminates
  claim never panics

  var entries = List<Entry>(), strays = List<Text>()
  for path in paths {
    if @decode(path) is some(key) { entries.push(Entry { path, key }) } else { strays.push(path) }
  }

  Listing { entries, strays }
}

// Returns the folder that holds exactly the keys that start with `prefix`, with no slash on the
// end. Only a prefix that ends with the separator has one.
pub fn Codec.folder_of(self, prefix: [u8]) -> Text? {
  claim if @alphabet.separator is some(separator) and prefix.last() == separator {
    result is some(folder)
      and parts.path_of(@alphabet, prefix[..prefix.size - 1], :folder) == folder
  } else {
    result is none
  }

  claim terminates
  claim never panics

  separator = try @alphabet.separator
  parts.write(@alphabet, try prefix.strip_suffix([separator]), :folder)
}

// What a folder in the store is for.
pub type FolderKind =
  // It holds exactly the keys that start with this prefix.
  | prefix(List<u8>)
  // It's a piece of a long name, so a walk has to enter it.
  | piece
  // No key's file is inside it, so a walk can skip it.
  | foreign

// Tells what a folder is for. Give it the path from the top of the store, with "/" between its
// names and none on the end.
pub fn Codec.folder_kind(self, path: [u8]) -> FolderKind {
  claim if result is :prefix(prefix) { @folder_of(prefix) is some(folder) and folder == path }
  claim if layout.is_after_piece(@alphabet, path, path.size) {
    result is :piece or not parts.has_known_folders(@alphabet, path)
  } else if parts.prefix_at(@alphabet, path) is some(prefix) {
    result is :prefix(found) and found == prefix
  }

  claim terminates
  claim never panics

  if not layout.ends_with_piece(@alphabet, path) {
    return :prefix(@prefix_of(path) else return :foreign)
  }

  // Pieces may be nested, and the outermost has to be in the top or in a prefix's folder.
  end = layout.last_part_end(@alphabet, path) else return :piece
  if @prefix_of(path[..end]) is none { :foreign } else { :piece }
}

// Returns the prefix that `folder_of` gives this path to, or none if there's no such prefix.
fn Codec.prefix_of(self, path: [u8]) -> List<u8>? {
  claim if result is some(prefix) { @folder_of(prefix) is some(folder) and folder == path }
  claim if parts.prefix_at(@alphabet, path) is some(prefix) { result == prefix }

  separator = try @alphabet.separator
  var prefix = try parts.read(@alphabet, path)
  prefix.push(separator)
  if (try @folder_of(prefix)).bytes == path { prefix } else { none }
}
