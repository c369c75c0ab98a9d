// How a user describes a storage system.

// What a storage system allows in the name of a file or a folder. The description decides how keys
// are spelled, so files have to be decoded with the one that they were named with.
pub data Storage {
  // Characters that no name may contain. Slashes and control characters needn't be listed.
  forbidden: Text = "",
  // Characters that a name may contain, but not start with.
  forbidden_first: Text = "",
  // Characters that a name may contain, but not end with.
  forbidden_last: Text = "",
  // Names that can't be used. The empty name, "." and ".." needn't be listed.
  reserved_names: List<Text> = [],
  // Names that can't be used even with an extension, or with spaces before it, as on Windows.
  reserved_stems: List<Text> = [],
  // How names that differ in case are treated. Reserved names are compared in the same way.
  case: Case = :ignored,
  // How characters beyond ASCII are treated.
  non_ascii: NonAscii = :normalization_ignored,
  // The limit on each name, in bytes of UTF-8. If the storage counts characters or UTF-16 units,
  // give the same number, since a name never has more of those than it has bytes.
  max_name_bytes: Int = 255,
  // An ASCII character that splits each key into folders and a file, as "/" does in a path.
  separator: Char? = none,
  // What every file's name ends with: a dot and one to eight small ASCII letters or digits.
  extension: Text? = none,
}

pub type Case =
  // "a" and "A" are different names.
  | sensitive
  // They're the same name, and it's listed either as it was written or in small letters.
  | ignored
  // They're the same name, and it's listed in capitals. Only ASCII is written to such a storage.
  | uppercased

pub type NonAscii =
  // They're stored and compared as they are, apart from their case.
  | exact
  // A name is listed as it was written or in NFC, and is the same as any that's canonically
  // equivalent, as on APFS. So é is the same as an e followed by a combining accent.
  | normalization_ignored
  // Names are turned into NFD, as on HFS+.
  | decomposed
  // Names have to be ASCII.
  | forbidden

internal fn Storage.forbids_start_of(self, name: Str) -> Bool {
  claim result == @has_forbidden_start(name)

  name.chars.first() is some(first) and has_char(@forbidden_first, first)
}

internal fn has_char(text: Str, c: Char) -> Bool {
  claim result == utf8_chars(text).has(Int(c))

  for each in text.chars {
    if each == c { return true }
  }

  false
}

// The claims above are written in terms of these definitions.

internal spec fn Storage.written_extension(self) -> List<u8> {
  extension = @extension else return []
  if @case is :uppercased { extension.bytes.upper_ascii() } else { extension.bytes }
}

internal spec fn Storage.has_forbidden_start(self, name: [u8]) -> Bool {
  utf8_chars(name).first() is some(first) and utf8_chars(@forbidden_first).has(first)
}
