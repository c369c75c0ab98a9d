// How a user describes a storage system.
import unicode

// What a storage system allows in the name of a file or a folder. The description decides how keys
// are spelled, so files have to be decoded with the one that they were named with.
pub data Storage {
  // Characters that no name may contain. Slashes and control characters needn't be listed.
  forbidden: Text = "",
  // Characters that a name may contain, but not start with.
  forbidden_first: Text = "",
  // Characters that a name may contain, but not end with.
  forbidden_last: Text = "",
  // Names that can't be used. The empty name, "." and ".." needn't be listed.
  reserved_names: List<Text> = [],
  // Names that can't be used even with an extension, or with spaces before it, as on Windows.
  reserved_stems: List<Text> = [],
  // How names that differ in case are treated. Reserved names are compared in the same way.
  case: Case = :ignored,
  // How characters beyond ASCII are treated.
  non_ascii: NonAscii = :normalization_ignored,
  // The limit on each name, in bytes of UTF-8. If the storage counts characters or UTF-16 units,
  // give the same number, since a name never has more of those than it has bytes.
  max_name_bytes: Int = 255,
  // An ASCII character that splits each key into folders and a file, as "/" does in a path.
  separator: Char? = none,
  // What every file's name ends with: a dot and one to eight small ASCII letters or digits.
  extension: Text? = none,
}

pub type Case =
  // "a" and "A" are different names.
  | sensitive
  // They're the same name, and it's listed either as it was written or in small letters.
  | ignored
  // They're the same name, and it's listed in capitals. Only ASCII is written to such a storage.
  | uppercased

pub type NonAscii =
  // They're stored and compared as they are, apart from their case.
  | exact
  // A name is listed as it was written or in NFC, and is the same as any that's canonically
  // equivalent, as on APFS. So é is the same as an e followed by a combining accent.
  | normalization_ignored
  // Names are turned into NFD, as on HFS+.
  | decomposed
  // Names have to be ASCII.
  | forbidden

// A folder's name needs room for one character between two marks.
pub const min_name_limit = 3

// The package writes just one of the names that a storage takes to be the same. Putting the
// reserved names in that form lets them be compared byte for byte.
internal fn Storage.with_names_as_written(self) -> Storage {
  claim every name in @reserved_names { result.reserved_names.has(@as_written(name)) }
  claim every stem in @reserved_stems { result.reserved_stems.has(@as_written(stem)) }

  Storage {
    ..self,
    reserved_names: @all_as_written(@reserved_names),
    reserved_stems: @all_as_written(@reserved_stems),
  }
}

// Storages that fit one description can disagree about a name, so each of their forms is reserved.
fn Storage.all_as_written(self, names: [Text]) -> List<Text> {
  claim every name in names { result.has(@as_written(name)) }
  claim if names.is_empty() { result.is_empty() }

  var written = List<Text>()
  for name in names {
    usual = @as_written(name)
    written.extend(@other_forms(name).filter(form => form != usual))
    written.push(usual)
  }

  written
}

internal fn Storage.as_written(self, name: Str) -> Text { @recased(@decomposed(name)) }

// A storage may ignore case without decomposing a name first. Then a Greek iota subscript folds to
// a letter that accents can't move past. And if it lowercases each character, İ becomes a plain i.
fn Storage.other_forms(self, name: Str) -> List<Text> {
  if @case is :sensitive { return [] }
  whole = @normalized(name)
  [@recased(whole), @recased(unicode.lower_simple(whole))]
}

fn Storage.recased(self, name: Str) -> Text {
  match @case {
    :sensitive => @normalized(name)
    :ignored => @normalized(folded(name))
    :uppercased => @normalized(folded(name)).upper_ascii()
  }
}

fn Storage.normalized(self, name: Str) -> Text {
  match @non_ascii {
    :exact | :forbidden => name
    :normalization_ignored => unicode.nfc(name)
    :decomposed => unicode.nfd(name)
  }
}

fn Storage.decomposed(self, name: Str) -> Text {
  if @non_ascii is :normalization_ignored | :decomposed { unicode.nfd(name) } else { name }
}

// Some storages compare names in capitals, and some fold them. This joins what either would.
fn folded(name: Str) -> Text { unicode.fold_full(unicode.upper(name)) }

// Whether a name is reserved or has a forbidden first character. A mark in front mends either.
internal fn Storage.refuses_start(self, name: Str) -> Bool {
  claim result == @has_refused_start(name)

  first = name.chars.first() else return true
  has_char(@forbidden_first, first)
    or name == "."
    or name == ".."
    or @reserved_names.any(reserved => reserved == name)
    or @reserved_stems.any(stem => has_stem(name, stem))
}

internal fn has_char(text: Str, c: Char) -> Bool {
  claim result == utf8_chars(text).has(Int(c))

  for each in text.chars {
    if each == c { return true }
  }

  false
}

fn has_stem(name: Str, stem: Str) -> Bool {
  claim result == is_stem_of(stem, name)

  after = name.strip_prefix(stem) else return false
  extension = after.trim_start_chars(" ")
  extension.is_empty() or extension[0] == '.'
}

// Why no keys can be stored under a description.
pub type Unusable =
  | name_limit_too_small
  | digit_forbidden(Char)
  | too_few_characters
  | separator_not_ascii
  | extension_malformed
  | extension_too_long
  | extension_forbidden(Char)
  | extension_ends_with_mark(Char)

Unusable is Shown {
  fn text(self) -> Text {
    match self {
      :name_limit_too_small => "max_name_bytes has to be at least {min_name_limit}"
      :digit_forbidden(digit) => "escapes need the hex digit {digit}, which the storage forbids"
      :too_few_characters => "the storage allows too few characters to spare some as marks"
      :separator_not_ascii => "the separator has to be an ASCII character"
      :extension_malformed =>
        "an extension has to be a dot and 1 to 8 small ASCII letters or digits"
      :extension_too_long => "the extension has to be shorter than max_name_bytes"
      :extension_forbidden(c) => "the extension has the character {c} where the storage forbids it"
      :extension_ends_with_mark(mark) => "the extension can't end with {mark}, which marks folders"
    }
  }
}

// The claims above are written in terms of these definitions.

internal spec fn is_extension(text: [u8]) -> Bool {
  2 <= text.size <= 9
    and text[0] == '.'
    and every at in 1..text.size { 'a' <= text[at] <= 'z' or '0' <= text[at] <= '9' }
}

internal spec fn Storage.written_extension(self) -> List<u8> {
  extension = @extension else return []
  if @case is :uppercased { extension.bytes.upper_ascii() } else { extension.bytes }
}

internal spec fn Storage.has_refused_start(self, name: [u8]) -> Bool {
  first = utf8_chars(name).first() else return true
  utf8_chars(@forbidden_first).has(first)
    or name == "."
    or name == ".."
    or (any reserved in @reserved_names { reserved == name })
    or any stem in @reserved_stems { is_stem_of(stem, name) }
}

// Whether a name is the stem, any number of spaces, and then nothing or an extension.
internal spec fn is_stem_of(stem: [u8], name: [u8]) -> Bool {
  if not name.starts_with(stem) { return false }
  extension = name[stem.size..].trim_start_chars(" ")
  extension.size == 0 or extension[0] == '.'
}
