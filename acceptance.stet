// Accepts a description and chooses its marks, or says why it's refused. This is a part of
// alphabet.stet because no other module can build an Alphabet.
part of alphabet

// A folder's name needs room for one character between two marks.
const min_name_limit = 3

// These stand in, in this order, for a usual mark that the storage forbids. None may be a hex
// digit, a dot or a space.
const spare_marks: Str = "=_-!@,#$&;zqjxkvwy"

// Why no keys can be stored under a description.
pub type Unusable =
  | name_limit_too_small
  | digit_forbidden(Char)
  | too_few_characters
  | separator_not_ascii
  | extension_malformed
  | extension_too_long
  | extension_forbidden(Char)
  | extension_ends_with_mark(Char)

Unusable is Shown {
  fn text(self) -> Text {
    match self {
      :name_limit_too_small => "max_name_bytes has to be at least {min_name_limit}"
      :digit_forbidden(digit) => "escapes need the hex digit {digit}, which the storage forbids"
      :too_few_characters => "the storage allows too few characters to spare some as marks"
      :separator_not_ascii => "the separator has to be an ASCII character"
      :extension_malformed =>
        "an extension has to be a dot and 1 to 8 small ASCII letters or digits"
      :extension_too_long => "the extension has to be shorter than max_name_bytes"
      :extension_forbidden(c) => "the extension has the character {c} where the storage forbids it"
      :extension_ends_with_mark(mark) => "the extension can't end with {mark}, which marks folders"
    }
  }
}

// A description with several faults is refused for the first that's found here.
pub fn Alphabet.new(described: Storage) -> Alphabet fails Unusable {
  claim if succeeds { result.storage == with_written_forms(described) }
  claim if succeeds { result.storage.case == described.case }
  claim if succeeds {
    result.separator.map(byte => Char(byte)) == described.separator
  }

  claim if succeeds { result.extension == described.written_extension() }
  claim if described.extension is some(extension) and not is_extension(extension) { fails }

  // A mark mustn't start any form of a reserved name, so those forms come first.
  storage = with_written_forms(described)
  if storage.max_name_bytes < min_name_limit { fail :name_limit_too_small }
  for value in 0..16 {
    digit = Char(hex_digit(storage.case, u8(value)))
    if not allows(storage, digit, is_last: true) { fail :digit_forbidden(digit) }
  }

  escape_mark = choose_mark(storage, '%', [])
  joiner = choose_mark(storage, '+', [escape_mark])
  capital_mark: Ascii? = if storage.case is :sensitive {
    none
  } else {
    choose_mark(storage, '^', [escape_mark, joiner])
  }

  separator = separator_of(storage)
  extension = extension_of(storage, escape_mark, joiner)
  Alphabet { storage, escape_mark, joiner, capital_mark, separator, extension }
}

fn choose_mark(storage: Storage, usual: Ascii, taken: [Ascii]) -> Ascii fails Unusable {
  require usual is '%' | '+' | '^'

  claim if succeeds { is_sound_mark(storage, result) and not taken.has(result) }
  claim if can_be_mark(storage, usual) and not taken.has(usual) { succeeds and result == usual }

  if can_be_mark(storage, usual) and not taken.has(usual) { return usual }
  for byte in spare_marks.bytes {
    spare = in_case(storage.case, Ascii(byte))
    if can_be_mark(storage, spare) and not taken.has(spare) { return spare }
  }

  fail :too_few_characters
}

// A mark has to be legal anywhere in a name, and no name that starts with it may be reserved.
fn can_be_mark(storage: Storage, mark: Ascii) -> Bool {
  allows(storage, Char(mark), is_last: true)
    and not has_char(storage.forbidden_first, Char(mark))
    and not storage.reserved_names.any(name => name.get(0) == mark)
    and not storage.reserved_stems.any(stem => stem.get(0) == mark)
}

fn separator_of(storage: Storage) -> Ascii? fails Unusable {
  separator = storage.separator else return none
  if not characters.is_ascii(separator) { fail :separator_not_ascii }
  Ascii(Int(separator))
}

// Returns the extension in the case that it's written in, or the empty text if there's none.
fn extension_of(storage: Storage, escape_mark: Ascii, joiner: Ascii) -> Text fails Unusable {
  claim if succeeds { result == storage.written_extension() }
  claim if succeeds { result.is_empty() or is_sound_extension(storage, result) }
  claim if succeeds and result.bytes.last() is some(last) {
    last != joiner and (last != escape_mark or storage.separator is none)
  }

  claim if storage.extension is some(extension) and not is_extension(extension) { fails }

  extension = storage.extension else return ""
  if not is_well_formed(extension) { fail :extension_malformed }
  if extension.size >= storage.max_name_bytes { fail :extension_too_long }

  written: Text = if storage.case is :uppercased { extension.upper_ascii() } else { extension }
  for at, byte in written.bytes {
    c = Char(byte)
    if not allows(storage, c, is_last: at == written.size - 1) { fail :extension_forbidden(c) }
  }

  // These marks end folders' names, and may be letters. A file mustn't end as a folder does.
  last = written[written.size - 1]
  if last == joiner or last == escape_mark and storage.separator is not none {
    fail :extension_ends_with_mark(Char(last))
  }

  written
}

fn is_well_formed(extension: [u8]) -> Bool {
  claim result == is_extension(extension)

  after_dot = extension.strip_prefix(".") else return false
  1 <= after_dot.size <= 8 and after_dot.all(byte => byte is 'a'..='z' | '0'..='9')
}

// The claims above are written in terms of this definition, and those in alphabet.stet.

pub spec fn is_extension(text: [u8]) -> Bool {
  2 <= text.size <= 9
    and text[0] == '.'
    and every at in 1..text.size { 'a' <= text[at] <= 'z' or '0' <= text[at] <= '9' }
}
