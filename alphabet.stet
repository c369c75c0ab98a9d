// Decides which characters are written to a storage system, and which of them serve as marks.
import ./storage { Storage, Unusable, min_name_limit }

// These stand in, in this order, for a usual mark that the storage forbids. None is a hex digit.
const spare_marks: Str = "=_-!@,#$&;zqjxkvwy"

pub type Alphabet {
  pub readonly storage: Storage,
  // Comes before the two hex digits of a byte that can't be written as it is.
  pub readonly escape_mark: Ascii,
  // Stands for nothing. It ends a folder's name, and starts a name that would be refused without
  // it.
  pub readonly joiner: Ascii,
}

pub fn Alphabet.new(take storage: Storage) -> Alphabet fails Unusable {
  if storage.max_name_bytes < min_name_limit { fail :name_limit_too_small }
  for value in 0..16 {
    digit = Char(hex_digit(u8(value)))
    if not allows(storage, digit, is_last: true) { fail :digit_forbidden(digit) }
  }

  escape_mark = choose_mark(storage, '%', [])
  joiner = choose_mark(storage, '+', [escape_mark])
  Alphabet { storage, escape_mark, joiner }
}

fn choose_mark(storage: Storage, usual: Ascii, taken: [Ascii]) -> Ascii fails Unusable {
  if can_be_mark(storage, usual) and not taken.has(usual) { return usual }
  for byte in spare_marks.bytes {
    spare = Ascii(byte)
    if can_be_mark(storage, spare) and not taken.has(spare) { return spare }
  }

  fail :too_few_characters
}

// A mark has to be legal anywhere in a name, and no name that starts with it may be reserved.
fn can_be_mark(storage: Storage, mark: Ascii) -> Bool {
  allows(storage, Char(mark), is_last: true)
    and not storage.forbidden_first.chars.has(Char(mark))
    and not storage.reserved_names.any(name => name.get(0) == mark)
    and not storage.reserved_stems.any(stem => stem.get(0) == mark)
}

pub fn hex_digit(value: u8) -> Ascii {
  require value < 16

  if value < 10 { '0' + value } else { 'a' + value - 10 }
}

// Whether a key's character can be written without an escape. The last one ends the file's name.
pub fn Alphabet.keeps(self, c: Char, is_last: Bool) -> Bool {
  allows(@storage, c, is_last) and c != Char(@escape_mark) and c != Char(@joiner)
}

fn allows(storage: Storage, c: Char, is_last: Bool) -> Bool {
  c is ' '..='~'
    and c != '/'
    and not storage.forbidden.chars.has(c)
    and not (is_last and storage.forbidden_last.chars.has(c))
}
