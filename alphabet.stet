// Decides which characters are written to a storage system, and which of them serve as marks.
import ./storage { Storage, Unusable }

// These stand in, in this order, for a usual mark that the storage forbids. None is a hex digit.
const spare_marks: Str = "=_-!@,#$&;zqjxkvwy"

pub type Alphabet {
  pub readonly storage: Storage,
  // Comes before the two hex digits of a byte that can't be written as it is.
  pub readonly escape_mark: Ascii,
}

pub fn Alphabet.new(take storage: Storage) -> Alphabet fails Unusable {
  for value in 0..16 {
    digit = Char(hex_digit(u8(value)))
    if not allows(storage, digit) { fail :digit_forbidden(digit) }
  }

  escape_mark = choose_mark(storage, '%')
  Alphabet { storage, escape_mark }
}

fn choose_mark(storage: Storage, usual: Ascii) -> Ascii fails Unusable {
  if allows(storage, Char(usual)) { return usual }
  for spare in spare_marks.bytes {
    if allows(storage, Char(spare)) { return Ascii(spare) }
  }

  fail :too_few_characters
}

pub fn hex_digit(value: u8) -> Ascii {
  require value < 16

  if value < 10 { '0' + value } else { 'a' + value - 10 }
}

// Whether a key's character can be written without an escape.
pub fn Alphabet.keeps(self, c: Char) -> Bool { allows(@storage, c) and c != Char(@escape_mark) }

fn allows(storage: Storage, c: Char) -> Bool {
  c is ' '..='~' and c != '/' and not storage.forbidden.chars.has(c)
}
