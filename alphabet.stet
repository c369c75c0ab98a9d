// Decides which characters are written to a storage system.
//
// A mark is an ASCII character that the package sets aside for a job of its own, and so never
// writes for itself. acceptance.stet chooses them.
import ./characters
import ./reserved { with_written_forms }
import ./storage { Case, Storage, has_char }

part acceptance

pub type Alphabet {
  // Its reserved names are in the form that they'd be written in.
  pub readonly storage: Storage,
  // Comes before the two hex digits of a byte that can't be written as it is. At the end of a name,
  // it tells a file from a folder.
  pub readonly escape_mark: Ascii,
  // Stands for nothing. It ends each piece of a long name, and starts a name that would be refused
  // without it.
  pub readonly joiner: Ascii,
  // Says which letters are capitals. A storage that tells the cases apart doesn't need one.
  pub readonly capital_mark: Ascii?,
  // The byte that a key is split into parts at.
  pub readonly separator: Ascii?,
  // What ends each file's name, in the case that it's written in. It's empty if there's none.
  pub readonly extension: Text,
}
  claim @storage.max_name_bytes >= min_name_limit
  claim every value in 0..16 {
    allows_ascii(@storage, hex_digit(@storage.case, u8(value)), true)
  }
  claim is_sound_mark(@storage, @escape_mark) and is_sound_mark(@storage, @joiner)
  claim @escape_mark != @joiner
  claim (@capital_mark is none) == (@storage.case is :sensitive)
  claim if @capital_mark is some(mark) {
    is_sound_mark(@storage, mark) and mark != @escape_mark and mark != @joiner
  }
  claim @extension.is_empty() or is_sound_extension(@storage, @extension)
  claim if @extension.bytes.last() is some(last) {
    last != @joiner and (last != @escape_mark or @separator is none)
  }

// One character of a key as it's written, or one byte that's escaped. Letters are `plain` too,
// unless the storage ignores case.
pub type Symbol = plain(Char) | small(Char) | capital(Char) | escaped(u8)

pub fn Alphabet.hex_digit(self, value: u8) -> Ascii {
  require value < 16

  hex_digit(@storage.case, value)
}

fn hex_digit(case: Case, value: u8) -> Ascii {
  require value < 16

  in_case(case, if value < 10 { '0' + value } else { 'a' + value - 10 })
}

fn in_case(case: Case, c: Ascii) -> Ascii {
  if case is :uppercased { Ascii(c.upper_ascii()) } else { c }
}

// Returns how a key's character is written, or none if it has to be escaped. A part's last
// character may also be the last of a name.
pub fn Alphabet.symbol_for(self, c: Char, is_last: Bool) -> Symbol? {
  claim if result is some(symbol) { @stands_for(symbol, c) and @is_writable(symbol, is_last) }

  proof characters.cases_agree(c)
  letter = @letter_with_ignored_case(c) else {
    return if @can_write(c, is_last) { :plain(c) } else { none }
  }

  written = if @storage.case is :uppercased { letter.capital } else { letter.small }
  if not @can_write(written, is_last) { return none }
  if c == letter.small { :small(written) } else { :capital(written) }
}

// Returns the key's character that a written one stands for.
pub fn Alphabet.meaning(self, written: Char, is_shifted: Bool) -> Char {
  letter = @letter_with_ignored_case(written) else return written
  if is_shifted { letter.capital } else { letter.small }
}

fn Alphabet.letter_with_ignored_case(self, c: Char) -> characters.Letter? {
  if @storage.case is :sensitive { none } else { characters.letter_of(c) }
}

pub fn Alphabet.is_capital_mark(self, c: Char) -> Bool {
  @capital_mark is some(mark) and c == Char(mark)
}

fn Alphabet.can_write(self, c: Char, is_last: Bool) -> Bool {
  allows(@storage, c, is_last)
    and c != Char(@escape_mark)
    and c != Char(@joiner)
    and not @is_capital_mark(c)
}

fn allows(storage: Storage, c: Char, is_last: Bool) -> Bool {
  characters.is_visible(c)
    and c != '/'
    and (characters.is_ascii(c) or allows_non_ascii(storage, c))
    and not has_char(storage.forbidden, c)
    and not (is_last and has_char(storage.forbidden_last, c))
}

// Only characters that the storage's own conversions leave alone are written. So two different
// paths stay different when it compares them, and a listing shows them unchanged.
fn allows_non_ascii(storage: Storage, c: Char) -> Bool {
  survives_case = match storage.case {
    :sensitive => true
    :ignored => not characters.has_irregular_case(c)
    :uppercased => false
  }

  survives_normalization = match storage.non_ascii {
    :exact => true
    :normalization_ignored => not characters.is_unsafe_under_nfc(c)
    :decomposed => not characters.is_changed_by_nfd(c)
    :forbidden => false
  }

  // A character can't be split between names, and may have a joiner on each side.
  survives_case and survives_normalization and c.utf8_size() + 2 <= storage.max_name_bytes
}

// The claims above are written in terms of these definitions.

// What `allows` says of an ASCII character. Alphabet's own claims have to use this, since a release
// proves them for each codec that's kept in a constant, and can't see into `has_char` there.
spec fn allows_ascii(storage: Storage, byte: u8, is_last: Bool) -> Bool {
  ' ' <= byte <= '~'
    and byte != '/'
    and not utf8_chars(storage.forbidden).has(Int(byte))
    and not (is_last and utf8_chars(storage.forbidden_last).has(Int(byte)))
}

spec fn is_sound_mark(storage: Storage, mark: Ascii) -> Bool {
  allows_ascii(storage, mark, true)
    and not utf8_chars(storage.forbidden_first).has(Int(mark))
    and (every name in storage.reserved_names { name.get(0) != mark })
    and (every stem in storage.reserved_stems { stem.get(0) != mark })
    and is_in_written_case(storage.case, Char(mark))
    and digit_of(mark) >= 16
    and mark is not '.' | ' '
}

spec fn is_sound_extension(storage: Storage, extension: [u8]) -> Bool {
  2 <= extension.size < storage.max_name_bytes
    and extension[0] == '.'
    and every at, byte in extension {
      allows_ascii(storage, byte, at == extension.size - 1)
        and is_in_written_case(storage.case, Char(byte))
    }
}

// Where case is ignored, a letter is only ever written in one of its cases.
pub spec fn is_in_written_case(case: Case, c: Char) -> Bool {
  letter = characters.letter_of(c) else return true
  match case {
    :sensitive => true
    :ignored => c == letter.small
    :uppercased => c == letter.capital
  }
}

// Whether a character may be part of a name.
pub spec fn Alphabet.may_appear(self, c: Char, is_last: Bool) -> Bool {
  allows(@storage, c, is_last) and is_in_written_case(@storage.case, c)
}

pub spec fn Alphabet.is_writable(self, symbol: Symbol, is_last: Bool) -> Bool {
  match symbol {
    :plain(c) | :small(c) | :capital(c) => @can_write(c, is_last) and @may_appear(c, is_last)
    :escaped(_) => true
  }
}

// Whether a symbol is read as `c`, under each shift that it may be written with.
pub spec fn Alphabet.stands_for(self, symbol: Symbol, c: Char) -> Bool {
  match symbol {
    :plain(written) => @meaning(written, false) == c and @meaning(written, true) == c
    :small(written) => @meaning(written, false) == c
    :capital(written) => @meaning(written, true) == c and @capital_mark is not none
    :escaped(_) => false
  }
}
