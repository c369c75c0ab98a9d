// Spells a key in the characters that a storage system allows, and reads a spelling back.
//
// A byte that can't be written is an escape, such as %2f. Where case is ignored, all letters are
// written in one case, and the capital mark says which were capitals: `^read^me` is ReadMe, and
// `^^readme^.md` is README.md.
import ./alphabet { Alphabet, Symbol }
import ./neighbors { Neighbors }
import ./proofs/text { char_of }

part proofs/spelling

// Locking and unlocking take three marks, so fewer capitals than this are marked one by one.
const capitals_worth_locking = 3

// How letters are read. Each capital mark moves on to the next of these, and round to the first.
type Shift = off | once | locked

pub fn spell(alphabet: Alphabet, key: [u8]) -> Text {
  claim spelled_bytes(alphabet, result) == key
    and spelled_bytes(alphabet, result + [alphabet.escape_mark]) == key
  claim is_spelling(alphabet, result) and ends_well(alphabet, result)
  claim not has_end_mark(alphabet, result)

  symbols = symbols_of(alphabet, key)
  ahead = capitals_ahead(symbols)
  var spelling = "", shift = Shift.off
  for at, symbol in symbols {
    invariant reads_to(alphabet, spelling, bytes_of_all(alphabet, symbols[..at]), shift)
    invariant shift is :off or shift is :locked and alphabet.capital_mark is not none
    invariant at < symbols.size or ends_well(alphabet, spelling)

    spec done = bytes_of_all(alphabet, symbols[..at])
    wanted = shift_for(symbol, shift, ahead[at])
    if alphabet.capital_mark is some(mark) {
      while shift != wanted {
        decreases marks_between(shift, wanted)

        proof appended(alphabet, spelling, Char(mark))
        spelling.push(mark)
        shift = shift.next()
      }
    }

    proof symbol_appended(alphabet, spelling, done, shift, symbol, at == symbols.size - 1)
    add_symbol(edit spelling, alphabet, symbol)
    shift = shift.after_character()
  }

  proof appended(alphabet, spelling, Char(alphabet.escape_mark))
  spelling
}

fn symbols_of(alphabet: Alphabet, key: [u8]) -> List<Symbol> {
  claim bytes_of_all(alphabet, result) == key
  claim every i, symbol in result { is_sound(alphabet, symbol, i == result.size - 1) }

  var symbols = List<Symbol>(), at = 0, neighbors = Neighbors {}
  while at < key.size {
    // The symbols so far stand for the bytes that have been passed.
    invariant 0 <= at <= key.size and bytes_of_all(alphabet, symbols) == key[..at]
    invariant every i, symbol in symbols {
      is_sound(alphabet, symbol, at == key.size and i == symbols.size - 1)
    }

    (symbol, size, next) = next_symbol(alphabet, key[at..], neighbors)
    symbols.push(symbol)
    neighbors = next
    at += size
  }

  symbols
}

// Returns the symbol for the start of `rest`, how many bytes it stands for, and the next one's
// neighbors. When a character's first byte is escaped, the others aren't UTF-8 without it, so
// they're escaped in their turn.
fn next_symbol(alphabet: Alphabet, rest: [u8], before: Neighbors) -> (Symbol, Size, Neighbors) {
  require not rest.is_empty()

  claim 1 <= result.1 <= rest.size and bytes_of(alphabet, result.0) == rest[..result.1]
  claim is_sound(alphabet, result.0, result.1 == rest.size)

  escape = (Symbol.escaped(rest[0]), 1, Neighbors {})
  (c, size) = rest.decode_char(0) else return escape
  prove Int(c) == utf8_point(rest, 0)
  symbol = alphabet.symbol_for(c, is_last: size == rest.size) else return escape
  neighbors = before.followed_by(symbol, alphabet.storage.non_ascii) else return escape
  (symbol, size, neighbors)
}

// Counts, from each symbol on, the capitals that come before the next small letter.
fn capitals_ahead(symbols: [Symbol]) -> List<Size> {
  claim result.size == symbols.size

  var counts = List.filled(symbols.size, Size(0)), count: Size = 0
  for at, symbol in reverse symbols {
    match symbol {
      :capital(_) => count += 1
      :small(_) => count = 0
      :plain(_) | :escaped(_) => {}
    }

    counts[at] = count
  }

  counts
}

// A lock runs from one capital to another, over any digits and punctuation between them.
fn shift_for(symbol: Symbol, shift: Shift, ahead: Size) -> Shift {
  match symbol {
    :capital(_) => if shift is :locked or ahead >= capitals_worth_locking { :locked } else { :once }
    :small(_) => :off
    :plain(_) | :escaped(_) => if shift is :locked and ahead > 0 { :locked } else { :off }
  }
}

table Shift.next(self) -> Shift {
  :off    => :once
  :once   => :locked
  :locked => :off
}

fn Shift.after_character(self) -> Shift {
  if self is :once { :off } else { self }
}

fn add_symbol(edit spelling: Text, alphabet: Alphabet, symbol: Symbol) {
  claim spelling == old spelling + text_of(alphabet, symbol)

  match symbol {
    :plain(c) | :small(c) | :capital(c) => spelling.push_char(c)
    :escaped(byte) => {
      spelling.push(alphabet.escape_mark)
      spelling.push(alphabet.hex_digit(byte / 16))
      spelling.push(alphabet.hex_digit(byte % 16))
    }
  }
}

// Undoes `spell`. It also reads some text that `spell` never writes, such as a needless escape. An
// escape mark at the very end stands for nothing.
pub fn read(alphabet: Alphabet, spelling: Str) -> List<u8>? {
  claim if spelled_bytes(alphabet, spelling) is some(key) { result == key }

  var reader = Reader {}
  for c in spelling.chars {
    invariant continued(alphabet, reader.reading(), utf8_chars(_rest))
      == reading_of(alphabet, utf8_chars(spelling))

    if not reader.take_in(alphabet, c) { return none }
  }

  reader.key
}

// What the next character is: any character, or one of an escape's digits.
type Expected = character | high_digit | low_digit(Digit)

type Digit = u8 where it < 16

type Reader { key: List<u8> = [], expected: Expected = :character, shift: Shift = :off }

// Returns false if the character can't come next.
fn Reader.take_in(edit self, alphabet: Alphabet, c: Char) -> Bool {
  claim if reading_after(alphabet, (old self).reading(), c) is some(next) {
    result and @reading() == next
  } else {
    not result
  }

  match @expected {
    :character if c == Char(alphabet.escape_mark) => @expected = :high_digit
    :character if alphabet.is_capital_mark(c) => @shift = @shift.next()
    :character => {
      @key.extend("{alphabet.meaning(c, is_shifted: @shift is not :off)}")
      @shift = @shift.after_character()
    }
    :high_digit => @expected = :low_digit(u8(c.to_digit(16) else return false))
    :low_digit(high) => {
      @key.push(high * 16 + u8(c.to_digit(16) else return false))
      @expected = :character
    }
  }

  true
}

// The claims above are written in terms of these definitions, and those in proofs/spelling.stet.

// What `read` gives.
pub spec fn spelled_bytes(alphabet: Alphabet, spelling: [u8]) -> List<u8>? {
  (try reading_of(alphabet, utf8_chars(spelling))).key
}

pub spec fn has_end_mark(alphabet: Alphabet, text: [u8]) -> Bool {
  text.size > 0 and text[text.size - 1] == alphabet.escape_mark
}

// Whether each character may be part of a name, and none is the joiner.
pub spec fn is_spelling(alphabet: Alphabet, spelling: [u8]) -> Bool {
  every code in utf8_chars(spelling) {
    alphabet.may_appear(char_of(code), false) and code != Int(alphabet.joiner)
  }
}

// Whether the last character, if there is one, may end a name.
pub spec fn ends_well(alphabet: Alphabet, text: [u8]) -> Bool {
  code = utf8_chars(text).last() else return true
  alphabet.may_appear(char_of(code), true)
}
