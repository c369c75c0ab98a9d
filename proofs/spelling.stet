// A model of the reader, and why it reads each symbol back.
part of spelling

spec data Reading { key: List<u8>, expected: Expected, shift: Shift }

spec fn Reader.reading(self) -> Reading {
  Reading { key: @key, expected: @expected, shift: @shift }
}

// The reader's state after one more character.
spec fn reading_after(alphabet: Alphabet, reading: Reading, c: Char) -> Reading? {
  match reading.expected {
    :character => {
      if c == Char(alphabet.escape_mark) { return Reading { ..reading, expected: :high_digit } }
      if alphabet.is_capital_mark(c) { return Reading { ..reading, shift: reading.shift.next() } }
      meant = alphabet.meaning(c, reading.shift is not :off)
      key = reading.key + utf8_of(Int(meant))
      Reading { ..reading, key, shift: reading.shift.after_character() }
    }
    :high_digit => Reading { ..reading, expected: :low_digit(u8(try c.to_digit(16))) }
    :low_digit(high) => {
      byte = u8.wrap(Int(high) * 16 + try c.to_digit(16))
      Reading { ..reading, key: reading.key + [byte], expected: :character }
    }
  }
}

spec fn continued(alphabet: Alphabet, reading: Reading, codes: [Int]) -> Reading? {
  decreases codes.size

  if codes.size == 0 { return reading }
  continued(alphabet, try reading_after(alphabet, reading, char_of(codes[0])), codes[1..])
}

spec fn reading_of(alphabet: Alphabet, codes: [Int]) -> Reading? {
  continued(alphabet, Reading { key: [], expected: :character, shift: :off }, codes)
}

// Whether reading a spelling gives `key`, and stops between two symbols with this shift.
spec fn reads_to(alphabet: Alphabet, spelling: [u8], key: [u8], shift: Shift) -> Bool {
  reading_of(alphabet, utf8_chars(spelling)) == Reading { key, expected: :character, shift }
}

spec fn marks_between(from: Shift, to: Shift) -> Int {
  if from == to { 0 } else if from.next() == to { 1 } else { 2 }
}

// The part of a key that a symbol stands for.
spec fn bytes_of(alphabet: Alphabet, symbol: Symbol) -> List<u8> {
  match symbol {
    :plain(c) | :small(c) => utf8_of(Int(alphabet.meaning(c, false)))
    :capital(c) => utf8_of(Int(alphabet.meaning(c, true)))
    :escaped(byte) => [byte]
  }
}

spec fn bytes_of_all(alphabet: Alphabet, symbols: [Symbol]) -> List<u8> {
  last = symbols.last() else return []
  bytes_of_all(alphabet, symbols[..symbols.size - 1]) + bytes_of(alphabet, last)
}

// What's written for a symbol.
spec fn text_of(alphabet: Alphabet, symbol: Symbol) -> List<u8> {
  match symbol {
    :plain(c) | :small(c) | :capital(c) => utf8_of(Int(c))
    :escaped(byte) => [
      alphabet.escape_mark,
      alphabet.hex_digit(byte / 16),
      alphabet.hex_digit(byte % 16),
    ]
  }
}

spec fn is_sound(alphabet: Alphabet, symbol: Symbol, is_last: Bool) -> Bool {
  alphabet.is_writable(symbol, is_last) and match symbol {
    :plain(c) => alphabet.meaning(c, true) == alphabet.meaning(c, false)
    :capital(_) => alphabet.capital_mark is not none
    :small(_) | :escaped(_) => true
  }
}

spec fn suits(shift: Shift, symbol: Symbol) -> Bool {
  match symbol {
    :capital(_) => shift is not :off
    :small(_) => shift is :off
    :plain(_) | :escaped(_) => shift is not :once
  }
}

proof fn continued_by_one(alphabet: Alphabet, reading: Reading, codes: [Int], code: Int) {
  claim if continued(alphabet, reading, codes) is some(before) {
    continued(alphabet, reading, codes + [code]) == reading_after(alphabet, before, char_of(code))
  }

  decreases codes.size

  if codes.size > 0 and reading_after(alphabet, reading, char_of(codes[0])) is some(next) {
    continued_by_one(alphabet, next, codes[1..], code)
  }
}

// Writing one more character takes the reader one step further.
proof fn appended(alphabet: Alphabet, spelling: [u8], c: Char) {
  require is_utf8(spelling)

  spec longer = spelling + utf8_of(Int(c))
  claim is_utf8(longer) and utf8_chars(longer) == utf8_chars(spelling) + [Int(c)]
  claim char_of(Int(c)) == c
  claim if reading_of(alphabet, utf8_chars(spelling)) is some(before) {
    reading_of(alphabet, utf8_chars(longer)) == reading_after(alphabet, before, c)
  }

  utf8_push(spelling, Int(c))
  start = Reading { key: [], expected: :character, shift: :off }
  continued_by_one(alphabet, start, utf8_chars(spelling), Int(c))
}

proof fn symbol_appended(
  alphabet: Alphabet,
  spelling: [u8],
  key: [u8],
  shift: Shift,
  symbol: Symbol,
  is_last: Bool,
) {
  require is_utf8(spelling),
    is_spelling(alphabet, spelling),
    reads_to(alphabet, spelling, key, shift)
  require is_sound(alphabet, symbol, is_last), suits(shift, symbol)

  spec longer = spelling + text_of(alphabet, symbol)
  claim reads_to(alphabet, longer, key + bytes_of(alphabet, symbol), shift.after_character())
  claim is_spelling(alphabet, longer) and not has_end_mark(alphabet, longer)
  claim if is_last { ends_well(alphabet, longer) }

  match symbol {
    :plain(c) | :small(c) | :capital(c) => appended(alphabet, spelling, c)
    :escaped(byte) => escape_appended(alphabet, spelling, key, shift, byte)
  }
}

proof fn escape_appended(alphabet: Alphabet, spelling: [u8], key: [u8], shift: Shift, byte: u8) {
  require is_utf8(spelling), reads_to(alphabet, spelling, key, shift)

  spec mark = alphabet.escape_mark
  spec high = alphabet.hex_digit(byte / 16)
  spec low = alphabet.hex_digit(byte % 16)
  spec longer = spelling + [mark, high, low]
  claim reads_to(alphabet, longer, key + [byte], shift)
  claim utf8_chars(longer) == utf8_chars(spelling) + [Int(mark), Int(high), Int(low)]

  appended(alphabet, spelling, Char(mark))
  appended(alphabet, spelling + [mark], Char(high))
  appended(alphabet, spelling + [mark] + [high], Char(low))

  // These two steps keep the search short.
  prove Char(high).to_digit(16) == Int(byte) / 16
  prove Char(low).to_digit(16) == Int(byte) % 16
}
