// Spells a key in the characters that a storage system allows, and reads a spelling back.
import ./alphabet { Alphabet, hex_digit }

pub fn spell(alphabet: Alphabet, key: [u8]) -> Text {
  var spelling = ""
  for at, byte in key {
    if alphabet.keeps(Char(byte), is_last: at == key.size - 1) {
      spelling.push_char(Char(byte))
    } else {
      spelling.push(alphabet.escape_mark)
      spelling.push(hex_digit(byte / 16))
      spelling.push(hex_digit(byte % 16))
    }
  }

  spelling
}

// Undoes `spell`. It also reads some text that `spell` never writes, such as a needless escape.
pub fn read(alphabet: Alphabet, spelling: Str) -> List<u8>? {
  var reader = Reader {}
  for c in spelling.chars {
    if not reader.take_in(alphabet, c) { return none }
  }

  reader.key
}

// What the next character is: any character, or one of an escape's digits.
type Expected = character | high_digit | low_digit(u8)

type Reader { key: List<u8> = [], expected: Expected = :character }

// Returns false if the character can't come next.
fn Reader.take_in(edit self, alphabet: Alphabet, c: Char) -> Bool {
  match @expected {
    :character if c == Char(alphabet.escape_mark) => @expected = :high_digit
    :character => @key.extend("{c}")
    :high_digit => @expected = :low_digit(u8(c.to_digit(16) else return false))
    :low_digit(high) => {
      @key.push(high * 16 + u8(c.to_digit(16) else return false))
      @expected = :character
    }
  }

  true
}
