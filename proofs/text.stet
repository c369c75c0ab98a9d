// Facts about UTF-8 that the other proofs share.

// The character with a given code point, or NUL, which no name may contain, if there isn't one.
pub spec fn char_of(code: Int) -> Char {
  if 0 <= code < 0x11_0000 and Char.of(u32(code)) is some(c) { c } else { '\0' }
}

// Encoding the first character of some bytes gives the bytes that it was decoded from.
pub proof fn encoded_again(bytes: [u8]) {
  require bytes.size > 0, utf8_whole(bytes, 0)

  claim 0 <= utf8_point(bytes, 0) < 0x11_0000
    and utf8_of(utf8_point(bytes, 0)) == bytes[..utf8_width(bytes[0])]
}

// An ASCII byte is never part of another character.
pub proof fn ascii_is_a_char(text: [u8], byte: u8) {
  require is_utf8(text), byte < 128

  claim if text.has(byte) { utf8_chars(text).has(Int(byte)) }

  if text.find_where(each => each == byte) is some(at) {
    utf8_chars_cut(text, at)
    prove utf8_chars(text[at..])[0] == Int(byte)
  }
}
