// A definition that the other proofs share.

// The character with a given code point, or NUL, which no name may contain, if there isn't one.
pub spec fn char_of(code: Int) -> Char {
  if 0 <= code < 0x11_0000 and Char.of(u32(code)) is some(c) { c } else { '\0' }
}
