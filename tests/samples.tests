// Keys and descriptions for the other tests to try.

pub fn all_characters() -> List<Char> {
  var all = List<Char>()
  for code in 0..0x11_0000 {
    if Char.of(u32(code)) is some(c) { all.push(c) }
  }

  all
}
