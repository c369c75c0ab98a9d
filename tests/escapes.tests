// Every visible character that's escaped has its reason in README.md or NOTES.md.
import keynames { Codec, Storage, linux, macos, portable, windows }

const notes: Str = embed "../NOTES.md"

test "Cherokee is escaped where case is ignored" {
  codec = Codec.new(each(portable, macos, windows, Storage {}))
  expect codec.encode("ᏣᎳᎩ") == "%e1%8f%a3%e1%8e%b3%e1%8e%a9"
  expect codec.encode("ꮳꮃꭹ") == "%ea%ae%b3%ea%ae%83%ea%ad%b9"
  expect codec.encode("ЖУК") == "^^жук"
  expect codec.decode("^^ꮳꮃꭹ") is none
  for key in ["ᏣᎳᎩ", "ꮳꮃꭹ", "ЖУК"] { expect Codec.new(linux).encode(key) == key }
}

test "so are Turkish ı and İ, and Greek ς" {
  expect Codec.new(each(portable, macos, windows, Storage {})).encode("ıİς") == "%c4%b1%c4%b0%cf%82"
}

test "NOTES.md names the Cherokee letters" { expect notes.contains("172 Cherokee letters") }
