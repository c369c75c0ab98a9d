// Where a storage normalizes names, a character is escaped only for a neighbor that's really there.
import keynames { Codec, Storage, macos, portable }
import ./helpers { expect_kept, expect_path }

test "the two ways to write an accent stay apart on a storage that takes them to be the same" {
  composing = Codec.new(Storage { non_ascii: :normalization_ignored })
  expect composing.encode("caf\u{e9}") == "caf\u{e9}"
  expect composing.encode("cafe\u{301}") == "cafe%cc%81"

  decomposing = Codec.new(Storage { non_ascii: :decomposed })
  expect decomposing.encode("caf\u{e9}") == "caf%c3%a9"
  expect decomposing.encode("cafe\u{301}") == "cafe\u{301}"
}

test "a combining character is kept, unless it would be swapped with the one before" {
  codec = Codec.new(Storage { non_ascii: :normalization_ignored })
  for key in ["नमस्ते", "น้ำ", "한국어"] { expect codec.encode(key) == key }
  expect codec.encode("x\u{305}\u{316}") == "x\u{305}%cc%96"
  expect Codec.new(Storage { non_ascii: :exact }).encode("x\u{305}\u{316}") == "x\u{305}\u{316}"
}

test "everyday words keep their vowel signs and tones" {
  expect_kept(each(portable, macos), each("বাংলা", "தமிழ்நாடு", "മലയാളം", "ผู้ใช้"))
}

test "a vowel sign is escaped where it would join the one before, and is kept after an escape" {
  expect_kept(portable, "\u{995}\u{9cb}")
  expect_path(portable, "\u{995}\u{9c7}\u{9be}", "\u{995}\u{9c7}%e0%a6%be")
  expect_path(portable, "\u{995}\u{9c7}\u{9be}\u{9be}", "\u{995}\u{9c7}%e0%a6%be\u{9be}")
}

test "a nukta is escaped only after a letter that it would join" {
  expect_kept(portable, "\u{91c}\u{93c}")
  expect_path(portable, "\u{928}\u{93c}", "\u{928}%e0%a4%bc")
  expect_path(portable, "\u{958}", "%e0%a5%98")
}

test "a combining character is escaped where it would swap with the one before" {
  storage = each(portable, Storage { non_ascii: :decomposed })
  expect_kept(storage, "\u{e1c}\u{e39}\u{e49}")
  expect_path(storage, "\u{e1c}\u{e49}\u{e39}", "\u{e1c}\u{e49}%e0%b8%b9")
  expect_kept(storage, each("\u{5e9}\u{5b8}\u{5c1}", "\u{645}\u{64e}\u{651}"))
  expect_path(storage, "\u{645}\u{651}\u{64e}", "\u{645}\u{651}%d9%8e")
}

test "a combining character may join a letter that's further back, or that already has one in it" {
  expect_kept(portable, "\u{628}\u{64e}\u{654}")
  expect_path(portable, "\u{627}\u{64e}\u{654}", "\u{627}\u{64e}%d9%94")
  expect_path(portable, "\u{622}\u{655}", "\u{622}%d9%95")
}

test "an accent that can join some character is always escaped" {
  expect_path(portable, "e\u{301}", "e%cc%81")
  expect_path(portable, "q\u{301}", "q%cc%81")
}

test "where a name is cut makes no difference to what's escaped" {
  storage = Storage { max_name_bytes: 8 }
  expect_path(storage, "বাংলা", "\u{9ac}\u{9be}+/\u{982}\u{9b2}+/\u{9be}")
  expect_path(storage, "a\u{995}\u{9c7}\u{9be}", "a\u{995}\u{9c7}+/%e0%a6%+/be")
}
