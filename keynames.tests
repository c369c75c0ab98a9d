const no_colons = Storage { forbidden: ":" }

test "only what the storage can't hold is escaped" {
  codec = Codec.new(no_colons)
  expect codec.encode("notes (1).txt") == "notes (1).txt"
  expect codec.encode("user:7/photo") == "user%3a7%2fphoto"
  expect codec.encode("100%") == "100%25"
  expect codec.encode([0, '\n', 0x7f, 0xff]) == "%00%0a%7f%ff"
}

test "a key has only one accepted spelling" {
  codec = Codec.new(no_colons)
  expect codec.decode("a%3a")?.utf8() == "a:"
  expect codec.decode(each("a:", "a%3A", "%61%3a", "a%3", "a%", "a%3g", "a%3a/")) is none
}

test "a spare mark stands in for one that's forbidden" {
  expect Codec.new(Storage { forbidden: "%" }).encode("5%=") == "5=25=3d"
}

test "a storage that can't hold every key is refused" {
  expect Codec.new(Storage { forbidden: "7" }) fails :digit_forbidden('7')
  expect Codec.new(Storage { forbidden: "%=_-!@,#$&;zqjxkvwy" }) fails :too_few_characters
}

test "any bytes come back from their path" (key: List<u8>) {
  codec = Codec.new(no_colons)
  expect codec.decode(codec.encode(key)) == key
}
