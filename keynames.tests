// How a key is spelled and cut into names, by example. Each other subject has a file in tests/.

const no_colons = Storage { forbidden: ":" }

test "only what the storage can't hold is escaped" {
  codec = Codec.new(no_colons)
  expect codec.encode("notes (1).txt") == "notes (1).txt"
  expect codec.encode("user:7/photo") == "user%3a7%2fphoto"
  expect codec.encode("100%") == "100%25"
  expect codec.encode([0, '\n', 0x7f, 0xff]) == "%00%0a%7f%ff"
}

test "a spare mark stands in for one that's forbidden" {
  expect Codec.new(Storage { forbidden: "%" }).encode("5%=") == "5=25=3d"
}

test "any bytes come back from their path" (key: List<u8>) {
  codec = Codec.new(no_colons)
  expect codec.decode(codec.encode(key)) == key
}

test "a long key is spread over folders" {
  codec = Codec.new(Storage { max_name_bytes: 5 })
  expect codec.encode("abcde") == "abcde"
  expect codec.encode("abcdef") == "abcd+/ef"
  expect codec.encode("abcdefghijklmn") == "abcd+/efgh+/ijkl+/mn"
  expect codec.encode("abcd+") == "abcd+/%2b"
}

// Linux refuses the first of these paths, and takes the second.
test "a whole path has no limit, and escapes make it three times as long as its key" {
  codec = Codec.new(portable)
  (count, size, names) = each((339, 4_100, 17), (338, 4_086, 16))
  key = "\u{1f970}".repeat(count)
  path = codec.encode(key)
  expect path.size == size and path.split('/').count() == names
  expect codec.decode_text(path) == key
}

test "no key names the folder itself or its parent" {
  codec = Codec.new(Storage { max_name_bytes: 5 })
  expect codec.encode("") == "+"
  expect codec.encode(".") == "+."
  expect codec.encode("..") == "+.."
  expect codec.encode("abcd..") == "abcd+/+.."
  expect codec.decode(each("", ".", "..", "/", "+a")) is none
}

test "a character that's only forbidden at one end is kept elsewhere" {
  codec = Codec.new(Storage { forbidden_first: "-", forbidden_last: ".", max_name_bytes: 8 })
  expect codec.encode("-a-") == "+-a-"
  expect codec.encode(".a.") == ".a%2e"
  expect codec.encode("123456.-b") == "123456.+/+-b"
}

test "a storage that tells the cases apart gets capitals as they are" {
  expect Codec.new(Storage { case: :sensitive }).encode("README^.md") == "README^.md"
}

test "one or two capitals take a mark each" {
  codec = Codec.new(Storage { case: :ignored })
  expect codec.encode("ReadMe") == "^read^me"
  expect codec.encode("userID") == "user^i^d"
  expect codec.encode("x^2") == "x%5e2"
}

test "three or more capitals are locked, and the lock runs over what isn't a letter" {
  codec = Codec.new(Storage { case: :ignored })
  expect codec.encode("FAQ") == "^^faq"
  expect codec.encode("README.md") == "^^readme^.md"
  expect codec.encode("HTTPServer") == "^^https^erver"
  expect codec.encode("MAX_SIZE/2X") == "^^max_size%2f2x"
  expect codec.encode("01ARZ3NDEKTSV4RRFFQ69G5FAV") == "01^^arz3ndektsv4rrffq69g5fav"
}

test "a storage that lists names in capitals is given capitals" {
  codec = Codec.new(Storage { case: :uppercased, forbidden: "^=_-!@,#$&;" })
  expect codec.encode("Quiz/1") == "ZQUI%7A%2F1"
  expect codec.decode("ZQUI%7A%2F1")?.utf8() == "Quiz/1"
  expect codec.decode("quit") is none
}

test "other scripts stay readable, and their capitals are marked too" {
  codec = Codec.new(Storage { case: :ignored })
  expect codec.encode("東京/🗼") == "東京%2f🗼"
  expect codec.encode("Москва, СССР") == "^москва, ^^ссср"
  expect codec.encode("Été") == "^été"
}

test "a letter whose case is irregular is escaped, but only where case is ignored" {
  key = "ß ς ı \u{212a}"
  expect Codec.new(Storage { case: :ignored }).encode(key) == "%c3%9f %cf%82 %c4%b1 %e2%84%aa"
  expect Codec.new(Storage { case: :sensitive, non_ascii: :exact }).encode(key) == key
}

test "what wouldn't show in a listing is escaped" {
  codec = Codec.new(Storage { case: :sensitive })
  expect codec.encode("a\u{202e}b\u{a0}\u{fffd}") == "a%e2%80%aeb%c2%a0%ef%bf%bd"
  expect codec.encode([0xc3, 0xc3, 0xa9, 0xe6, 0x9d]) == "%c3é%e6%9d"
  expect codec.decode([0xc3]) is none
}

test "a storage may forbid some characters beyond ASCII, or all of them" {
  expect Codec.new(Storage { forbidden: "é" }).encode("éèÉ") == "%c3%a9è%c3%89"
  expect Codec.new(Storage { non_ascii: :forbidden }).encode("é") == "%c3%a9"
  expect Codec.new(Storage { case: :uppercased }).encode("é") == "%C3%A9"
}

test "a character is never split between names" {
  expect Codec.new(Storage { max_name_bytes: 6 }).encode("東京都") == "東+/京都"
  expect Codec.new(Storage { max_name_bytes: 4 }).encode("東") == "%e6+/%9d+/%b1"
}

test "a key can be decoded as text, if it is text" {
  codec = Codec.new(portable)
  expect codec.decode_text("^été") == "Été"
  expect codec.decode_text("Été") is none
  expect codec.decode_text("%ff") is none and codec.decode("%ff") == [0xff]
}

test "a listing is sorted into keys and strays" {
  codec = Codec.new(Storage { ..portable, max_name_bytes: 8 })
  listing = codec.decode_listing(["^hello,+/world", ".lock", "%ff", "Copy", "a/b", "+", "b"])
  expect listing.strays == [".lock", "Copy", "a/b"]
  expect listing.entries == [
    Entry { path: "^hello,+/world", key: copy "Hello,world".bytes },
    Entry { path: "%ff", key: [0xff] },
    Entry { path: "+", key: [] },
    Entry { path: "b", key: ['b'] },
  ]

  expect codec.decode_listing([]) == Listing { entries: [], strays: [] }
}

test "a path that's listed twice is an entry or a stray twice" {
  codec = Codec.new(Storage { ..portable, separator: '/' })
  entry = Entry { path: "a/b%", key: copy "a/b".bytes }
  expect codec.decode_listing(["a/b%", "a", "a/b%", "a"])
    == Listing { entries: [entry, entry], strays: ["a", "a"] }
}
