// Rule 5: a file that isn't spelled exactly as the package would spell it is a stray.
import keynames { Codec, Storage, macos, portable }
import unicode
import ./samples { all_texts, cramped, json, tree }

test "a key has only one accepted spelling" {
  codec = Codec.new(Storage { forbidden: ":" })
  expect codec.decode("a%3a")?.utf8() == "a:"
  expect codec.decode(each("a:", "a%3A", "%61%3a", "a%3", "a%", "a%3g", "a%3a/")) is none
}

test "a path that's cut in the wrong place is a stray" {
  codec = Codec.new(Storage { max_name_bytes: 5 })
  expect codec.decode("abcd+/ef")?.utf8() == "abcdef"
  expect codec.decode(each("abcdef", "abc+/def", "abcd/ef", "abcd+/e", "abcd+", "abcd+//ef"))
    is none
}

test "capitals that are marked another way, or not at all, make a stray" {
  codec = Codec.new(Storage { case: :ignored })
  expect codec.decode(each("FAQ", "^f^a^q", "^^faq^", "^^Faq", "^^a", "^1", "^^^a", "a^", "%41"))
    is none
}

test "a path with a needless escape is a stray" {
  expect Codec.new(each(portable, macos)).decode("ব%e0%a6%beংল%e0%a6%be") is none
}

test "a path that's split or marked another way is a stray" {
  strays: List<Text> = ["a/b", "a%2fb.txt", "v1.2/notes.txt", "a%/b.txt", "a.txt%", "+", "", "a/"]
  expect Codec.new(tree).decode_listing(strays).strays == strays
}

test "a file that lacks the extension, or has it in another case, is a stray" {
  codec = Codec.new(json)
  expect codec.decode(each("user42", "user42.JSON", "user42.json.tmp", "user42%2ejson")) is none
  expect codec.decode(each("^^draft^.json", ".json", "+", "")) is none

  listing = codec.decode_listing(["a.json", "notes.txt", "b.json"])
  expect listing.entries.map(entry => entry.key.utf8_lossy()) == ["a", "b"]
  expect listing.strays == ["notes.txt"]
}

test "no two short paths are taken for the same key" {
  codec = Codec.new(Storage { ..cramped, max_name_bytes: 3 })
  var keys = Set<List<u8>>()
  for path in all_texts(["a", "%", "2", "e", ".", "+", "/"], 5) {
    if codec.decode(path) is some(key) { expect keys.add(key) }
  }

  // There are 62 plain names, 7 single escapes, "+a" and "+".
  expect keys.size == 71
}

test "no two ways of marking capitals are taken for the same key" {
  codec = Codec.new(Storage { case: :ignored })
  var keys = Set<List<u8>>()
  for path in all_texts(["a", "1", "^"], 8) {
    if codec.decode(path) is some(key) { expect keys.add(key) }
  }

  for key in all_texts(["a", "A", "1"], 4) { expect key.is_empty() or keys.has(key.bytes) }
}

test "with a separator, a short path is accepted just if it's some key's" {
  codec = Codec.new(Storage { separator: '/', max_name_bytes: 3 })
  paths = Set.of(all_texts(["x", ".", "/"], 6).map(key => codec.encode(key)))
  for path in all_texts(["x", ".", "%", "+", "/"], 6) {
    expect (codec.decode(path) is not none) == paths.has(path)
  }
}

test "with an extension, a short path is accepted just if it's some key's" {
  codec =
    Codec.new(Storage { separator: each(some('/'), none), max_name_bytes: 4, extension: ".x" })
  paths = Set.of(all_texts(["x", ".", "/"], 6).map(key => codec.encode(key)))
  for path in all_texts(["x", ".", "%", "+", "/"], 6) {
    expect (codec.decode(path) is not none) == paths.has(path)
    expect (codec.decode(path + ".x") is not none) == paths.has(path + ".x")
  }
}

// So a stray isn't safe to delete.
test "a key's file is a stray once it's listed in NFD or with a capital" {
  codec = Codec.new(portable)
  expect codec.decode_text("caf\u{e9}") == "caf\u{e9}"
  expect codec.decode("cafe\u{301}") is none

  split = Codec.new(tree)
  expect split.encode("photos/a.jpg") == "photos/a.jpg"
  expect split.decode("Photos/a.jpg") is none
  expect split.folder_kind("Photos") is :foreign
}

test "a recased or decomposed path is a stray, never another key" (parts: List<Text>, cut: u8) {
  codec = Codec.new(Storage { ..portable, separator: each(none, '/') })
  path = codec.encode((parts + ["caf\u{e9}.txt"]).join("/"))
  start = path.first_bytes(cut)
  end = path[start.size..]
  listed = each(unicode.upper(start) + end, start + unicode.upper(end), start + unicode.nfd(end))
  expect (codec.decode(listed) is none) == (listed != path)
}
