// Rules 8 and 9: the folders of prefixes, and what a walk is told about each folder.
import keynames { Case, Codec, FolderKind, Storage, portable }
import ./helpers { expect_folder }
import ./judge { compared }
import ./samples { Sketch, Word, all_texts, cramped, narrow_tree, parted_text_of, tree }

test "a prefix that ends with the separator has a folder, which gives it back" {
  expect_folder(tree, "Photos/2026/", "^photos/2026")
  expect_folder(tree, "v1.2/", "v1.2%")
  expect_folder(tree, "/", "+")
  expect_folder(narrow_tree, "abcdefghi/", "abcdefg+/hi")
  expect_folder(Storage { ..portable, separator: ':' }, "user:a/b:", "user/a%2fb")
}

test "a key and its prefix needn't be UTF-8" {
  codec = Codec.new(tree)
  expect codec.encode([0xff, '/', 0xc3]) == "%ff/%c3%"
  expect codec.decode("%ff/%c3%") == [0xff, '/', 0xc3]
  expect codec.decode_text("%ff/%c3%") is none
  expect codec.folder_of([0xff, '/']) == "%ff"
  expect codec.folder_kind("%ff") == :prefix([0xff, '/'])
  expect codec.folder_kind("%FF") == :foreign
}

test "a prefix that doesn't end with the separator has no folder" {
  expect Codec.new(tree).folder_of(each("photos", "", "photos/20")) is none
  expect Codec.new(Storage { separator: 'x' }).folder_of(each("a/", "aX")) is none
  expect Codec.new(portable).folder_of(each("a/", "")) is none
}

// Tries each prefix of each key against all the keys.
fn check_prefixes(storage: Storage, keys: [Text]) {
  codec = Codec.new(storage)
  files = keys.map(key => (key, compared(storage, codec.encode(key))))
  var prefixes = Set<List<u8>>()
  for key in keys {
    for end in 0..=key.size {
      (prefix, rest) = (key.bytes[..end], key.bytes[end..])
      folder = codec.folder_of(prefix)
      expect (folder is not none) == (end > 0 and storage.separator == Char(key[end - 1]))
      if folder is not some(path) { continue }
      expect codec.encode(key) == "{path}/{codec.encode(rest)}"
      if not prefixes.add(copy prefix) { continue }

      inside = "{compared(storage, path)}/"
      for (other, file) in files {
        expect file.starts_with(inside) == other.bytes.starts_with(prefix)
        expect "{file}/" != inside
      }
    }
  }
}

test "a prefix's folder holds just its keys, under their own paths" (sketch: Sketch, words: Words) {
  storage = sketch.separated()
  check_prefixes(storage, words.map(word => parted_text_of(storage, word)))
}

test "with an extension, a prefix's folder holds just its keys" (sketch: Sketch, words: Words) {
  storage = sketch.extended()
  check_prefixes(storage, words.map(word => parted_text_of(storage, word)))
}

type Words = List<Word> where it.size <= 20

test "each short prefix's folder holds just its keys, among keys that look alike" {
  storage = Storage { ..cramped, separator: '/', case: each(Case.all), max_name_bytes: each(3, 5) }
  check_prefixes(storage, all_texts(["e", "E", "é", "\u{301}", ".", "/"], 4))
}

test "a folder that no prefix has is foreign, and so is all that's inside it" {
  codec = Codec.new(tree)
  expect codec.folder_kind(each("Photos", "v1.2", ".git", ".git/a+", ".git/a", "a%")) == :foreign
  expect codec.folder_kind(each("", "/", "a/", "/a", "/a+", "a+/", "a+//b+", "a%2fb")) == :foreign
  expect codec.folder_kind([0xff]) == :foreign
}

test "a piece may be in the top, a prefix's folder or another piece" {
  codec = Codec.new(narrow_tree)
  expect codec.folder_kind(each("abcdefg+", "v1.2%/abcdefg+", "+/abcdefg+/abcdefg+")) == :piece
  expect codec.folder_kind("c++") == :piece
  expect codec.folder_kind(each("abcdefg+/h", "abcdefg+/h/abcdefg+")) == :foreign
}

test "what stands in for the joiner ends a piece" {
  codec = Codec.new(Storage { ..narrow_tree, forbidden: "+" })
  expect codec.folder_kind("abcdefg=") == :piece and codec.folder_kind("abcdefg+") == :foreign
}

test "without a separator, a folder is a piece or foreign" {
  codec = Codec.new(portable)
  piece = "a".repeat(254) + "+"
  expect codec.folder_kind(each(piece, "{piece}/{piece}")) == :piece
  expect codec.folder_kind(each("photos", "+", "photos/{piece}")) == :foreign
}

test "no folder in a key's path is foreign" (sketch: Sketch, words: Words) {
  storage = each(sketch.storage(), sketch.separated(), sketch.extended())
  codec = Codec.new(storage)
  for key in words.map(word => parted_text_of(storage, word)) {
    path = codec.encode(key)
    var prefixes = List<List<u8>>(), expected = List<List<u8>>()
    for at, byte in path.bytes {
      if byte != '/' { continue }
      kind = codec.folder_kind(path[..at])
      expect kind != :foreign
      if kind is :prefix(prefix) { prefixes.push(prefix) }
    }

    // A walk down to the file meets each of the key's prefixes once.
    for at, byte in key.bytes {
      if storage.separator == Char(byte) { expected.push(copy key.bytes[..at + 1]) }
    }

    expect prefixes == expected
  }
}

// A folder is a prefix's if `folder_of` gives that path. Otherwise it's a piece if its name has two
// bytes or more and ends with a joiner, and it's in the top or in a folder that isn't foreign. Any
// other is foreign. `prefixes` has each prefix under its folder's path.
fn plain_kind(prefixes: Map<Text, Text>, path: Str) -> FolderKind {
  if prefixes.get(path) is some(prefix) { return :prefix(copy prefix.bytes) }
  (parent, inner) = path.cut_last('/')
  name = inner else path
  if name.size < 2 or not name.ends_with("+") { return :foreign }
  if inner is none or plain_kind(prefixes, parent) is not :foreign { :piece } else { :foreign }
}

test "each short path is a prefix's folder, a piece or foreign, as the plain rule says" {
  codec = Codec.new(Storage { separator: each(some('/'), none), max_name_bytes: 3 })
  var prefixes = Map<Text, Text>()
  for prefix in all_texts(["x", ".", "/"], 7) {
    if codec.folder_of(prefix) is some(folder) { prefixes[folder] = prefix }
  }

  for path in all_texts(["x", ".", "%", "+", "/"], 6) {
    expect codec.folder_kind(path) == plain_kind(prefixes, path)
  }
}
