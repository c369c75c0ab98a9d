// Rules 8 and 9: the folders of prefixes, and what a walk is told about each folder.
import keynames { Case, Codec, Storage, portable }
import ./judge { compared }
import ./samples { Sketch, Word, all_texts, cramped, parted_text_of }

const tree = Storage { ..portable, separator: '/' }
const narrow = Storage { separator: '/', max_name_bytes: 8 }

fn expect_folder(storage: Storage, prefix: Str, folder: Str) {
  codec = Codec.new(storage)
  expect codec.folder_of(prefix) == folder
}

test "a prefix that ends with the separator has a folder" {
  expect_folder(tree, "Photos/2026/", "^photos/2026")
  expect_folder(tree, "v1.2/", "v1.2%")
  expect_folder(tree, "/", "+")
  expect_folder(narrow, "abcdefghi/", "abcdefg+/hi")
  expect_folder(Storage { ..portable, separator: ':' }, "user:a/b:", "user/a%2fb")
}

test "no other prefix has one" {
  expect Codec.new(tree).folder_of(each("photos", "", "photos/20")) is none
  expect Codec.new(Storage { separator: 'x' }).folder_of(each("a/", "aX")) is none
  expect Codec.new(portable).folder_of(each("a/", "")) is none
}

// Tries each prefix of each key against all the keys.
fn check_prefixes(storage: Storage, keys: [Text]) {
  codec = Codec.new(storage)
  files = keys.map(key => (key, compared(storage, codec.encode(key))))
  var prefixes = Set<List<u8>>()
  for key in keys {
    for end in 0..=key.size {
      (prefix, rest) = (key.bytes[..end], key.bytes[end..])
      folder = codec.folder_of(prefix)
      expect (folder is not none) == (end > 0 and storage.separator == Char(key[end - 1]))
      if folder is not some(path) { continue }
      expect codec.encode(key) == "{path}/{codec.encode(rest)}"
      if not prefixes.add(copy prefix) { continue }

      inside = "{compared(storage, path)}/"
      for (other, file) in files {
        expect file.starts_with(inside) == other.bytes.starts_with(prefix)
        expect "{file}/" != inside
      }
    }
  }
}

test "a prefix's folder holds just its keys, under their own paths" (sketch: Sketch, words: Words) {
  storage = sketch.separated()
  check_prefixes(storage, words.map(word => parted_text_of(storage, word)))
}

type Words = List<Word> where it.size <= 20

test "so does that of each short prefix, among keys that look alike" {
  storage = Storage { ..cramped, separator: '/', case: each(Case.all), max_name_bytes: each(3, 5) }
  check_prefixes(storage, all_texts(["e", "E", "é", "\u{301}", ".", "/"], 4))
}
