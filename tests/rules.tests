// Tries the rules in NOTES.md on many storages and keys, as a user of the package would see them.
import keynames { Case, Codec, Entry, NonAscii, Storage }
import ./judge { Drive }
import ./samples {
  Sketch, Word, all_texts, as_keys, cramped, cramped_db, joining_characters, neighborly_text_of,
  neighborly_texts, parted_text_of, fragments, short_keys, text_of,
}

// Stores all the keys side by side, and reads each one back.
fn check_keys(storage: Storage, keys: [List<u8>]) {
  codec = Codec.new(storage)
  var drive = Drive { storage }
  for key in Set.of(keys) {
    path = codec.encode(key)
    expect drive.create(path)
    expect codec.decode(path) == key
  }
}

test "any keys can be stored together and read back" (sketch: Sketch, words: List<Word>) {
  check_keys(sketch.storage(), words.map(word => text_of(word).into_bytes()))
}

test "keys of any bytes can be stored together" (sketch: Sketch, keys: List<List<u8>>) {
  check_keys(sketch.storage(), keys)
}

test "all the prefixes of a key can be stored together" (sketch: Sketch, word: Word) {
  key = text_of(word).into_bytes()
  check_keys(sketch.storage(), List.filled_by(key.size + 1, size => copy key[..size]))
}

test "all short keys can be stored together" {
  storage = Storage { ..cramped, case: each(Case.all), max_name_bytes: each(3, 4, 6) }
  check_keys(storage, short_keys(fragments, 3))
}

test "all short runs of letters and accents can be stored together" {
  storage = Storage { case: each(Case.all), non_ascii: each(NonAscii.all) }
  choices: List<Text> = ["e", "E", "é", "É", "=", "\u{301}", "\u{305}", "\u{316}", "\u{338}"]
  check_keys(storage, short_keys(choices, 4))
}

test "all short runs of characters that join or swap can be stored together, wherever they're cut" {
  non_ascii: NonAscii = each(:normalization_ignored, :decomposed)
  storage = Storage { non_ascii, max_name_bytes: each(5, 8, 255) }
  check_keys(storage, as_keys(neighborly_texts(4)))
}

test "long runs that join or swap can be stored together" (sketch: Sketch, words: List<Word>) {
  keys = words.map(word => neighborly_text_of(word).into_bytes())
  check_keys(sketch.storage(), keys)
  check_keys(Storage { non_ascii: sketch.non_ascii }, keys)
}

// Each one is put after a joiner, a capital mark and each hex digit.
test "any character that joins can be stored, whichever marks a storage ends up with" {
  joining = joining_characters()
  var keys = List<List<u8>>()
  for c in joining {
    keys.extend([concat(["{c}"]), concat(["ABC{c}"])])
    for digit in 0..16 { keys.push(concat([[u8(digit)], "{c}"])) }
  }

  spares = "=_-!@,#$&;zqjxkvwy"
  forbidden_first = Text.from_chars(joining.keys())
  for usual in "%+^".chars {
    for used in 0..spares.size {
      check_keys(Storage { forbidden: "{usual}{spares[..used]}", forbidden_first }, keys)
    }
  }
}

test "keys split at a separator can be stored together" (sketch: Sketch, words: List<Word>) {
  storage = sketch.separated()
  check_keys(storage, words.map(word => parted_text_of(storage, word).into_bytes()))
  check_keys(storage, words.map(word => neighborly_text_of(word).into_bytes()))
}

test "all the prefixes of a split key can be stored together" (sketch: Sketch, word: Word) {
  storage = sketch.separated()
  key = parted_text_of(storage, word).into_bytes()
  check_keys(storage, List.filled_by(key.size + 1, size => copy key[..size]))
}

// The drive keeps the whole path of each folder, so these keys are short.
test "any separator can split any bytes" (sketch: Sketch, separator: Ascii, parts: List<Word>) {
  storage = Storage { ..sketch.storage(), separator: Char(separator) }
  var keys = List<List<u8>>()
  for at, part in parts {
    keys.push(copy part)
    if at > 0 { keys.push(concat([parts[at - 1], [separator], part])) }
  }

  check_keys(storage, keys)
}

test "all short trees can be stored together, whichever marks a storage ends up with" {
  forbidden = each("", "%", "%=_-!@,#$&;")
  storage = Storage { ..cramped, forbidden, separator: '/', max_name_bytes: each(3, 4, 6) }
  choices: List<Text> = ["a", "Z", ".", "%", "+", "nul", "\u{305}", "/"]
  check_keys(storage, short_keys(choices, 4))
}

test "keys that get an extension can be stored together" (sketch: Sketch, words: List<Word>) {
  storage = sketch.extended()
  check_keys(storage, words.map(word => parted_text_of(storage, word).into_bytes()))
  check_keys(storage, words.map(word => text_of(word.first_items(2)).into_bytes()))
}

test "all short trees can be stored together, whichever marks are in their extension" {
  // The marks are the usual ones, or z stands in for one of them.
  (forbidden, extension) =
    each(("", ".z"), ("%=_-!@,#$&;", ".za"), ("+=_-!@,#$&;", ".za"), ("^=_-!@,#$&;", ".z"))

  storage = Storage { ..cramped, forbidden, extension, separator: '/', max_name_bytes: each(4, 6) }
  choices: List<Text> = ["a", "Z", ".", extension, "+", "nul", "\u{305}", "/"]
  check_keys(storage, short_keys(choices, 4))
}

// A key's path is its prefix's folder, its last part's own path and the extension, unless that
// would break rule 2. The folders get the same answers as they do without an extension.
fn check_extension_is_added(storage: Storage, keys: [Text]) {
  codec = Codec.new(storage)
  bare = Codec.new(Storage { ..storage, extension: none })
  unsplit = Codec.new(Storage { ..storage, extension: none, separator: none })
  extension = storage.extension else panic("the storage needs an extension")
  ending = if storage.case is :uppercased { extension.upper_ascii() } else { extension }
  for key in keys {
    start = (key.bytes.find_last_where(byte => storage.separator == Char(byte)) else -1) + 1
    folder = bare.folder_of(key[..start])
    expect codec.folder_of(key[..start]) == folder

    usual = (folder.map(path => path + "/") else "") + unsplit.encode(key[start..]) + ending
    path = codec.encode(key)
    expect path.ends_with(ending)
    expect (path == usual) == judge.is_legal(storage, usual)
    for at, byte in path.bytes {
      if byte != '/' { continue }
      kind = codec.folder_kind(path[..at])
      expect kind != :foreign and kind == bare.folder_kind(path[..at])
    }
  }
}

test "an extension changes nothing else in a path, unless that would be illegal" {
  storage = Storage {
    ..cramped_db,
    case: each(Case.all),
    separator: each(some('/'), none),
    max_name_bytes: each(4..10),
  }

  check_extension_is_added(storage, all_texts(["nul", "a", "AA", ".", "-", "é", "/"], 3))
}

test "on any storage, an extension changes a path only as it must" (sketch: Sketch, word: Word) {
  storage = sketch.extended()
  keys = List.filled_by(6, size => parted_text_of(storage, word.first_items(size)))
  check_extension_is_added(storage, keys)
}

// What a listing holds: a key's file, or something that no key could be stored in.
type File = text(Word) | bytes(List<u8>) | stray(Word)

test "a listing gives back each key and each stray, in order" (sketch: Sketch, files: List<File>) {
  codec = Codec.new(sketch.storage())
  var paths = List<Text>(), entries = List<Entry>(), strays = List<Text>()
  for file in files {
    key = match file {
      :text(word) | :stray(word) => text_of(word).into_bytes()
      :bytes(bytes) => copy bytes
    }

    path = codec.encode(key)
    if file is :stray(_) {
      // These would all read as the key, if other spellings were accepted.
      others = ["/{path}", "{path}/", "{codec.encode("")}{path}/"]
      expect others.all(other => codec.decode_text(other) is none)
      paths.extend(others)
      strays.extend(others)
    } else {
      expect codec.decode_text(path) == key.into_text()
      paths.push(path)
      entries.push(Entry { path, key })
    }
  }

  listing = codec.decode_listing(paths)
  expect listing.entries == entries and listing.strays == strays
}

test "a stretch of capitals never takes more than three marks, or more than one for each" {
  codec = Codec.new(Storage { case: :ignored })
  for key in all_texts(["a", "A", "1"], 7) {
    allowed = key.split('a').list().sum(stretch => min(stretch.count("A"), 3))
    expect codec.encode(key).count("^") <= allowed
  }
}
