// The format, written out a second time in the plainest way, for rule 6. It uses none of the
// package's code. Never change it to match the code: users have files that are named like this.
//
// It only has to know the characters in samples.tests, since format.tests pins all the others.
import keynames { Case, Codec, NonAscii, Storage }
import unicode
import ./samples {
  Sketch, Word, as_keys, cramped, cramped_db, neighborly_text_of, neighborly_texts, parted_text_of,
  fragments, separators, short_keys, text_of,
}

data Format { storage: Storage, escape: Char, joiner: Char, capital: Char? }

fn Format.new(storage: Storage) -> Format {
  escape = mark_for(storage, '%', [])
  joiner = mark_for(storage, '+', [escape])
  if storage.case is :sensitive { return Format { storage, escape, joiner, capital: none } }
  Format { storage, escape, joiner, capital: mark_for(storage, '^', [escape, joiner]) }
}

fn mark_for(storage: Storage, usual: Char, taken: [Char]) -> Char {
  forbidden = storage.forbidden + storage.forbidden_first + storage.forbidden_last
  reserved = as_written(storage, storage.reserved_names + storage.reserved_stems)
  for mark in in_case(storage, "{usual}=_-!@,#$&;zqjxkvwy").chars {
    starts_reserved = reserved.any(name => name.starts_with("{mark}"))
    if not (taken.has(mark) or forbidden.chars.has(mark) or starts_reserved) { return mark }
  }

  panic("the samples always leave enough marks")
}

fn in_case(storage: Storage, text: Str) -> Text {
  if storage.case is :uppercased { text.upper_ascii() } else { text }
}

fn as_written(storage: Storage, names: [Text]) -> List<Text> {
  usual = names.map(name => recased(storage, normal(storage, name)))
  if storage.non_ascii is not :normalization_ignored { return usual }
  usual + names.map(name => recased(storage, unicode.nfd(name)))
}

fn recased(storage: Storage, name: Str) -> Text {
  if storage.case is :sensitive { return normal(storage, name) }
  in_case(storage, normal(storage, unicode.fold_full(unicode.upper(name))))
}

fn normal(storage: Storage, name: Str) -> Text {
  match storage.non_ascii {
    :exact | :forbidden => name
    :normalization_ignored => unicode.nfc(name)
    :decomposed => unicode.nfd(name)
  }
}

fn Format.keeps(self, c: Char, is_last: Bool) -> Bool {
  if c == '/' or c == @escape or c == @joiner or c == @capital { return false }
  if not unicode.is_printable(c) or @storage.forbidden.chars.has(c) { return false }
  if is_last and @storage.forbidden_last.chars.has(c) { return false }
  if Int(c) < 128 { return true }
  if @storage.case is :uppercased or @storage.non_ascii is :forbidden { return false }
  if @storage.non_ascii is :normalization_ignored and is_joining_accent(c) { return false }
  recased(@storage, "{c}") == "{c}" and c.utf8_size() <= @storage.max_name_bytes - 2
}

fn is_joining_accent(c: Char) -> Bool {
  c is '\u{300}'..='\u{36f}' and "aα=".chars.any(base => unicode.compose_chars(base, c) is not none)
}

type Kind = small | capital | other

data Token { text: Text, kind: Kind }

fn Format.tokens_of(self, key: [u8]) -> List<Token> {
  var all = List<Token>(), at = 0, since_escape = ""
  while at < key.size {
    if key.decode_char(at) is some((c, size)) {
      (written, kind) = @written(c)
      together = "{since_escape}{written}"
      if @keeps(written, at + size == key.size) and normal(@storage, together) == together {
        all.push(Token { text: "{written}", kind })
        since_escape = together
        at += size
        continue
      }
    }

    all.push(Token { text: "{@escape}{in_case(@storage, Int(key[at]).hex(2))}", kind: :other })
    since_escape = ""
    at += 1
  }

  all
}

fn Format.written(self, c: Char) -> (Char, Kind) {
  small = unicode.lower_char(c)
  capital = unicode.upper_char(c)
  if @storage.case is :sensitive or small == capital { return (c, :other) }
  if unicode.lower_char(capital) != small { return (c, :other) }
  (
    if @storage.case is :ignored { small } else { capital },
    if c == small { :small } else { :capital },
  )
}

// Capitals are marked by the stretch, which runs from one small letter to the next.
fn Format.spelling(self, key: [u8]) -> Text {
  all = @tokens_of(key)
  mark = @capital else return all.map(token => token.text).join("")
  var spelling = ""
  for at, token in all {
    if token.kind is not :capital {
      spelling.add(token.text)
      continue
    }

    start = (all[..at].find_last_where(other => other.kind is :small) else -1) + 1
    end = at + (all[at..].find_where(other => other.kind is :small) else all.size - at)
    before = all[start..at].count(other => other.kind is :capital)
    after = all[at + 1..end].count(other => other.kind is :capital)
    is_locked = before + 1 + after >= 3
    if not is_locked { spelling.add("{mark}") }
    if is_locked and before == 0 { spelling.add("{mark}{mark}") }
    spelling.add(token.text)
    if is_locked and after == 0 and at < all.size - 1 { spelling.add("{mark}") }
  }

  spelling
}

fn Format.needs_joiner(self, name: Str) -> Bool {
  name == ""
    or name == "."
    or name == ".."
    or @storage.forbidden_first.chars.any(c => name.starts_with("{c}"))
    or as_written(@storage, @storage.reserved_names).any(reserved => reserved == name)
    or as_written(@storage, @storage.reserved_stems).any(stem => {
      name.strip_prefix(stem) is some(rest) and rest.cut('.').0.trim_chars(" ") == ""
    })
}

fn Format.last_name(self, rest: Str, is_file: Bool) -> Text {
  if @storage.separator is none or is_file and @storage.extension is not none { return rest }
  if is_file and not rest.contains(".") { return "{rest}{@escape}" }
  if not is_file and rest.contains(".") { return "{rest}{@escape}" }
  rest
}

// Returns the longest name that fits, and what's left for the names below it.
fn Format.longest_name(self, rest: Str, is_file: Bool, room: Int) -> (Text, Text) {
  whole = @last_name(rest, is_file)
  if whole.size <= room { (whole, "") } else { @longest_piece(rest, room) }
}

fn Format.longest_piece(self, rest: Str, room: Int) -> (Text, Text) {
  var held = ""
  for c in rest.chars {
    if held.size + c.utf8_size() + 1 > room { break }
    held.push_char(c)
  }

  ("{held}{@joiner}", rest[held.size..])
}

fn Format.path(self, key: [u8]) -> Text {
  var names = List<Text>(), part = List<u8>()
  for byte in key {
    if @storage.separator == Char(byte) {
      names.extend(@names(part, is_file: false))
      part.clear()
    } else {
      part.push(byte)
    }
  }

  names.extend(@names(part, is_file: true))
  if @storage.extension is some(extension) {
    last = names.pop() else panic("a part has at least one name")
    names.extend(@with_extension(last, in_case(@storage, extension)))
  }

  names.join("/")
}

// Returns the names that take the place of a path's last one.
fn Format.with_extension(self, last: Str, extension: Str) -> List<Text> {
  var file = "{last}{extension}"
  if @needs_joiner(file) { file = "{@joiner}{file}" }
  if file.size <= @storage.max_name_bytes { return [file] }

  held = last.trim_prefix("{@joiner}")
  var cut = @longest_piece(held, @storage.max_name_bytes)
  if @needs_joiner(cut.0) {
    cut = @longest_piece(held, @storage.max_name_bytes - 1)
    cut.0 = "{@joiner}{cut.0}"
  }

  left = if @needs_joiner(cut.1) { "{@joiner}{cut.1}" } else { cut.1 }
  [cut.0] + @with_extension(left, extension)
}

fn Format.names(self, part: [u8], is_file: Bool) -> List<Text> {
  var names = List<Text>(), rest = @spelling(part)
  loop {
    var cut = @longest_name(rest, is_file, @storage.max_name_bytes)
    if @needs_joiner(cut.0) {
      cut = @longest_name(rest, is_file, @storage.max_name_bytes - 1)
      cut.0 = "{@joiner}{cut.0}"
    }

    names.push(cut.0)
    rest = cut.1
    if rest == "" { return names }
  }
}

fn check_paths(storage: Storage, keys: [List<u8>]) {
  codec = Codec.new(storage)
  format = Format.new(storage)
  for key in keys {
    path = format.path(key)
    expect codec.encode(key) == path
    expect codec.decode(path) == key
  }
}

test "any key has the path that it always had" (sketch: Sketch, words: List<Word>) {
  check_paths(sketch.storage(), words.map(word => text_of(word).into_bytes()))
}

test "a key that's cut inside a character keeps its path" (sketch: Sketch, word: Word) {
  key = text_of(word).into_bytes()
  check_paths(sketch.storage(), List.filled_by(key.size + 1, size => copy key[..size]))
  check_paths(sketch.storage(), List.filled_by(key.size + 1, start => copy key[start..]))
}

test "each byte keeps its spelling, at the start, in the middle and at the end of a key" {
  storage = each(keynames.linux, keynames.macos, keynames.windows, keynames.portable)
  for code in 0..256 {
    byte = u8(code)
    check_paths(storage, [[byte], [byte, 'a'], ['a', byte, 'a'], ['a', byte]])
  }
}

test "all short keys keep their paths, on every kind of storage" {
  storage = Storage {
    ..cramped,
    case: each(Case.all),
    non_ascii: each(NonAscii.all),
    max_name_bytes: each(3, 4, 5, 6, 255),
  }

  check_paths(storage, short_keys(fragments, 2))
}

test "all short runs of capitals keep their paths" {
  storage = Storage { case: each(Case.all), forbidden: each("", "n", "N") }
  check_paths(storage, short_keys(["a", "A", "N", "1", "/"], 5))
}

test "all short names around a reserved one keep their paths" {
  storage = Storage { ..cramped, max_name_bytes: each(3..9) }
  check_paths(storage, short_keys(["nul", "a", " ", ".", "-", "é"], 4))
}

test "all short runs of characters that join or swap keep their paths" {
  storage = Storage { case: each(:sensitive, :ignored), non_ascii: each(NonAscii.all) }
  check_paths(storage, as_keys(neighborly_texts(4)))
}

test "long runs that join or swap keep their paths" (sketch: Sketch, words: List<Word>) {
  keys = words.map(word => neighborly_text_of(word).into_bytes())
  check_paths(sketch.storage(), keys)
  check_paths(Storage { non_ascii: sketch.non_ascii }, keys)
}

test "any key that's split at a separator keeps its path" (sketch: Sketch, words: List<Word>) {
  storage = sketch.separated()
  check_paths(storage, words.map(word => parted_text_of(storage, word).into_bytes()))
  check_paths(storage, words.map(word => text_of(word).into_bytes()))
}

test "all short keys keep their paths, with each kind of separator" {
  storage = Storage { ..cramped, separator: each(separators), max_name_bytes: each(3, 4, 255) }
  check_paths(storage, short_keys(fragments, 2))
}

test "all short parts around a dot or a reserved name keep their paths" {
  storage = Storage { ..cramped, separator: '/', max_name_bytes: each(3..9) }
  check_paths(storage, short_keys(["nul", "a", "AA", ".", "-", "é", "/"], 4))
}

test "any key that gets an extension keeps its path" (sketch: Sketch, words: List<Word>) {
  storage = sketch.extended()
  check_paths(storage, words.map(word => parted_text_of(storage, word).into_bytes()))
  check_paths(storage, words.map(word => text_of(word.first_items(2)).into_bytes()))
}

test "all short names that an extension makes reserved or too long keep their paths" {
  storage = Storage { ..cramped_db, separator: each(some('/'), none), max_name_bytes: each(4..10) }
  check_paths(storage, short_keys(["nul", "a", "AA", ".", "-", "é", "🗼", "/"], 4))
}
