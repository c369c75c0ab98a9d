// Keys and descriptions for the other tests to try.
import keynames { Case, NonAscii, Storage, portable }
import unicode

pub fn all_characters() -> List<Char> {
  var all = List<Char>()
  for code in 0..0x11_0000 {
    if Char.of(u32(code)) is some(c) { all.push(c) }
  }

  all
}

// The characters that NFC may join to one before are those that some decomposition ends with.
pub fn joining_characters() -> Set<Char> {
  var joining = Set<Char>()
  for c in all_characters() {
    parts = unicode.nfd("{c}").char_list()
    if parts.size > 1 and unicode.nfc("{c}") == "{c}" { joining.add(parts[parts.size - 1]) }
  }

  joining
}

// Keys and descriptions are made of these few fragments, so that they often meet.
pub const fragments: List<Text> = [
  "a",
  "A",
  "z",
  "ZZ",
  "1",
  ".",
  " ",
  "/",
  "%",
  "+",
  "^",
  "=",
  ":",
  "-",
  "nul",
  "Nul",
  "\0",
  "é",
  "É",
  "ß",
  "ss",
  "ſ",
  "東",
  "🗼",
  "e",
  "\u{301}",
  "\u{305}",
  "\u{316}",
  "\u{338}",
  "\u{345}",
  "\u{1fb3}",
]

// Each of these holds characters that join, swap or keep each other apart.
pub const neighborhoods: List<Text> = [
  // Alef with and without a madda, and signs of the classes 30, 220 and 230 that join it or don't.
  "\u{627}\u{622}\u{64e}\u{655}\u{656}\u{653}\u{610}/",
  // Sinhala vowel signs that join in two steps, and signs of the classes 1 and 9.
  "\u{dd9}\u{dcf}\u{dca}\u{ddc}\u{dda}\u{334}\u{94d}",
  // Hangul syllables and their parts.
  "\u{1100}\u{1161}\u{11a8}\u{ac00}\u{ac01}\u{302e}",
  // Accents, among capitals and characters that may serve as marks.
  "AÉz=\u{301}\u{305}\u{316}\u{338}",
]

// Every text of up to `count` characters from one neighborhood.
pub fn neighborly_texts(count: Int) -> List<Text> {
  neighborhoods.flat_map(chars => all_texts(chars.chars.map(c => "{c}"), count))
}

pub type Word = List<u8> where it.size <= 60

pub fn text_of(word: Word) -> Text {
  word.map(pick => fragments[Int(pick) % fragments.size]).join("")
}

// Its first pick chooses a neighborhood, and the others choose from that.
pub fn neighborly_text_of(word: Word) -> Text {
  first = word.first() else return ""
  chars = neighborhoods[Int(first) % neighborhoods.size].char_list()
  Text.from_chars(word[1..].map(pick => chars[Int(pick) % chars.size]))
}

pub data Sketch {
  forbidden: Word,
  forbidden_first: Word,
  forbidden_last: Word,
  reserved_names: List<Word>,
  reserved_stems: List<Word>,
  case: Case,
  non_ascii: NonAscii,
  limit: u8,
  separator: u8,
  extension: u8,
}

// The hex digits are left allowed, since a storage without them is refused.
fn without_digits(text: Str) -> Text {
  Text.from_chars(text.chars.filter(c => c.to_digit(16) is none))
}

pub fn Sketch.storage(self) -> Storage {
  Storage {
    forbidden: without_digits(text_of(@forbidden)),
    forbidden_first: text_of(@forbidden_first),
    forbidden_last: without_digits(text_of(@forbidden_last)),
    reserved_names: @reserved_names.map(word => text_of(word.first_items(2))),
    reserved_stems: @reserved_stems.map(word => text_of(word.first_items(2))),
    case: @case,
    non_ascii: @non_ascii,
    max_name_bytes: 3 + Int(@limit) % 10,
  }
}

// These are all among the fragments. Most have another job too, as a mark, a letter or a digit.
pub const separators: List<Char> = ['/', ':', '.', ' ', '%', '+', '^', '=', 'a', 'A', '1', '\0']

pub fn Sketch.separated(self) -> Storage {
  Storage { ..@storage(), separator: separators[Int(@separator) % separators.size] }
}

const extensions: List<Text> = [".a", ".1", ".z", ".nul", ".markdown"]

// A storage with an extension, which it allows and has room for, and a separator half of the time.
// Each reserved name is reserved with the extension too.
pub fn Sketch.extended(self) -> Storage {
  storage = if @extension % 2 == 0 { @storage() } else { @separated() }
  extension = extensions[Int(@extension) % extensions.size]
  needed = extension + extension.upper_ascii()
  Storage {
    ..storage,
    forbidden: Text.from_chars(storage.forbidden.chars.filter(c => not needed.chars.has(c))),
    forbidden_last: Text.from_chars(
      storage.forbidden_last.chars.filter(c => c == '.' or not needed.chars.has(c))
    ),
    reserved_names: storage.reserved_names + storage.reserved_names.map(name => name + extension),
    max_name_bytes: storage.max_name_bytes + extension.size - 2,
    extension,
  }
}

// Like `text_of`, with the storage's separator in place of about one fragment in four.
pub fn parted_text_of(storage: Storage, word: Word) -> Text {
  separator = storage.separator else return text_of(word)
  word.map(pick => if pick % 4 == 0 { "{separator}" } else { text_of([pick]) }).join("")
}

// Every text of up to `count` items, each of which is one of the choices.
pub fn all_texts(choices: [Text], count: Int) -> List<Text> {
  var texts: List<Text> = [""]
  for _ in 0..count {
    texts = [""] + texts.flat_map(text => choices.map(choice => text + choice))
  }

  texts
}

pub fn as_keys(texts: [Text]) -> List<List<u8>> { texts.map(text => copy text.bytes) }

pub fn short_keys(choices: [Text], count: Int) -> List<List<u8>> {
  as_keys(all_texts(choices, count))
}

// With these forbidden, z is the next spare mark.
pub const punctuation = "=_-!@,#$&;"

pub const tree = Storage { ..portable, separator: '/' }
pub const narrow_tree = Storage { separator: '/', max_name_bytes: 8 }
pub const json = Storage { ..portable, extension: ".json" }
pub const json_tree = Storage { ..json, separator: '/' }

pub const cramped = Storage {
  forbidden: ":",
  forbidden_first: "-",
  forbidden_last: ". ",
  reserved_names: ["a"],
  reserved_stems: ["nul"],
}

// Some names are only reserved with its extension, and some only without.
pub const cramped_db = Storage {
  ..cramped,
  reserved_names: ["a", "aa.db", "-a.db", "é.db", "aaa+"],
  extension: ".db",
}
