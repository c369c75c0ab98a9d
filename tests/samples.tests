// Keys and descriptions for the other tests to try.
import keynames { Case, NonAscii, Storage }

pub fn all_characters() -> List<Char> {
  var all = List<Char>()
  for code in 0..0x11_0000 {
    if Char.of(u32(code)) is some(c) { all.push(c) }
  }

  all
}

// Keys and descriptions are made of these few pieces, so that they often meet.
pub const pieces: List<Text> = [
  "a",
  "A",
  "z",
  "ZZ",
  "1",
  ".",
  " ",
  "/",
  "%",
  "+",
  "^",
  "=",
  ":",
  "-",
  "nul",
  "Nul",
  "\0",
  "é",
  "É",
  "ß",
  "ss",
  "ſ",
  "東",
  "🗼",
  "e",
  "\u{301}",
  "\u{305}",
  "\u{316}",
  "\u{338}",
  "\u{345}",
  "\u{1fb3}",
]

pub type Word = List<u8> where it.size <= 60

pub fn text_of(word: Word) -> Text { word.map(pick => pieces[Int(pick) % pieces.size]).join("") }

pub data Sketch {
  forbidden: Word,
  forbidden_first: Word,
  forbidden_last: Word,
  reserved_names: List<Word>,
  reserved_stems: List<Word>,
  case: Case,
  non_ascii: NonAscii,
  limit: u8,
}

// The hex digits are left allowed, since a storage without them is refused.
fn without_digits(text: Str) -> Text {
  Text.from_chars(text.chars.filter(c => c.to_digit(16) is none))
}

pub fn Sketch.storage(self) -> Storage {
  Storage {
    forbidden: without_digits(text_of(@forbidden)),
    forbidden_first: text_of(@forbidden_first),
    forbidden_last: without_digits(text_of(@forbidden_last)),
    reserved_names: @reserved_names.map(word => text_of(word.first_items(2))),
    reserved_stems: @reserved_stems.map(word => text_of(word.first_items(2))),
    case: @case,
    non_ascii: @non_ascii,
    max_name_bytes: 3 + Int(@limit) % 10,
  }
}

// Every text of up to `count` parts.
pub fn all_texts(parts: [Text], count: Int) -> List<Text> {
  var texts: List<Text> = [""]
  for _ in 0..count {
    texts = [""] + texts.flat_map(text => parts.map(part => text + part))
  }

  texts
}

pub const cramped = Storage {
  forbidden: ":",
  forbidden_first: "-",
  forbidden_last: ". ",
  reserved_names: ["a"],
  reserved_stems: ["nul"],
}
