// The facts about characters that decide how a key is spelled.
import ./character_tables as tables

// Whether a character shows as itself in a listing. Of the spaces, only U+0020 counts.
pub fn is_visible(c: Char) -> Bool {
  if is_ascii(c) { c is ' '..='~' } else { is_in(tables.visible, c) }
}

// Whether storages disagree about a character's case, or fold it together with more than one other.
pub fn has_irregular_case(c: Char) -> Bool { not is_ascii(c) and is_in(tables.irregular_case, c) }

// Whether NFC replaces a character, or it's an accent that can join some character. Those are the
// only ones that could join ASCII, such as a hex digit or a mark.
pub fn is_unsafe_under_nfc(c: Char) -> Bool {
  not is_ascii(c) and is_in(tables.unsafe_under_nfc, c)
}

pub fn is_changed_by_nfd(c: Char) -> Bool { not is_ascii(c) and is_in(tables.changed_by_nfd, c) }

// Normalization sorts each run of combining characters by this. It's 0 for whatever never moves.
pub fn combining_class(c: Char) -> u8 {
  if is_ascii(c) { 0 } else { tables.classes[edges_up_to(tables.class_edges, c)] }
}

// Whether NFC changes two characters that are side by side, if neither is unsafe under it and
// `base` has the class 0.
pub fn joins(base: Char, next: Char) -> Bool {
  match next {
    // A Hangul vowel joins a leading consonant, and a final consonant a syllable that has none.
    '\u{1161}'..='\u{1175}' => base is '\u{1100}'..='\u{1112}'
    '\u{11a8}'..='\u{11c2}' => base is '\u{ac00}'..='\u{d7a3}' and (Int(base) - 0xac00) % 28 == 0
    else => not is_ascii(next) and is_joining_pair((u32(base), u32(next)))
  }
}

fn is_joining_pair(pair: (u32, u32)) -> Bool {
  tables.joining_pairs.get(tables.joining_pairs.partition_point(other => other < pair)) == pair
}

pub fn is_ascii(c: Char) -> Bool { Int(c) < 128 }

fn is_in(set: [u32], c: Char) -> Bool { edges_up_to(set, c) % 2 == 1 }

fn edges_up_to(edges: [u32], c: Char) -> Size { edges.partition_point(edge => edge <= u32(c)) }

// A letter in both of its cases.
pub data Letter { small: Char, capital: Char }

// Returns the letter that `c` is one case of.
pub fn letter_of(c: Char) -> Letter? {
  if not is_ascii(c) { return try letters.get(c) }
  if c is not 'a'..='z' | 'A'..='Z' { return none }
  Letter { small: c.lower_ascii(), capital: c.upper_ascii() }
}

// Either case of a letter leads back to the same letter.
pub proof fn cases_agree(c: Char) {
  claim if letter_of(c) is some(letter) {
    (c == letter.small or c == letter.capital)
      and letter_of(letter.small) == letter
      and letter_of(letter.capital) == letter
  }
}

// Letters beyond ASCII, each under both of its cases.
type Letters = Map<Char, Letter> where is_paired(it)

fn is_paired(by_case: Map<Char, Letter>) -> Bool {
  by_case.all((c, letter) => {
    (c == letter.small or c == letter.capital)
      and not is_ascii(c)
      and by_case.get(letter.small) == letter
      and by_case.get(letter.capital) == letter
  })
}

const letters: Letters = read_letters() else panic("capital_runs has to pair characters one to one")

fn read_letters() -> Letters? {
  var by_case = Map<Char, Letter>()
  for (first, last, step, to_small) in tables.capital_runs {
    for code in first..=last by step {
      letter = Letter { small: try char_at(code + to_small), capital: try char_at(code) }
      by_case[letter.small] = letter
      by_case[letter.capital] = letter
    }
  }

  Letters.of(by_case)
}

fn char_at(code: Int) -> Char? { Char.of(try u32.of(code)) }
