// The facts about characters that decide how a key is spelled.
import ./character_tables as tables

// Whether a character shows as itself in a listing. Of the spaces, only U+0020 counts.
pub fn is_visible(c: Char) -> Bool {
  if is_ascii(c) { c is ' '..='~' } else { is_in(tables.visible, c) }
}

// Whether storages disagree about a character's case, or fold it together with more than one other.
pub fn has_irregular_case(c: Char) -> Bool { not is_ascii(c) and is_in(tables.irregular_case, c) }

// Whether NFC replaces a character, or may join it to the one before.
pub fn is_changed_by_nfc(c: Char) -> Bool { not is_ascii(c) and is_in(tables.changed_by_nfc, c) }

pub fn is_changed_by_nfd(c: Char) -> Bool { not is_ascii(c) and is_in(tables.changed_by_nfd, c) }

// Whether normalization may swap a character with a neighbor that's reorderable too.
pub fn is_reorderable(c: Char) -> Bool { not is_ascii(c) and is_in(tables.reorderable, c) }

pub fn is_ascii(c: Char) -> Bool { Int(c) < 128 }

fn is_in(set: [u32], c: Char) -> Bool { set.partition_point(edge => edge <= u32(c)) % 2 == 1 }

// A letter in both of its cases.
pub data Letter { small: Char, capital: Char }

// Returns the letter that `c` is one case of.
pub fn letter_of(c: Char) -> Letter? {
  if not is_ascii(c) { return try letters.get(c) }
  if c is not 'a'..='z' | 'A'..='Z' { return none }
  Letter { small: c.lower_ascii(), capital: c.upper_ascii() }
}

// Either case of a letter leads back to the same letter.
pub proof fn cases_agree(c: Char) {
  claim if letter_of(c) is some(letter) {
    (c == letter.small or c == letter.capital)
      and letter_of(letter.small) == letter
      and letter_of(letter.capital) == letter
  }
}

// Letters beyond ASCII, each under both of its cases.
type Letters = Map<Char, Letter> where is_paired(it)

fn is_paired(by_case: Map<Char, Letter>) -> Bool {
  by_case.all((c, letter) => {
    (c == letter.small or c == letter.capital)
      and not is_ascii(c)
      and by_case.get(letter.small) == letter
      and by_case.get(letter.capital) == letter
  })
}

const letters: Letters = read_letters() else panic("capital_runs has to pair characters one to one")

fn read_letters() -> Letters? {
  var by_case = Map<Char, Letter>()
  for (first, last, step, to_small) in tables.capital_runs {
    for code in first..=last by step {
      letter = Letter { small: try char_at(code + to_small), capital: try char_at(code) }
      by_case[letter.small] = letter
      by_case[letter.capital] = letter
    }
  }

  Letters.of(by_case)
}

fn char_at(code: Int) -> Char? { Char.of(try u32.of(code)) }
