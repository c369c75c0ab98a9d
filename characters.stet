// The facts about characters that decide how a key is spelled.

// A letter in both of its cases.
pub data Letter { small: Char, capital: Char }

// Returns the letter that `c` is one case of.
pub fn letter_of(c: Char) -> Letter? {
  if c is not 'a'..='z' | 'A'..='Z' { return none }
  Letter { small: c.lower_ascii(), capital: c.upper_ascii() }
}
