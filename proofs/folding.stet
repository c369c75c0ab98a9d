// Why ignoring case loses nothing: a path has its letters in one case, and putting the folded
// letters back in that case gives the path again.
part of proved

fn restored(case: Case, c: Char) -> Char {
  match case {
    :sensitive => c
    :ignored => unicode.lower_char(c)
    :uppercased => unicode.upper_char(c)
  }
}

// Whether a character can be in a path, on some storage that has this way of ignoring case.
fn can_be_written(case: Case, c: Char) -> Bool {
  if not characters.is_visible(c) { return false }
  letter = characters.letter_of(c) else characters.Letter { small: c, capital: c }
  match case {
    :sensitive => false
    :ignored => c == letter.small and not characters.has_irregular_case(c)
    :uppercased => c == letter.capital and characters.is_ascii(c)
  }
}

fn is_restored(case: Case, c: Char) -> Bool {
  restored(case, c.lower_ascii()) == c
    and restored(case, unicode.lower_char(c)) == c
    and restored(case, unicode.upper_char(c)) == c
    and restored(case, unicode.fold_char(c)) == c
}

spec fn folds_to_one_character(c: Char) -> Bool {
  unicode.fold_full_spec([Int(c)]) == utf8_of(Int(unicode.fold_char(c)))
}

spec fn folds_safely(case: Case, c: Char) -> Bool {
  not can_be_written(case, c) or is_restored(case, c) and folds_to_one_character(c)
}

spec fn all_fold_safely(case: Case) -> Bool {
  every code in 0..0x11_0000 { folds_safely(case, char_of(code)) }
}

// Compares the package's tables with the unicode library's, for every character. The prover can't
// run a loop this long, so proved.tests does.
fn tables_agree(case: Case) -> Bool {
  claim if result { all_fold_safely(case) }

  for code in 0..0x11_0000 {
    invariant every done in 0..code { folds_safely(case, char_of(done)) }

    c = Char.of(u32(code)) else continue
    if not can_be_written(case, c) { continue }
    if not is_restored(case, c) or unicode.fold_full("{c}") != "{unicode.fold_char(c)}" {
      return false
    }
  }

  true
}

proof fn character_is_restored(case: Case, folding: Folding, c: Char) {
  require all_fold_safely(case)

  claim if can_be_written(case, c) {
    restored(case, folded_char(folding, c)) == c and folds_to_one_character(c)
  }

  prove char_of(Int(c)) == c
}

spec fn can_all_be_written(case: Case, codes: [Int]) -> Bool {
  every code in codes { can_be_written(case, char_of(code)) }
}

proof fn path_can_be_written(alphabet: Alphabet, path: [u8]) {
  require alphabet.storage.case is not :sensitive
  require has_legal_names(alphabet, path)

  claim can_all_be_written(alphabet.storage.case, utf8_chars(path))

  decreases path.size

  end = path.find_or_end('/')
  if end < path.size {
    name = path[..end]
    below = path[end + 1..]
    prove path == name + ['/'] + below
    name_can_be_written(alphabet, name)
    path_can_be_written(alphabet, below)
  }
}

proof fn name_can_be_written(alphabet: Alphabet, name: [u8]) {
  require alphabet.storage.case is not :sensitive, layout.has_legal_characters(alphabet, name)

  claim can_all_be_written(alphabet.storage.case, utf8_chars(name))
}

proof fn full_folding_is_simple(case: Case, codes: [Int]) {
  require all_fold_safely(case), can_all_be_written(case, codes)

  claim utf8_chars(unicode.fold_full_spec(codes))
    == codes.map(code => Int(folded_char(:full, char_of(code))))

  decreases codes.size

  if codes.size > 0 {
    c = char_of(codes[0])
    character_is_restored(case, :full, c)
    full_folding_is_simple(case, codes[1..])
    utf8_one(Int(unicode.fold_char(c)))
  }
}

spec fn restored_code(case: Case, code: Int) -> Int {
  if case is :sensitive { code } else { Int(restored(case, char_of(code))) }
}

proof fn folding_is_undone(alphabet: Alphabet, folding: Folding, path: [u8]) {
  require all_fold_safely(alphabet.storage.case), has_legal_names(alphabet, path)

  spec case = alphabet.storage.case
  spec codes = utf8_chars(path)
  spec seen = folded(case, folding, path)
  claim seen.size == codes.size
  claim every i in 0..codes.size { restored_code(case, seen[i]) == codes[i] }
  claim if case is not :sensitive {
    every i in 0..codes.size { seen[i] == Int(folded_char(folding, char_of(codes[i]))) }
  }

  if case is not :sensitive {
    path_can_be_written(alphabet, path)
    full_folding_is_simple(case, codes)
  }
}
