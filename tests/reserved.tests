// Rule 2 for reserved names: no key gets a name that the storage takes to be a reserved one.
import keynames { Case, Codec, NonAscii, Storage }
import unicode
import ./judge { Folding }
import ./samples { all_characters, all_texts }

test "a reserved name gets a joiner in front, and stays readable" {
  codec = Codec.new(Storage { reserved_names: ["core"], reserved_stems: ["nul"] })
  for key in ["core", "nul", "nul.tar.gz", "nul  .txt"] { expect codec.encode(key) == "+{key}" }
  for key in ["core.txt", "null", "a.nul", "nul x"] { expect codec.encode(key) == key }
}

test "a folder's name can be reserved too, and the joiner in front counts toward the limit" {
  codec = Codec.new(Storage { reserved_stems: ["nul"], max_name_bytes: 6 })
  expect codec.encode("nul.ab") == "+nul.+/ab"
  expect codec.encode("12345nul.abc") == "12345+/+nul.+/abc"
}

test "the joiner is never a character that starts a reserved name" {
  expect Codec.new(Storage { reserved_names: ["x", "+x"] }).encode("x") == "=x"
}

test "reserved names are compared as the storage compares names" {
  storage = Storage { reserved_stems: ["Nul"] }
  expect Codec.new(Storage { ..storage, case: :ignored }).encode("nul.c") == "+nul.c"
  expect Codec.new(Storage { ..storage, case: :uppercased }).encode("nul.c") == "+NUL.C"
  expect Codec.new(Storage { ..storage, case: :sensitive }).encode("nul.c") == "nul.c"
}

test "a reserved name beyond ASCII is matched in any case" {
  expect Codec.new(Storage { reserved_names: ["ÉTÉ"] }).encode("été") == "+été"
}

test "a reserved name is matched in either normal form" {
  storage = Storage { reserved_names: ["E\u{301}"], non_ascii: :normalization_ignored }
  expect Codec.new(storage).encode("\u{e9}") == "+\u{e9}"
}

test "a reserved name is matched by its full case folding" {
  expect Codec.new(Storage { reserved_names: [each("ß", "ẞ", "ſS")] }).encode("ss") == "+ss"
  expect Codec.new(Storage { reserved_stems: ["ß"], case: :uppercased }).encode("ss.c") == "+SS.C"
  expect Codec.new(Storage { reserved_names: ["ß"], case: :sensitive }).encode("ss") == "ss"
}

test "a reserved name is matched by its capitals" {
  expect Codec.new(Storage { reserved_names: ["ı"] }).encode("i") == "+i"
}

test "a reserved name is matched by its small letters" {
  expect Codec.new(Storage { reserved_names: ["İNDEX"] }).encode("index") == "+index"
  expect Codec.new(Storage { reserved_stems: ["İZİN"] }).encode("izin.txt") == "+izin.txt"
}

test "a reserved name is matched in NFD, where names are decomposed" {
  storage = Storage { reserved_names: ["\u{e9}"], case: each(:sensitive, :ignored) }
  expect Codec.new(Storage { ..storage, non_ascii: :decomposed }).encode("e\u{301}") == "+e\u{301}"
  expect Codec.new(Storage { ..storage, non_ascii: :exact }).encode("e\u{301}") == "e\u{301}"
}

test "an iota subscript is folded both before and after the accents are put in order" {
  codec = Codec.new(Storage { reserved_names: ["ᾳ\u{316}"], non_ascii: :normalization_ignored })
  for key in ["αι\u{316}", "α\u{316}ι"] { expect codec.encode(key) == "+{key}" }
}

test "where names are decomposed, the accents are always put in order first" {
  codec = Codec.new(Storage { reserved_names: ["ᾳ\u{316}"], non_ascii: :decomposed })
  expect codec.encode("α\u{316}ι") == "+α\u{316}ι"
  expect codec.encode("αι\u{316}") == "αι\u{316}"
}

// The texts that some storage takes to be the same as this one.
fn lookalikes(text: Str) -> Set<Text> {
  var all = Set<Text>()
  for form in [Text(text), unicode.nfc(text), unicode.nfd(text)] {
    plain: List<Text> = [form, unicode.upper(form), unicode.lower(form)]
    for cased in plain + Folding.all.map(folding => folding.apply(form)) {
      all.extend([cased, unicode.nfc(cased), unicode.nfd(cased)])
    }
  }

  all
}

fn illegal_paths(storage: Storage, keys: [Text]) -> List<Text> {
  codec = Codec.new(storage)
  keys.map(key => codec.encode(key)).filter(path => not judge.is_legal(storage, path))
}

fn check_reserved(reserved: Str) {
  keys = lookalikes(reserved).keys()
  for case in Case.all {
    for non_ascii in NonAscii.all {
      by_name = Storage { case, non_ascii, reserved_names: [reserved] }
      by_stem = Storage { case, non_ascii, reserved_stems: [reserved] }
      expect illegal_paths(by_name, keys) == []
      expect illegal_paths(by_stem, keys.map(key => "{key} .c")) == []
    }
  }
}

// A joiner that isn't needed would be legal, but the files that were named without it would be
// lost.
fn check_nothing_else_changes(reserved: Str) {
  for case in Case.all {
    for non_ascii in NonAscii.all {
      storage = Storage { case, non_ascii, reserved_names: [reserved] }
      (codec, unreserved) = (Codec.new(storage), Codec.new(Storage { case, non_ascii }))
      for key in lookalikes(reserved) {
        usual = unreserved.encode(key)
        if judge.is_legal(storage, usual) { expect codec.encode(key) == usual }
      }
    }
  }
}

// Hangul syllables all decompose by one formula, so one in a hundred is enough.
test "any character can be reserved" {
  set_time_limit(120s)
  for c in all_characters() {
    if c is '가'..='힣' and Int(c) % 100 != 0 { continue }
    text = "{c}"
    if unicode.upper(text) != text or unicode.fold_full(text) != text or unicode.nfd(text) != text {
      check_reserved(text)
      check_nothing_else_changes(text)
    }
  }
}

test "any short run of letters and accents can be reserved" {
  set_time_limit(120s)
  choices = "EéßİıǰαᾳI=\u{301}\u{316}\u{338}\u{345}".chars.map(c => "{c}")
  for reserved in all_texts(choices, 3) { check_reserved(reserved) }
}
