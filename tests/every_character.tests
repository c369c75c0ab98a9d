// Tries every character against the unicode library, which shares no data with the package.
import keynames { Codec, NonAscii, Storage }
import unicode
import ./samples { all_characters, joining_characters }

// Every character that can appear in a path. The spaces keep each from being escaped for the last.
fn written_characters(storage: Storage) -> Set<Char> {
  key = Text.from_chars(all_characters().flat_map(c => [c, ' ']))
  Set.of(Codec.new(storage).encode(key).char_list())
}

test "every character comes back from its path" {
  codec = Codec.new(Storage { case: each(:sensitive, :ignored, :uppercased), non_ascii: :exact })
  key = Text.from_chars(all_characters())
  expect codec.decode(codec.encode(key))?.utf8() == key
}

test "only visible characters are written" {
  for c in written_characters(Storage { case: :sensitive, non_ascii: :exact }) {
    expect unicode.is_printable(c) and not unicode.is_default_ignorable(c)
  }
}

// So two paths that are the same apart from case are the same path.
test "where case is ignored, no way of folding it changes or joins the characters that are written" {
  for c in written_characters(Storage { case: :ignored, non_ascii: :exact }) {
    text = "{c}"
    expect unicode.fold_char(c) == c and unicode.fold_full(text) == text
    expect unicode.lower(text) == text
    expect unicode.upper(text) == "{unicode.upper_char(c)}"
    expect unicode.lower_char(unicode.upper_char(c)) == c
  }
}

fn is_accent(c: Char) -> Bool { c is '\u{300}'..='\u{36f}' }

test "where normalization is ignored, only what NFC replaces and joining accents are never written" {
  written = written_characters(Storage { case: :sensitive, non_ascii: :normalization_ignored })
  joining = joining_characters()
  for c in written { expect unicode.nfc("{c}") == "{c}" }
  for c in written_characters(Storage { case: :sensitive, non_ascii: :exact }) {
    expect written.has(c) == (unicode.nfc("{c}") == "{c}" and not (is_accent(c) and joining.has(c)))
  }
}

test "where names are decomposed, no character that's written is replaced" {
  for c in written_characters(Storage { case: :sensitive, non_ascii: :decomposed }) {
    expect unicode.nfd("{c}") == "{c}"
  }
}

// U+035D belongs after nearly every other combining character, and U+0334 before them all.
test "no two combining characters are written in an order that normalization would change" {
  non_ascii: NonAscii = each(:normalization_ignored, :decomposed)
  codec = Codec.new(Storage { case: :sensitive, non_ascii })
  for c in written_characters(Storage { case: :sensitive, non_ascii: :exact }) {
    path = codec.encode("\u{35d}{c} {c}\u{334}")
    expect path == if non_ascii is :decomposed { unicode.nfd(path) } else { unicode.nfc(path) }
  }
}

test "folding doesn't change a written character's decomposed form" {
  for c in written_characters(Storage { case: :ignored, non_ascii: :normalization_ignored }) {
    expect unicode.fold_full(unicode.nfd("{c}")) == unicode.nfd("{c}")
  }
}

// The characters that are kept when they're a whole key.
fn kept_alone(codec: Codec) -> List<Char> {
  all_characters().filter(c => c != '.' and codec.encode("{c}") == "{c}")
}

// Whether normalization can move a character past another.
fn is_combining(c: Char) -> Bool {
  ["\u{345}{c}", "{c}\u{334}"].any(pair => unicode.nfd(pair) != pair)
    and unicode.nfd("{c}") == "{c}"
}

fn normal(non_ascii: NonAscii, text: Str) -> Text {
  if non_ascii is :decomposed { unicode.nfd(text) } else { unicode.nfc(text) }
}

// `before` has to be a text that's kept.
fn check_next(codec: Codec, non_ascii: NonAscii, before: Str, next: Char) {
  key = "{before}{next}"
  if normal(non_ascii, key) == key {
    expect codec.encode(key) == key
  } else {
    expect codec.encode(key) == before + "{next}".percent_encode().lower_ascii()
  }
}

test "a combining character is escaped after just those that it would swap with" {
  non_ascii: NonAscii = each(:normalization_ignored, :decomposed)
  codec = Codec.new(Storage { case: :sensitive, non_ascii })
  combining = kept_alone(codec).filter(is_combining)
  for first in combining {
    for second in combining { check_next(codec, non_ascii, "{first}", second) }
  }
}

// The characters, apart from accents, that are escaped only where they'd join another.
fn signs_that_join() -> List<Char> {
  written = written_characters(Storage { case: :sensitive, non_ascii: :exact })
  joining_characters().keys().filter(c => written.has(c) and not is_accent(c))
}

// Nothing joins a Chinese character, and they're most of the rest, so one in a hundred is enough.
test "a character is escaped after just the characters that it would join" {
  set_time_limit(120s)
  codec = Codec.new(Storage { case: :sensitive })
  signs = signs_that_join()
  for first in kept_alone(codec) {
    if unicode.script(first) is :han and Int(first) % 100 != 0 { continue }
    for sign in signs { check_next(codec, :normalization_ignored, "{first}", sign) }
  }
}

// Hangul has some 11,000 pairs that all join by one formula, so it's left to plain_format.tests.
test "a character that joins is kept just if a combining one keeps it apart from its base" {
  set_time_limit(120s)
  codec = Codec.new(Storage { case: :sensitive })
  kept = kept_alone(codec).filter(c => unicode.script(c) is not :han | :hangul)
  combining = kept.filter(is_combining)
  for sign in signs_that_join().filter(c => unicode.script(c) is not :hangul) {
    for first in kept.filter(c => not is_combining(c) and unicode.nfc("{c}{sign}") != "{c}{sign}") {
      for before in combining.map(between => "{first}{between}") {
        if unicode.nfc(before) == before { check_next(codec, :normalization_ignored, before, sign) }
      }
    }
  }
}
