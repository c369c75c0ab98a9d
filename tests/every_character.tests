// Tries every character against the unicode library, which shares no data with the package.
import keynames { Codec, NonAscii, Storage }
import unicode
import ./samples { all_characters }

// Every character that can appear in a path.
fn written_characters(storage: Storage) -> Set<Char> {
  Set.of(Codec.new(storage).encode(Text.from_chars(all_characters())).char_list())
}

test "every character comes back from its path" {
  codec = Codec.new(Storage { case: each(:sensitive, :ignored, :uppercased), non_ascii: :exact })
  key = Text.from_chars(all_characters())
  expect codec.decode(codec.encode(key))?.utf8() == key
}

test "only visible characters are written" {
  for c in written_characters(Storage { case: :sensitive, non_ascii: :exact }) {
    expect unicode.is_printable(c) and not unicode.is_default_ignorable(c)
  }
}

// So two paths that are the same apart from case are the same path.
test "where case is ignored, no way of folding it changes or joins the characters that are written" {
  for c in written_characters(Storage { case: :ignored, non_ascii: :exact }) {
    text = "{c}"
    expect unicode.fold_char(c) == c and unicode.fold_full(text) == text
    expect unicode.lower(text) == text
    expect unicode.upper(text) == "{unicode.upper_char(c)}"
    expect unicode.lower_char(unicode.upper_char(c)) == c
  }
}

// The characters that NFC may join to the one before are those that some decomposition ends with.
test "where normalization is ignored, no character that's written is replaced or joined" {
  written = written_characters(Storage { case: :sensitive, non_ascii: :normalization_ignored })
  for c in written { expect unicode.nfc("{c}") == "{c}" }
  for c in all_characters() {
    parts = unicode.nfd("{c}").char_list()
    if parts.size > 1 and unicode.nfc("{c}") == "{c}" {
      expect not written.has(parts[parts.size - 1])
    }
  }
}

test "where names are decomposed, no character that's written is replaced" {
  for c in written_characters(Storage { case: :sensitive, non_ascii: :decomposed }) {
    expect unicode.nfd("{c}") == "{c}"
  }
}

// U+035D belongs after nearly every other mark, and U+0334 before them all.
test "no two marks are written in an order that normalization would change" {
  non_ascii: NonAscii = each(:normalization_ignored, :decomposed)
  codec = Codec.new(Storage { case: :sensitive, non_ascii })
  for c in written_characters(Storage { case: :sensitive, non_ascii: :exact }) {
    path = codec.encode("\u{35d}{c} {c}\u{334}")
    expect path == if non_ascii is :decomposed { unicode.nfd(path) } else { unicode.nfc(path) }
  }
}

test "folding a written character's parts doesn't change them either" {
  for c in written_characters(Storage { case: :ignored, non_ascii: :normalization_ignored }) {
    expect unicode.fold_full(unicode.nfd("{c}")) == unicode.nfd("{c}")
  }
}
