// Rule 6: a key's path never changes. If a test here fails, some files that users already have will
// become strays, or read as other keys. So mend the code, and not the test.
import codec as text_codec
import keynames { Codec, Storage }
import sha256
import ./samples { all_characters }

const devices: Str = """
  con conin$ conout$ prn aux nul clock$
  com0 lpt0 com1 lpt1 com2 lpt2 com3 lpt3 com4 lpt4 com5 lpt5 com6 lpt6 com7 lpt7 com8 lpt8
  com9 lpt9 com¹ lpt¹ com² lpt² com³ lpt³
  """

// Adding to a description strands files just as taking from it does, so no sample of keys would do.
test "the ready-made descriptions haven't changed" {
  expect keynames.linux == Storage { case: :sensitive, non_ascii: :exact }
  expect keynames.macos == Storage { forbidden: ":", forbidden_first: "." }

  windows = Storage {
    forbidden: `<>:"\|?*~`,
    forbidden_first: " $",
    forbidden_last: " .",
    reserved_names: ["desktop.ini", "thumbs.db"],
    reserved_stems: devices.words().map(device => Text(device)),
    non_ascii: :exact,
  }

  expect keynames.windows == windows
  expect keynames.portable
    == Storage { ..windows, forbidden_first: " $.-", non_ascii: :normalization_ignored }
}

test "a description's defaults haven't changed" {
  expect Storage {} == Storage {
    forbidden: "",
    forbidden_first: "",
    forbidden_last: "",
    reserved_names: [],
    reserved_stems: [],
    case: :ignored,
    non_ascii: :normalization_ignored,
    max_name_bytes: 255,
    separator: none,
    extension: none,
  }
}

// The five ways for a storage to rule these characters out as marks.
fn storages_without(marks: Str) -> List<Storage> {
  names = marks.chars.map(mark => "{mark}~")
  [
    Storage { forbidden: marks },
    Storage { forbidden_first: marks },
    Storage { forbidden_last: marks },
    Storage { reserved_names: names },
    Storage { reserved_stems: names },
  ]
}

test "the spare marks go in order to escapes, then folders, then capitals" {
  spares = "=_-!@,#$&;zqjxkvwy"
  for used in 0..=spares.size - 3 {
    (escape, joiner, capital) = (Char(spares[used]), Char(spares[used + 1]), Char(spares[used + 2]))
    for storage in storages_without("%+^{spares[..used]}") {
      codec = Codec.new(Storage { ..storage, max_name_bytes: 4 })
      expect codec.encode("/N") == "{escape}2f{joiner}/{capital}n"
    }
  }

  for storage in storages_without("%+^{spares[..spares.size - 2]}") {
    expect Codec.new(storage) fails :too_few_characters
  }
}

fn fingerprint(storage: Storage, key: Str) -> Text {
  text_codec.hex(sha256.sha256(Codec.new(storage).encode(key))).first_bytes(16)
}

test "each character is spelled as it was" {
  key = Text.from_chars(all_characters())
  expect fingerprint(keynames.linux, key) == "2f40b6652ca186ae"
  expect fingerprint(keynames.macos, key) == "99aab88043c14480"
  expect fingerprint(keynames.windows, key) == "d58552ad1ca939e5"
  expect fingerprint(keynames.portable, key) == "8e3f42a4b0524e99"
  expect fingerprint(Storage { case: :uppercased }, key) == "2531cb5971629b15"
  expect fingerprint(Storage { non_ascii: :decomposed }, key) == "ed04a0be03f60d53"
}

// U+0305 is an accent that's kept, so it shows whether the next character could swap with it.
// Case is left sensitive, since escaping a letter for its case would hide how it's normalized.
test "each character is spelled as it was after a combining character" {
  set_time_limit(120s)
  key = all_characters().map(c => "\u{305}{c} ").join("")
  expect fingerprint(Storage { case: :sensitive }, key) == "d8a924f036bab74e"
  expect fingerprint(Storage { case: :sensitive, non_ascii: :decomposed }, key)
    == "a6d98cb33c3b0a4f"
}

// Nearly every combining character would swap with U+0334. The others are a Hangul vowel and a
// final consonant.
test "each character has the same effect on the next as it had" {
  set_time_limit(120s)
  (next, expected) = each(
    ("\u{334}", "9fccd527c2b2d534"),
    ("\u{1161}", "eb7efff5c99aa8ba"),
    ("\u{11a8}", "b574683721db3c80"),
  )

  key = all_characters().map(c => "{c}{next} ").join("")
  expect fingerprint(Storage { case: :sensitive }, key) == expected
}
