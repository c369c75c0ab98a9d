// Which descriptions `Codec.new` refuses, and why.
import keynames { Codec, Storage, portable }
import ./helpers { expect_path }
import ./samples { json, punctuation }

test "a storage that can't hold every key is refused" {
  expect Codec.new(Storage { forbidden: "7" }) fails :digit_forbidden('7')
  expect Codec.new(Storage { forbidden_last: "f" }) fails :digit_forbidden('f')
  expect Codec.new(Storage { max_name_bytes: each(-1, 0, 2) }) fails :name_limit_too_small
  expect Codec.new(Storage { forbidden: "%=_-!@,#$&;zqjxkvwy" }) fails :too_few_characters
}

test "a separator that isn't ASCII is refused" {
  expect Codec.new(Storage {
    separator: each('é', '\u{80}', '\u{ff0f}'),
  }) fails :separator_not_ascii
}

test "an extension is a dot and one to eight small letters or digits" {
  for extension in ["json", ".", ".JSON", ".tar.gz", ".c++", ".markdown2", "", ".é", ".a/b"] {
    expect Codec.new(Storage { ..portable, extension }) fails :extension_malformed
  }

  for extension in [".markdown", ".c", ".7z", ".09"] {
    expect_path(Storage { ..portable, extension }, "a", "a{extension}")
  }
}

test "an extension that the storage forbids is refused" {
  expect Codec.new(Storage { ..json, forbidden: "." }) fails :extension_forbidden('.')
  expect Codec.new(Storage { ..json, forbidden: "s" }) fails :extension_forbidden('s')
  expect Codec.new(Storage { ..json, forbidden_last: "n" }) fails :extension_forbidden('n')
  expect_path(Storage { ..json, forbidden_first: ".j", forbidden_last: ".jso" }, "a", "a.json")

  // It's judged as it's written.
  capitals = Storage { ..json, case: :uppercased }
  expect Codec.new(Storage { ..capitals, forbidden: "S" }) fails :extension_forbidden('S')
  expect_path(Storage { ..capitals, forbidden: "s" }, "a", "A.JSON")
}

test "an extension that leaves no room for a name is refused" {
  expect Codec.new(Storage { ..json, max_name_bytes: each(3, 4, 5) }) fails :extension_too_long
  expect_path(Storage { ..json, max_name_bytes: 6 }, "a", "a.json")
  expect_path(Storage { ..json, max_name_bytes: 6 }, "", "+.json")
}

test "an extension that ends with a letter that ends folders is refused" {
  // The file of `abc` would be the first piece of `abc.ghij`.
  z_joins = Storage { forbidden: "+{punctuation}", max_name_bytes: 6 }
  expect_path(z_joins, "abc.ghij", "abc.gz/hij")
  expect Codec.new(Storage { ..z_joins, extension: ".gz" }) fails :extension_ends_with_mark('z')
  expect Codec.new(Storage {
    ..z_joins,
    extension: ".gz",
    case: :uppercased,
  }) fails :extension_ends_with_mark('Z')

  // README.md's way out.
  q_joins = Storage { ..z_joins, forbidden_first: "z", extension: ".gz" }
  expect_path(q_joins, "abc.ghij", "abc.gq/hij.gz")

  // The file of `abc` would be the folder of `abc.g/`.
  z_escapes = Storage { forbidden: "%{punctuation}", separator: '/' }
  expect Codec.new(z_escapes).folder_of("abc.g/") == "abc.gz"
  expect Codec.new(Storage { ..z_escapes, extension: ".gz" }) fails :extension_ends_with_mark('z')
}

fn refusal_of(storage: Storage) -> Text {
  _ = Codec.new(storage) catch reason { return "{reason}" }
  "accepted"
}

test "each refusal says in words what's wrong" {
  expect refusal_of(Storage { max_name_bytes: 2 }) == "max_name_bytes has to be at least 3"
  expect refusal_of(Storage { forbidden: "7" })
    == "escapes need the hex digit 7, which the storage forbids"
  expect refusal_of(Storage { forbidden: "%=_-!@,#$&;zqjxkvwy" })
    == "the storage allows too few characters to spare some as marks"
  expect refusal_of(Storage { separator: 'é' }) == "the separator has to be an ASCII character"
  expect refusal_of(Storage { extension: "json" })
    == "an extension has to be a dot and 1 to 8 small ASCII letters or digits"
  expect refusal_of(Storage { extension: ".json", max_name_bytes: 5 })
    == "the extension has to be shorter than max_name_bytes"
  expect refusal_of(Storage { extension: ".json", forbidden: "s" })
    == "the extension has the character s where the storage forbids it"
  expect refusal_of(Storage { extension: ".gz", forbidden: "+=_-!@,#$&;" })
    == "the extension can't end with z, which marks folders"
}

test "of several faults, the limit is reported first, then digits, the separator and the extension" {
  var storage = Storage { max_name_bytes: 2, forbidden: "7s", separator: 'é', extension: ".json" }
  expect Codec.new(storage) fails :name_limit_too_small
  storage.max_name_bytes = 5
  expect Codec.new(storage) fails :digit_forbidden('7')
  storage.forbidden = "s"
  expect Codec.new(storage) fails :separator_not_ascii
  storage.separator = none
  expect Codec.new(storage) fails :extension_too_long
  storage.max_name_bytes = 6
  expect Codec.new(storage) fails :extension_forbidden('s')
}
