// How a description's extension ends each file's name.
import keynames { Codec, Storage, linux, portable }
import ./helpers { expect_path }
import ./samples { json, json_tree, punctuation }

test "the extension is added, even if the key already ends that way" {
  expect_path(json, "user42", "user42.json")
  expect_path(json, "a/b?", "a%2fb%3f.json")
  expect_path(json, "report.json", "report.json.json")
  expect_path(Storage { ..portable, extension: ".db" }, "users", "users.db")
  expect_path(Storage { ..linux, extension: ".mp3" }, "Song", "Song.mp3")
}

test "a key is spelled the same with an extension as without one" {
  expect_path(json, "ReadMe", "^read^me.json")
  expect_path(json, "DRAFT", "^^draft.json")
  expect_path(json, "a.", "a%2e.json")
  expect_path(json, "nul", "+nul.json")
  expect_path(json, "", "+.json")
  expect_path(json, "thumbs.db", "+thumbs.db.json")
  expect_path(Storage { ..linux, extension: ".json" }, "", "+.json")
  expect_path(Storage { ..linux, extension: ".json" }, ".", "+..json")
}

test "with a separator, a file gets the extension and no mark" {
  expect_path(json_tree, "a", "a.json")
  expect_path(json_tree, "a/b", "a/b.json")
  expect_path(json_tree, "a/", "a/+.json")
  expect_path(json_tree, "v1.2/Notes", "v1.2%/^notes.json")
  expect_path(json_tree, "a.json/nul", "a.json%/+nul.json")
  expect_path(Storage { ..json, separator: '.' }, "a.json", "a/json.json")
  expect Codec.new(json_tree).decode(each("a%", "a%.json", "a.json/b.json")) is none
}

test "folders don't get the extension" {
  codec = Codec.new(json_tree)
  expect codec.folder_of("v1.2/") == "v1.2%"
  expect codec.folder_kind("v1.2%") == :prefix(copy "v1.2/".bytes)
  expect codec.folder_kind("a.json") == :foreign
  expect_path(json, "a".repeat(300), "a".repeat(254) + "+/" + "a".repeat(46) + ".json")
}

test "where names are listed in capitals, so is the extension" {
  storage = Storage { extension: ".db", case: :uppercased }
  expect_path(storage, "users", "USERS.DB")
  expect_path(storage, "Users", "^USERS.DB")
  expect Codec.new(storage).decode("USERS.db") is none
}

test "a name that the extension would make reserved gets a joiner in front" {
  db = Storage { ..portable, extension: ".db" }
  expect_path(db, "thumbs", "+thumbs.db")
  expect_path(Storage { ..db, separator: '/' }, "thumbs/thumbs", "thumbs/+thumbs.db")
  expect_path(Storage { ..db, case: :uppercased }, "thumbs", "+THUMBS.DB")
  expect_path(Storage { ..portable, extension: ".ini" }, "desktop", "+desktop.ini")
  expect_path(Storage { ..json, reserved_stems: ["a.json"] }, "a", "+a.json")
  expect_path(db, "a".repeat(254) + "thumbs", "a".repeat(254) + "+/+thumbs.db")
  expect Codec.new(db).decode(each("thumbs.db", "+users.db")) is none
}

test "a name that the extension would make too long becomes a piece" {
  expect_path(json, "a".repeat(250), "a".repeat(250) + ".json")
  expect_path(json, "a".repeat(251), "a".repeat(251) + "+/+.json")
  expect_path(json, "a".repeat(254), "a".repeat(254) + "+/+.json")
  expect_path(json, "a".repeat(255), "a".repeat(254) + "+/a.json")
  expect Codec.new(json).decode(each("a".repeat(251) + ".json", "a+/+.json")) is none

  // What's left may be too long again, even if it's one character.
  expect_path(Storage { ..json, max_name_bytes: 6 }, "abc東", "abc+/東+/+.json")
}

test "with an extension, joiners count toward the limit, and a name that's already cut stays so" {
  short_db = Storage { ..portable, extension: ".db", max_name_bytes: 9 }
  expect_path(short_db, "thumbs", "thumbs+/+.db")
  expect_path(short_db, "-bcde", "+-bcde.db")
  expect_path(short_db, "-bcdef", "+-bcdef+/+.db")
  expect_path(short_db, "thumbs.db", "+thumbs.+/db.db")
}

test "one path can have pieces, end marks, joiners in front and an extension" {
  storage = Storage { ..portable, separator: '/', extension: ".db", max_name_bytes: 9 }
  expect_path(storage, "v1.2.3.4.5/nul.ab", "v1.2.3.4+/+.5%/+nul.ab+/+.db")
  expect_path(storage, "nul.abcde/thumbs", "+nul.abc+/de/thumbs+/+.db")
}

test "a mark in an extension is just a letter, if it can't make a file end as a folder does" {
  expect_path(Storage { forbidden: "+{punctuation}", extension: ".zip" }, "", "z.zip")
  expect_path(Storage { forbidden: "%{punctuation}", extension: ".gz" }, "/", "z2f.gz")
  expect_path(Storage { forbidden: "^{punctuation}", extension: ".gz" }, "A", "za.gz")
  expect_path(
    Storage { ..json_tree, forbidden: "%{punctuation}", extension: ".zip" },
    "/",
    "+/+.zip",
  )
}

test "without an extension, a key's ending is its own" {
  expect_path(portable, "user42", "user42")
  expect_path(portable, "user42.json", "user42.json")
}
