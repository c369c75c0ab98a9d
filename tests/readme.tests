// What README.md shows and says. test/readme.sh runs its programs.
import keynames { Codec, Storage, portable }
import ./helpers { expect_path }
import ./samples { json, json_tree, tree }

const readme: Str = embed "../README.md"

// The text that a table's cell stands for: all that's in backticks, with each repeated as often as
// it says. So "2 times `a`, then `+`" is aa+, and "the empty key" is nothing.
fn text_in(cell: Str) -> Text {
  spans = cell.split('`').list()
  var text = ""
  for at in 1..spans.size by 2 {
    text.add(spans[at].repeat(count_in(spans[at - 1]) else panic("{cell} has a bad count")))
  }

  text
}

fn count_in(words: Str) -> u16? {
  [.., number, "times"] = words.words().list() else return 1
  u16.of(try number.to_int())
}

// Checks each row of the table of keys and paths under a heading.
fn expect_table(heading: Str, storage: Storage, row_count: Int) {
  section = readme.split_text("\n## ").first_where(text => text.starts_with(heading)) else ""
  rows = section.lines().filter(line => line.starts_with("| ") and not line.starts_with("| Key |"))
  expect rows.size == row_count
  for row in rows {
    cells = row.split('|').list()
    expect_path(storage, text_in(cells[1]), text_in(cells[2]))
  }
}

test "README.md's table of spellings is right" { expect_table("How keys are spelled", portable, 8) }

test "README.md's table of split keys is right" { expect_table("Keys that are paths", tree, 8) }

test "README.md's table of extensions is right, and so are the paths below it" {
  expect_table("Files with an extension", json, 5)
  expect_path(Storage { ..portable, extension: ".db" }, "thumbs", "+thumbs.db")
  expect_path(json_tree, "v1.2/Notes", "v1.2%/^notes.json")
}

test "README.md's examples of describing a storage and encoding a key are right" {
  expect_path(portable, "Reports/Q3: DRAFT.txt", "^reports%2f^^q3%3a draft^.txt")
  storage = Storage { forbidden: "#?", reserved_names: ["index"], max_name_bytes: 143 }
  expect_path(storage, "index", "+index")
}

test "under a changed description, old files are strays or other keys, as README.md says" {
  expect Codec.new(tree).decode(each("a%2fb.txt", "notes")) is none
  expect Codec.new(json).decode("user42") is none
  expect Codec.new(json).decode_text("report.json") == "report"
  expect_path(portable, "DRAFT.json", "^^draft^.json")
  expect_path(json, "DRAFT", "^^draft.json")
}

test "README.md warns against deleting strays where it first explains them" {
  section = readme.split_text("\n#").first_where(text => text.contains("stray")) else ""
  expect section.contains("A *stray* is a file")
  expect section.contains("may be a key's file under another spelling")
  expect section.contains("Report strays or set them aside")
}
