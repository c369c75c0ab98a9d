// Rule 10: time stays in proportion to a key's length.
import keynames { Codec, NonAscii, Storage }
import ./helpers { expect_folder, expect_path }
import ./samples { json_tree, tree }

// Looking back over all of them for each new one would take far longer than the time limit.
test "a million combining characters are spelled in good time, and the last can still join" {
  set_time_limit(120s)
  start = "\u{627}" + "\u{64e}".repeat(1_000_000)
  (non_ascii, last) = each((NonAscii.normalization_ignored, "%d9%94"), (:decomposed, "\u{654}"))
  codec = Codec.new(Storage { non_ascii })
  path = codec.encode("{start}\u{654}")
  expect path.replace("+/", "") == start + last
  expect codec.decode_text(path) == "{start}\u{654}"
}

// Searching or copying the rest of the key for each part would take far longer than the time limit.
test "a million separators are encoded and decoded in good time" {
  set_time_limit(120s)
  codec = Codec.new(tree)
  key = "/".repeat(1_000_000)
  path = codec.encode(key)
  expect path == "+/".repeat(1_000_000) + "%"
  expect codec.decode_text(path) == key
}

test "a part of a million pieces is encoded and decoded in good time" {
  set_time_limit(120s)
  codec = Codec.new(Storage { separator: '/', max_name_bytes: 3 })
  key = "aa".repeat(1_000_000) + "b."
  path = codec.encode("{key}/")
  expect path == "aa+/".repeat(1_000_000) + "b.%/%"
  expect codec.decode_text(path) == "{key}/"
}

test "with an extension, a million separators or pieces are encoded and decoded in good time" {
  set_time_limit(120s)
  expect_path(json_tree, "/".repeat(1_000_000), "+/".repeat(1_000_000) + "+.json")

  tiny = Storage { extension: ".c", max_name_bytes: 3 }
  expect_path(tiny, "aa".repeat(1_000_000), "aa+/".repeat(1_000_000) + "+.c")
}

test "a folder that's a million deep is found and recognized in good time" {
  set_time_limit(120s)
  codec = Codec.new(tree)
  expect_folder(tree, "/".repeat(1_000_000), "+/".repeat(999_999) + "+")
  expect codec.folder_kind("a/".repeat(500_000) + "a+/".repeat(500_000) + "a+") == :piece
}
