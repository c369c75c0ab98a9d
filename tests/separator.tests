// How a key is split into folders and a file.
import keynames { Codec, Storage, linux, portable }
import ./helpers { expect_path }
import ./samples { narrow_tree, tree }

test "each part is spelled as a whole key would be" {
  expect_path(tree, "photos/2026/beach.jpg", "photos/2026/beach.jpg")
  expect_path(tree, "Reports/Q3: DRAFT.txt", "^reports/^^q3%3a draft^.txt")
  expect_path(tree, "ABC/DEF.md", "^^abc/^^def^.md")
}

test "a file without a dot is marked, and so is a folder with one" {
  expect_path(tree, "a", "a%")
  expect_path(tree, "a/b", "a/b%")
  expect_path(tree, "v1.2", "v1.2")
  expect_path(tree, "v1.2/notes.txt", "v1.2%/notes.txt")
}

test "a part may be empty" {
  expect_path(tree, "", "%")
  expect_path(tree, "a/", "a/%")
  expect_path(tree, "/a.txt", "+/a.txt")
  expect_path(tree, "https://example.com/a?b", "https%3a/+/example.com%/a%3fb%")
}

test "a name is judged with its end mark on, and an escaped dot is no dot" {
  expect_path(tree, "nul/nul.txt", "+nul/+nul.txt")
  expect_path(tree, "nul", "nul%")
  expect_path(tree, ".git/config", "+.git%/config%")
  expect_path(tree, "etc./a.", "etc%2e/a%2e%")
  expect_path(tree, "../x.txt", "+.%2e%/x.txt")
  expect_path(Storage { ..linux, separator: '/' }, "../x.txt", "..%/x.txt")
  expect_path(Storage { ..linux, separator: '/' }, "a/..", "a/+..")
  expect_path(Storage { ..narrow_tree, reserved_names: ["a%"] }, "a/a", "a/+a%")
}

test "the end mark counts toward the limit, and goes by the dots in a part's last name" {
  expect_path(narrow_tree, "abcdefg", "abcdefg%")
  expect_path(narrow_tree, "abcdefgh", "abcdefg+/h%")
  expect_path(narrow_tree, "abcdefgh/x.y", "abcdefgh/x.y")
  expect_path(narrow_tree, "a.cdefgh/x.y", "a.cdefg+/h/x.y")
  expect_path(narrow_tree, "a.cdefghij", "a.cdefg+/hij%")
  expect_path(Storage { ..narrow_tree, forbidden_first: "-" }, "-bcdefg", "+-bcdef+/g%")
}

test "a slash that isn't the separator is escaped" {
  expect_path(Storage { ..portable, separator: ':' }, "user:42:a/b", "user/42/a%2fb%")
  expect_path(portable, "a/b", "a%2fb")
}

test "what stands in for the escape mark ends names too" {
  expect_path(Storage { separator: '/', forbidden: "%" }, "v1.2/a", "v1.2=/a=")
}

test "a separator is matched exactly, and doesn't change the marks" {
  expect_path(Storage { separator: 'x' }, "aXbxc", "a^xb/c%")
  expect_path(Storage { separator: '%' }, "a%/", "a/%2f%")
  expect_path(Storage { separator: '+' }, "+a", "+/a%")
  expect_path(Storage { separator: '.' }, "a.txt", "a/txt%")
}
