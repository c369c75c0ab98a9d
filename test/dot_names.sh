#!/bin/sh
# Tries the descriptions that README.md offers for keeping keys off names that start with a dot.
set -e
mkdir -p tmp
source=$(mktemp -d tmp/dot_names_XXXXXX)
trap 'rm -rf "$source"' EXIT
descriptions=$(grep '^const [a-z]*_no_dot' README.md) || {
  echo "README.md offers no description that forbids a dot in front"
  exit 1
}

cat >"$source/dot_names.stet" <<END
import keynames { Codec, Storage }

$descriptions
END

cat >>"$source/dot_names.stet" <<'END'

test "the key .git gets a name that git doesn't skip" {
  codec = Codec.new(each(linux_no_dot, windows_no_dot))
  expect codec.encode(".git") == "+.git"
  expect codec.encode("notes.txt") == "notes.txt"
  expect codec.decode(each(".git", ".DS_Store", ".nfs0001")) is none
  expect Codec.new(windows_no_dot).encode("$mft") == "+$mft"
}

test "each description forbids a dot in front, and is otherwise what it was made from" {
  (made, base) = each((linux_no_dot, keynames.linux), (windows_no_dot, keynames.windows))
  expect Set.of(made.forbidden_first.char_list()) == Set.of("{base.forbidden_first}.".char_list())
  expect Storage { ..made, forbidden_first: base.forbidden_first } == base
}

test "no file or folder starts with a dot, wherever a key is cut" (parts: List<Text>) {
  storage = each(linux_no_dot, windows_no_dot)
  codec = Codec.new(Storage { ..storage, separator: each(none, '/'), max_name_bytes: each(5, 255) })
  path = codec.encode(parts.join(each(".", "/.", "/.git")))
  expect not path.split('/').any(name => name.starts_with("."))
}
END

stet test "$source/dot_names.stet"
