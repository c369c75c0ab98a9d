#!/bin/sh
# Runs README.md's sync tool on the real file system, in a store that has foreign files too.
set -e
mkdir -p tmp
source=$(mktemp -d tmp/sync_XXXXXX)
work=$(mktemp -d)
trap 'rm -rf "$source" "$work"' EXIT
sed -n '/^import io$/,/^```$/p' README.md | sed '$d; s|local/keynames|keynames|' >"$source/main.stet"
stet build "$source/main.stet" --dev -o "$work/sync" >/dev/null

piece=$(printf '%0254d' 0)
mkdir -p "$work/store/.git/refs" "$work/store/$piece+"
touch "$work/store/.git/refs/a.txt" "$work/store/stray" "$work/store/$piece+/1%"
(cd "$work" && ./sync) | sort >"$work/listing"

sort <<END | diff - "$work/listing"
key: ${piece}1
key: Reports/2026/v1.2/Notes
key: photos/2026/beach.jpg
key: trash
prefix: Reports/
prefix: Reports/2026/
prefix: Reports/2026/v1.2/
prefix: photos/
prefix: photos/2026/
END
test -f "$work/store/photos/2026/beach.jpg"
test -f "$work/store/^reports/2026/v1.2%/^notes%"
