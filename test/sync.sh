#!/bin/sh
# Runs README.md's sync tool on the real file system, in stores that have foreign files too.
set -e
export LC_ALL=C
mkdir -p tmp
source=$(mktemp -d "$PWD/tmp/sync_XXXXXX")
work=$(mktemp -d)
trap 'rm -rf "$source" "$work"' EXIT
sed -n '/^import io$/,/^```$/p' README.md | sed '$d; s|local/keynames|keynames|' >"$source/main.stet"
stet build "$source/main.stet" --dev -o "$work/sync" >/dev/null
cd "$work"

# Makes a store of just these files. Each holds its own path.
new_store() {
  rm -rf store
  for path; do
    mkdir -p "$(dirname "store/$path")"
    echo "$path" >"store/$path"
  done
}

# Runs the tool. In any order, it has to print these lines, and those that it does on an empty store.
sync_prints() {
  ./sync >printed
  printf '%s\n' "$@" \
    'key: Reports/2026/v1.2/Notes' 'key: photos/2026/beach.jpg' 'key: trash' \
    'prefix: Reports/' 'prefix: Reports/2026/' 'prefix: Reports/2026/v1.2/' \
    'prefix: photos/' 'prefix: photos/2026/' | sort >wanted
  sort printed | diff wanted -
}

is_unchanged() { echo "$1" | diff - "store/$1"; }

new_store
sync_prints

# The listing has a long key, and no foreign file.
piece=$(printf '%0254d' 0 | tr 0 a)
new_store .git/refs/a.txt stray "$piece+/1%"
sync_prints "key: ${piece}1"
test -f store/photos/2026/beach.jpg
test -f 'store/^reports/2026/v1.2%/^notes%'

# Deleting a prefix keeps a stray and a foreign folder.
new_store trash/Mine.txt trash/.git/config trash/sub/a.txt
sync_prints 'kept: trash/Mine.txt' 'kept: trash/.git' 'prefix: trash/'
is_unchanged trash/Mine.txt
is_unchanged trash/.git/config
test ! -e store/trash/old.txt
test ! -e store/trash/sub

# It removes a long key's pieces, and then the prefix's own folder.
new_store "trash/$piece+/a%"
sync_prints
test ! -e store/trash

# A stray keeps the folders above it, and a rename takes one along.
new_store trash/sub/Mine.txt drafts/Mine.txt
sync_prints 'kept: trash/sub/Mine.txt' 'prefix: trash/' 'prefix: trash/sub/'
is_unchanged trash/sub/Mine.txt
echo drafts/Mine.txt | diff - 'store/^reports/2026/Mine.txt'
test ! -e store/drafts
