#!/bin/sh
# Runs README.md's sync tool on the real file system, in stores that have foreign files too.
set -e
export LC_ALL=C
mkdir -p tmp
source=$(mktemp -d "$PWD/tmp/sync_XXXXXX")
work=$(mktemp -d)
trap 'rm -rf "$source" "$work"' EXIT
sed -n '/^import io$/,/^```$/p' README.md | sed '$d; s|local/keynames|keynames|' >"$source/main.stet"
stet build "$source/main.stet" --dev -o "$work/sync" >/dev/null
cd "$work"

# Makes a store of just these files. Each holds its own path.
new_store() {
  rm -rf store
  for path; do
    mkdir -p "$(dirname "store/$path")"
    echo "$path" >"store/$path"
  done
}

# Runs the tool. In any order, it has to print these lines, and those that it does on an empty store.
sync_prints() {
  ./sync >printed
  printf '%s\n' "$@" \
    'key: Reports/2026/v1.2/Notes' 'key: photos/2026/beach.jpg' 'key: trash' \
    'prefix: Reports/' 'prefix: Reports/2026/' 'prefix: Reports/2026/v1.2/' \
    'prefix: photos/' 'prefix: photos/2026/' | sort >wanted
  sort printed | diff wanted -
}

is_unchanged() { echo "$1" | diff - "store/$1"; }

new_store
sync_prints

# The listing has a long key, and no foreign file.
piece=$(printf '%0254d' 0 | tr 0 a)
new_store .git/refs/a.txt stray "$piece+/1%"
sync_prints "key: ${piece}1"
test -f store/photos/2026/beach.jpg
test -f 'store/^reports/2026/v1.2%/^notes%'

# Deleting a prefix keeps a stray and a foreign folder.
new_store trash/Mine.txt trash/.git/config trash/sub/a.txt
sync_prints 'kept: trash/Mine.txt' 'kept: trash/.git' 'prefix: trash/'
is_unchanged trash/Mine.txt
is_unchanged trash/.git/config
test ! -e store/trash/old.txt
test ! -e store/trash/sub

# It removes a long key's pieces, and then the prefix's own folder.
new_store "trash/$piece+/a%"
sync_prints
test ! -e store/trash

# A stray keeps the folders above it, and a rename takes one along.
new_store trash/sub/Mine.txt drafts/Mine.txt
sync_prints 'kept: trash/sub/Mine.txt' 'prefix: trash/' 'prefix: trash/sub/'
is_unchanged trash/sub/Mine.txt
echo drafts/Mine.txt | diff - 'store/^reports/2026/Mine.txt'
test ! -e store/drafts

# Every kind of entry is put under every two kinds of folder, in the prefix that's deleted, in the
# one that's renamed, and beside them. Whatever should outlast the run is made in expected/ too.
key_folders="sub v1.2% $piece+"
foreign_folders=".git Sub v1.2"
key_files="a.txt a% ^a.txt"
strays="Mine.txt a %61.txt $(printf 'cafe\314\201.txt \377.txt') link.txt link pipe.txt"

is_among() { case " $2 " in *" $1 "*) ;; *) return 1 ;; esac; }

make_entry() {
  mkdir -p "$1"
  case $2 in
    link) ln -s "$work/outside" "$1/$2" ;;
    link.txt) ln -s "$work/outside/a.txt" "$1/$2" ;;
    pipe.txt) mkfifo "$1/$2" ;;
    *) echo "$2" >"$1/$2" ;;
  esac
}

# Each case has a numbered folder to itself, so that no other case keeps its folders from emptying.
add_case() {
  outer=$1 inner=$2 entry=$3
  count=$((count + 1))
  below=$count/$outer/$inner
  for top in store/trash store/drafts expected/^reports/2026 store/trash2 expected/trash2; do
    make_entry "$top/$below" "$entry"
  done

  if ! is_among "$outer" "$key_folders"; then
    echo "kept: trash/$count/$outer"
  elif ! is_among "$inner" "$key_folders"; then
    echo "kept: trash/$below"
  elif ! is_among "$entry" "$key_files"; then
    echo "kept: trash/$below/$entry"
    make_entry "store/trash/$below" key.txt
  else
    return 0
  fi
  make_entry "expected/trash/$below" "$entry"
}

contents_of() { (cd "$1" && find . && find . -type f -exec cksum {} +) | sort; }

new_store
sync_prints
mv store expected
make_entry outside a.txt
count=0
for outer in $key_folders $foreign_folders; do
  for inner in $key_folders $foreign_folders; do
    for entry in $key_files $strays; do add_case "$outer" "$inner" "$entry"; done
  done
done >kept

./sync >printed
contents_of expected >wanted
contents_of store | diff wanted -
test -f outside/a.txt

# A byte of a name that isn't UTF-8 is printed as a private-use character.
sed "s/$(printf '\377')/$(printf '\364\217\273\277')/" kept | sort >wanted
grep '^kept: ' printed | sort | diff wanted -
