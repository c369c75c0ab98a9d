#!/bin/sh
# Stores awkward keys on the real file system with the demo, and reads them back from the listing.
set -e
work=$(mktemp -d)
trap 'rm -rf "$work"' EXIT
stet build demo/main.stet --dev -o "$work/demo" >/dev/null

full=$(printf '%0255d' 0)
long=$(printf '%02000d' 0)
set -- "" . .. ../escape /etc/passwd a a/b A README.md nul.txt "Été 東京" "$full" "${full}0" "$long"
mkdir "$work/cache"
touch "$work/cache/.DS_Store" "$work/cache/%61" "$work/cache/README.md"
"$work/demo" "$work/cache" "$@" >"$work/listing"

printf '%s\n' "$@" | sort >"$work/keys"
sed -n 's/^.* holds //p' "$work/listing" | sort | diff "$work/keys" -

printf '%s is a stray\n' %61 .DS_Store README.md >"$work/strays"
grep 'is a stray$' "$work/listing" | diff "$work/strays" -
test ! -e "$work/escape"

# With no arguments, it says how it's used on standard error, and exits with 2.
status=0
"$work/demo" >"$work/output" 2>"$work/errors" || status=$?
test "$status" = 2
test ! -s "$work/output"
echo 'usage: demo FOLDER KEY...' | diff - "$work/errors"
