#!/bin/sh
# Follows README.md as a newcomer would. Each of its programs has to print what's shown below it.
set -e
package=$PWD
work=$(mktemp -d)
trap 'rm -rf "$work"' EXIT

# Prints the page's nth block of code in a language.
block() {
  awk -v fence="\`\`\`$1" -v n="$2" '
    $0 == "```" { inside = 0 }
    inside { print }
    $0 == fence && ++seen == n { inside = 1 }
  ' "$package/README.md"
}

cd "$work"
eval "$(block sh 1 | sed 's/DIR/"$package"/')" >/dev/null

programs=$(grep -c '^```stet$' "$package/README.md")
for n in $(seq "$programs"); do
  block stet "$n" >src/main.stet
  if grep -q '^import io$' src/main.stet; then stet needs --fix >/dev/null; fi
  stet run >printed
  block text "$n" | diff - printed
done

# The demo's commands run in a copy of the package, so that they leave nothing in the real one.
mkdir "$work/copy"
cd "$work/copy"
cp -R "$package"/*.stet "$package/proofs" "$package/demo" .
eval "$(block sh 2)" >printed
grep -q '^a%2fb holds a/b$' printed
