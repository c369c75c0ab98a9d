#!/bin/sh
# Releases a separate program that adds the package and keeps its codec in a constant. A release
# proves Alphabet's claims again for each such constant, which the package's own proofs never do.
set -e
package=$PWD
work=$(mktemp -d)
trap 'rm -rf "$work"' EXIT
cp package.stet "$work"
cd "$work"
mkdir src

cat >src/main.stet <<'END'
import local/keynames { Codec }

const names: Codec = Codec.new(keynames.portable)

fn main() {
  Console.print(names.encode("ReadMe"))
}
END

stet add "$package" local/keynames
stet release
out/main >printed

diff - printed <<'END'
^read^me
END
