#!/bin/sh
# Releases a separate program that adds the package and keeps codecs in constants. A release
# proves Alphabet's claims again for each such constant, which the package's own proofs never do.
set -e
package=$PWD
work=$(mktemp -d)
trap 'rm -rf "$work"' EXIT
cp package.stet "$work"
cd "$work"
mkdir src

cat >src/main.stet <<'END'
import local/keynames { Codec, Storage }

const names: Codec = Codec.new(keynames.portable)

const others: List<Codec> = [
  Codec.new(keynames.linux),
  Codec.new(keynames.macos),
  Codec.new(keynames.windows),
  Codec.new(Storage {}),
  Codec.new(Storage { ..keynames.portable, separator: 'M', extension: ".json" }),
  Codec.new(Storage { case: :uppercased, non_ascii: :forbidden, extension: ".abcdefg1" }),
  Codec.new(Storage { forbidden: "é東%", forbidden_first: "+", forbidden_last: "^" }),
  Codec.new(Storage { reserved_names: ["^x", "ß"], reserved_stems: ["=É"], non_ascii: :decomposed }),
  Codec.new(Storage { max_name_bytes: 3 }),
]

fn main() {
  made_in_a_function = Codec.new(keynames.portable)
  for codec in [names, made_in_a_function] + others {
    path = codec.encode("ReadMe")
    Console.print("{path} {codec.decode_text(path) else "is a stray"}")
  }
}
END

stet add "$package" local/keynames
stet release
out/main >printed

diff - printed <<'END'
^read^me ReadMe
^read^me ReadMe
ReadMe ReadMe
^read^me ReadMe
^read^me ReadMe
^read^me ReadMe
^read/e.json ReadMe
^READ^ME.ABCDEFG1 ReadMe
-read-me ReadMe
_read_me ReadMe
^r+/ea+/d^+/me ReadMe
END
