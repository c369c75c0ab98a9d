// Turns any key into a file path that's legal on a given storage system, and turns the path back
// into exactly that key.

pub module

import ./alphabet { Alphabet }
import ./layout
import ./spelling
import ./storage as description

pub type NonAscii = description.NonAscii

pub type Storage = description.Storage
pub type Case = description.Case
pub type Unusable = description.Unusable

// Converts between keys and paths for one storage system.
pub type Codec { alphabet: Alphabet }

// Fails if the storage allows too little to spell every key.
pub fn Codec.new(storage: Storage) -> Codec fails Unusable {
  Codec { alphabet: Alphabet.new(storage) }
}

// Returns the path of a key's file, which is relative and has "/" between its names. The key may be
// any text or bytes.
pub fn Codec.encode(self, key: [u8]) -> Text {
  layout.lay_out(@alphabet, spelling.spell(@alphabet, key))
}

// Returns the key that `encode` gives this path to, or none if there's no such key.
pub fn Codec.decode(self, path: [u8]) -> List<u8>? {
  key = try spelling.read(@alphabet, try layout.spelling_of(@alphabet, path))

  // Many spellings read as the same key. Accepting a second one would let a stray file pass for it.
  if @encode(key).bytes == path { key } else { none }
}
