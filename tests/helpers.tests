// Checks that several of the other files make.
import keynames { Codec, Storage }

// The key has this path, and the path gives the key back.
pub fn expect_path(storage: Storage, key: Str, path: Str) {
  codec = Codec.new(storage)
  expect codec.encode(key) == path
  expect codec.decode_text(path) == key
}

pub fn expect_kept(storage: Storage, key: Str) { expect_path(storage, key, key) }

// The prefix has this folder, and the folder gives the prefix back.
pub fn expect_folder(storage: Storage, prefix: Str, folder: Str) {
  codec = Codec.new(storage)
  expect codec.folder_of(prefix) == folder
  expect codec.folder_kind(folder) == :prefix(copy prefix.bytes)
}
