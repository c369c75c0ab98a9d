// A small cache that uses the package. `demo FOLDER KEY...` saves a file for each key in the
// folder, and then recovers all of the folder's keys from the names of its files.
import io
import keynames { Codec }

fn main() -> u8 {
  arguments = Env.args()
  root = arguments.first() else {
    Log.line("usage: demo FOLDER KEY...")
    return 2
  }

  codec = Codec.new(keynames.portable)
  folder = io.Folder.open_or_create("{root}")
  for key in arguments[1..] { save(folder, codec.encode(key.text()), "cached\n") }

  // The listing has to leave out folders, since they don't hold keys themselves.
  files = folder.walk(enter: _ => true).filter(entry => entry.stat.kind is :file)
  listing = codec.decode_listing(files.map(file => file.name).sorted())
  for entry in listing.entries { Console.print("{entry.path} holds {entry.key.utf8_lossy()}") }
  for stray in listing.strays { Console.print("{stray} is a stray") }

  0
}

fn save(folder: io.Folder, path: Str, contents: Str) {
  // A long key's file is inside folders.
  if path.cut_last('/') is (parent, some(_)) { folder.make_folders(parent) }
  folder.save(path, contents)
}
