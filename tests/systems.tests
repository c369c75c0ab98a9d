// Rules 2 to 4 for the ready-made descriptions. Each system's rules are written out here without a
// Storage, so a rule that's missing from a description is noticed.
import keynames { Codec, Storage }
import unicode
import ./samples { Word, all_texts, text_of }

// A shell isn't a storage, but `portable` also promises names that don't look like options.
type System = linux | macos | windows | shell

const devices: List<Text> = ["CON", "PRN", "AUX", "NUL", "CONIN$", "CONOUT$", "CLOCK$"]
const ports: List<Text> = ["COM", "LPT"]
const port_numbers: List<Text> = ["0", "1", "2", "3", "4", "5", "6", "7", "8", "9", "¹", "²", "³"]
const ntfs_files: List<Text> = ["$MFT", "$BOOT", "$EXTEND", "$LOGFILE", "$RECYCLE.BIN"]
const explorer_files: List<Text> = ["DESKTOP.INI", "THUMBS.DB"]
const finder_files: List<Text> = [".DS_Store", "._notes", ".localized", ".Trashes", ".fseventsd"]

fn all_devices() -> List<Text> {
  devices + ports.flat_map(port => port_numbers.map(number => port + number))
}

// Two names are the same to the system if this gives the same for both.
fn System.compared(self, name: Str) -> Text {
  match self {
    :linux | :shell => name
    :macos => unicode.nfd(unicode.fold_full(unicode.nfd(name)))
    :windows => Text.from_chars(name.chars.map(c => unicode.upper_char(c)))
  }
}

// Whether a program can have a file of its own with this name.
fn System.accepts(self, name: Str) -> Bool {
  if name == "" or name == "." or name == ".." or name.has('\0') { return false }
  match self {
    :linux => name.size <= 255
    :macos => name.size <= 255 and not name.has(':') and not name.starts_with(".")
    :windows => windows_accepts(@compared(name))
    :shell => not name.starts_with("-")
  }
}

fn windows_accepts(capitals: Str) -> Bool {
  stem = capitals.cut('.').0.trim_end_chars(" ")
  could_be_short_alias =
    capitals.split('~').list()[1..].any(after => after.get(0) is some('0'..='9'))
  capitals.char_list().sum(c => if Int(c) > 0xffff { 2 } else { 1 }) <= 255
    and not capitals.chars.any(c => Int(c) < 32 or `<>:"/\|?*`.chars.has(c))
    and not (capitals.starts_with(" ") or capitals.ends_with(" ") or capitals.ends_with("."))
    and not all_devices().any(device => device == stem)
    and not (ntfs_files + explorer_files).any(own => own == capitals)
    and not could_be_short_alias
}

// Stores the keys side by side, on each system that each description is meant for.
fn check_keys(keys: [Text], separator: Char? = none, extension: Text? = none) {
  check_on(Storage { ..keynames.linux, separator, extension }, [:linux], keys)
  check_on(Storage { ..keynames.macos, separator, extension }, [:macos], keys)
  check_on(Storage { ..keynames.windows, separator, extension }, [:windows], keys)
  check_on(Storage { ..keynames.portable, separator, extension }, System.all, keys)
}

fn check_on(description: Storage, systems: [System], keys: [Text]) {
  codec = Codec.new(description)
  for system in systems {
    var files = Set<Text>(), folders = Set<Text>()
    for key in Set.of(keys) {
      path = codec.encode(key)
      expect path.split('/').filter(name => not system.accepts(name)) == []

      compared = system.compared(path)
      expect files.add(compared)
      for at, byte in compared.bytes {
        if byte == '/' { folders.add(compared[..at]) }
      }
    }

    expect not files.has_any(folders)
  }
}

// The names of the systems' own files and devices, in capitals and in small letters.
fn special_names() -> List<Text> {
  names = all_devices() + ntfs_files + explorer_files + finder_files + ["PROGRA~1", "-rf"]
  names + names.map(name => name.lower_ascii())
}

test "each special name would be refused as it is" {
  for name in special_names() { expect System.all.any(system => not system.accepts(name)) }
}

test "no key gets a special name, whatever follows it" {
  for ending in all_texts([".", " ", "txt", ":"], 3) {
    check_keys(special_names().map(name => name + ending))
  }
}

test "no piece of a long key gets a special name, and nor does the file inside it" {
  for before in [0, 253, 254, 255] {
    for after in ["", ".{"x".repeat(300)}"] {
      check_keys(special_names().map(name => "x".repeat(before) + name + after))
    }
  }
}

test "no part of a key that has a separator gets a special name" {
  for ending in all_texts([".", " ", "txt"], 2) {
    names = (special_names() + ["", ".", "x".repeat(254)]).map(name => name + ending)
    check_keys(names + names.map(name => "{name}/{name}"), separator: '/')
  }
}

test "no file gets a special name from its extension, however long its key is" {
  separator = each(some('/'), none)
  extension = each(".db", ".ini", ".bin")
  stems = special_names().map(name => Text(name.cut_last('.').0))
  for before in [0, 248, 249, 250, 251, 252, 253, 254, 255] {
    check_keys((stems + [""]).map(stem => "x".repeat(before) + stem), separator, extension)
  }
}

test "each ASCII character can start a name, be inside it or end it" {
  for before in [0, 1, 253, 254, 255] {
    for after in ["", "1"] {
      check_keys(List.filled_by(128, code => "{"x".repeat(before)}{Char(u8(code))}{after}"))
    }
  }
}

test "keys that differ only in case or normal form are kept apart" {
  check_keys(all_texts(["e", "E", "é", "É", "\u{301}", "s", "ß", "ſ", "k", "\u{212a}"], 3))
}

test "any keys can be stored together on each system" (words: List<Word>, texts: List<Text>) {
  check_keys(words.map(word => text_of(word)) + texts)
}
