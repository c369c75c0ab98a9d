# keynames
This Stet package turns any key into a legal file path, and turns the path back into exactly that key. It's for caches and sync tools that store keys as file names, and later need them back from a directory listing. A key is any text or bytes.

You describe your storage system, or choose a ready-made description, and make a `Codec` from it. The codec works out paths and keys, and touches no files itself.

## Getting started
These commands make a program and add the package to it. `DIR` is the folder that this page is in.

```sh
stet new cache tool empty
cd cache
stet add DIR local/keynames
```

Each example on this page is a whole program, and is followed by what it prints. Put one in src/main.stet, and run it with `stet run`.

```stet
import local/keynames { Codec }

fn main() {
  codec = Codec.new(keynames.portable)
  path = codec.encode("Reports/Q3: DRAFT.txt")
  Console.print(path)

  // These are the paths of the files in your folder, with "/" between names. Leave out folders.
  listing = codec.decode_listing([path, ".DS_Store"])
  for entry in listing.entries { Console.print("key: {entry.key.utf8_lossy()}") }
  for stray in listing.strays { Console.print("stray: {stray}") }
}
```

```text
^reports%2f^^q3%3a draft^.txt
key: Reports/Q3: DRAFT.txt
stray: .DS_Store
```

A *stray* is a file whose path `encode` couldn't have produced. **Report strays or set them aside, and don't delete them,** since one may be a key's file under another spelling. Under `portable`, the file of the key `café` is a stray once it's listed with its accent as a separate character, as it is after a copy through HFS+. If keys are split into folders at `/`, so is `photos/a.jpg` when it's listed as `Photos/a.jpg`.

**Give your keys a folder of their own.** Someone else's file with an ordinary name, such as `notes.txt`, is the right spelling of the key `notes.txt`, so it isn't a stray. If your description has an extension, that only goes for the files that end with it.

A key's path may have folders in it, which you have to create. demo/main.stet is a small cache that does so, saves a file for each key, and reads the keys back from the listing. Run these commands in `DIR` to try it:

```sh
stet build demo/main.stet -o tmp/demo
tmp/demo tmp/cache README.md nul.txt a a/b
```

## Describing a storage
The ready-made descriptions are `linux`, `macos`, `windows` and `portable`, which suits all three. You can also write your own:

```stet
import local/keynames { Codec, Storage }

fn main() {
  codec = Codec.new(Storage { forbidden: "#?", reserved_names: ["index"], max_name_bytes: 143 })
  for key in ["index", "why?"] { Console.print(codec.encode(key)) }
}
```

```text
+index
why%3f
```

| Field | Default | Meaning |
|-|-|-|
| `forbidden` | none | No name may contain these characters. |
| `forbidden_first`, `forbidden_last` | none | No name may start, or end, with these characters. |
| `reserved_names` | none | These names can't be used. |
| `reserved_stems` | none | These names can't be used even with an extension, like `nul` on Windows. |
| `case` | `:ignored` | It's `:sensitive`, `:ignored`, or `:uppercased` if names are listed in capitals. |
| `non_ascii` | `:normalization_ignored` | It's `:exact`, `:normalization_ignored` (APFS), `:decomposed` (HFS+) or `:forbidden`. |
| `max_name_bytes` | 255 | No name may be longer than this. |
| `separator` | none | This ASCII character, such as `'/'` or `':'`, splits keys into folders. No ready-made description has one. |
| `extension` | none | Every file's name ends with this, such as `".json"`. No ready-made description has one. |

*Normalization* is how Unicode treats `é` and an `e` followed by a combining accent as the same text. Its form NFC joins the two into one character, and its form NFD keeps them apart.

A forbidden character is matched exactly, and not in its other cases or normal forms. With `Z` forbidden, the key `Z` is `^z`. With `é` forbidden and names decomposed, `e` and a combining accent are still written.

Where case is ignored, a reserved name is matched by its capitals, its small letters and its full case folding. So reserving `ß` also reserves `ss`, and reserving `İ` also reserves `i`.

### A whole path has no limit
The package limits each name, but a path grows with its key, and a storage that limits whole paths will refuse a long one. On Linux, a plain `open` refuses a path of 4,096 bytes or more, counting any folder that you put in front. Escapes can make a path three times the size of its key: under `portable`, 339 times 🥰 is a key of 1,356 bytes, and its path has 4,100. Where Windows keeps its limit of 260 characters, nearly any key that needs more than one name is too long.

### Names that start with a dot
**`linux` and `windows` take names that start with a dot for keys.** Under them, the key `.git` is its own path. Git silently skips a file of that name, so a store that's kept in git loses that key. And another program's `.nfs0001` passes for a key. The two descriptions below also forbid a dot in front, as `macos` and `portable` do, and still forbid all that `linux` and `windows` do. Under both, the files `.git`, `.DS_Store` and `.nfs0001` are strays.

```stet
import local/keynames { Codec }

const linux_no_dot = keynames.Storage { ..keynames.linux, forbidden_first: "." }
const windows_no_dot = keynames.Storage { ..keynames.windows, forbidden_first: " $." }

fn main() {
  for storage in [linux_no_dot, windows_no_dot] { Console.print(Codec.new(storage).encode(".git")) }
}
```

```text
+.git
+.git
```

### Changing a description
**Keep the description the same for as long as you keep the files.** Under another one, they may be strays, or may read as other keys. Any change makes another description, including these:

- You add or change a separator. With `/`, the old `a%2fb.txt` is a stray, and so is any file without a dot.
- You add or change an extension. With `.json`, the old `user42` is a stray, and the old `report.json` is the key `report`.
- You switch to `linux_no_dot` or `windows_no_dot`. An old file whose name starts with a dot is then a stray.

To move a store over, decode each path with the old description and encode its key with the new one, into another folder. If you've been adding `.json` to your keys yourself, take it off each key as you go. You still have to move the store, since some paths differ: the key `DRAFT.json` was `^^draft^.json`, and `DRAFT` is now `^^draft.json`.

Under the same description a key's path never changes, unless you reserve a name with a character that Unicode hasn't assigned. Reserved names are folded by the toolchain's Unicode library, now version 17, so a later one could make such a name match a key, and change that key's path. No ready-made description has one.

## How keys are spelled
The package sets aside up to three characters, which are called *marks*. If the storage forbids one, a spare character takes its place.

- `%` starts an *escape*, which is a byte that's written as two hex digits.
- `^` says which letters are capitals. It's only used where case is ignored.
- `+` stands for nothing. It goes in front of a name that's reserved or starts with a forbidden character. It also ends each *piece*, which is a folder that holds as much as fits of a name that's too long.

These are some paths under `portable`.

| Key | Path | Why |
|-|-|-|
| `notes (東京).txt` | `notes (東京).txt` | Most visible characters are kept. NOTES.md says which aren't. |
| `a/b?` | `a%2fb%3f` | Any other byte is escaped. |
| `বাংলা` | `বাংলা` | Vowel signs and other combining characters are kept, unless the storage would join or swap them. |
| `ReadMe` | `^read^me` | A `^` goes before each capital. |
| `MAX_SIZE.md` | `^^max_size^.md` | Three or more capitals in a row start with `^^`, and end with `^` or the key. |
| `nul.txt` | `+nul.txt` | Windows reserves this name. |
| 300 times `a` | 254 times `a`, then `+/`, then 46 times `a` | A long key is spread over pieces and a file. |
| the empty key | `+` | A name can't be empty. |

Where normalization is ignored, a character is kept if NFC wouldn't change it together with all that's been kept since the last escape. Where names are decomposed, the same goes for NFD. So U+09BE is kept after most letters, and escaped after U+09C7, which NFC would join it to. This is decided on the characters as they're written, without the marks for capitals, and before a long key is cut into names.

There's one exception. Where normalization is ignored, an accent from U+0300 to U+036F that can join some character is always escaped, since it could join a hex digit or a mark. So `q` and U+0301 is `q%cc%81`. An accented letter that's one character, such as `é`, is kept.

## Keys that are paths
With a separator, a key is split into *parts*, which may be empty. The last is the file, and the others are real folders. Each part is spelled as a whole key is above. These are some paths under `portable` with the separator `/`.

| Key | Path | Why |
|-|-|-|
| `photos/2026/beach.jpg` | `photos/2026/beach.jpg` | Ordinary paths stay as they are. |
| `a/b` | `a/b%` | A file's name with no dot ends with `%`, so `a` can be a file too. |
| `v1.2/notes.txt` | `v1.2%/notes.txt` | A folder's name that has a dot ends with `%` too. |
| `etc./a.` | `etc%2e/a%2e%` | An escaped dot doesn't count as a dot. |
| `.git/config` | `+.git%/config%` | A name is judged with its `%` on, and then gets `+` if it needs one. |
| `/a.txt` | `+/a.txt` | An empty part is `+` as a folder. |
| `a/` | `a/%` | As a file, it's `%`. |
| 255 times `a` | 254 times `a`, then `+/a%` | The `%` counts toward the limit. Only a long part's last name can have it, going by the dots in that name. |

A *prefix* is the start of a key, such as `photos/2026/`. One that ends with the separator has a folder, which holds exactly the keys that start with it. A folder that's neither a prefix's nor a piece is *foreign*, and has no key's file in it.

## Files with an extension
With an extension, every key's file ends with it, and any other file is a stray. An extension is a dot and then one to eight small ASCII letters or digits. Where names are listed in capitals, it's written in capitals.

```stet
import local/keynames { Codec, Storage }

fn main() {
  codec = Codec.new(Storage { ..keynames.portable, extension: ".json" })
  Console.print(codec.encode("user42"))
  for path in ["user42.json", "notes.txt"] { Console.print(codec.decode_text(path) else "a stray") }
}
```

```text
user42.json
user42
a stray
```

A key's path is the one that it has without an extension, with the extension on the end, unless that would make the file's name reserved or too long. These are some paths under `portable` with `.json`.

| Key | Path | Why |
|-|-|-|
| `report.json` | `report.json.json` | The extension is always added. |
| `DRAFT` | `^^draft.json` | It doesn't belong to the key, so the capitals need no closing `^`. |
| the empty key | `+.json` | The key keeps its `+`. |
| 251 times `a` | 251 times `a`, then `+/+.json` | A name that the extension makes too long becomes a piece. The file has `+` if nothing is left. |
| 255 times `a` | 254 times `a`, then `+/a.json` | Otherwise the file has what's left. |

A name that the extension makes reserved gets `+`, so with `.db` the key `thumbs` is `+thumbs.db`. With a separator too, the file never ends with `%`, and folders don't get the extension. So with `/` and `.json`, the key `v1.2/Notes` is `v1.2%/^notes.json`.

## The calls
| Call | What it does |
|-|-|
| `Codec.new(storage)` | It makes a codec from a description, or fails for one of the reasons below. |
| `encode(key)` | It returns a key's relative path. A slash in it is escaped, unless that's the separator, and either way `a` and `a/b` can both be files. The path has folders if the key is long or has a separator in it. |
| `decode(path)` | It returns the key's bytes, or none if `encode` couldn't have produced the path. |
| `decode_text(path)` | It does the same for a program whose keys are all text. |
| `decode_listing(paths)` | It sorts files into `entries`, which have a `path` and a `key`, and `strays`. |
| `folder_of(prefix)` | It returns a prefix's folder, with no slash on the end. That's none unless the prefix ends with the separator. |
| `folder_kind(path)` | It says whether a folder is a prefix's (`:prefix(bytes)`), a piece that you have to enter (`:piece`), or one that you can skip (`:foreign`). |

| Failure of `Codec.new` | When it happens |
|-|-|
| `:name_limit_too_small` | `max_name_bytes` is under 3. |
| `:digit_forbidden(c)` | The storage forbids a hex digit inside a name or at its end. |
| `:too_few_characters` | The storage leaves too few characters to serve as marks. |
| `:separator_not_ascii` | The separator isn't ASCII. |
| `:extension_malformed` | The extension has the wrong form, as `json`, `.JSON`, `.tar.gz` and the empty text do. |
| `:extension_too_long` | The extension isn't shorter than `max_name_bytes`. |
| `:extension_forbidden(c)` | The storage forbids one of the extension's characters, or its last one at the end of a name. |
| `:extension_ends_with_mark(c)` | The extension's last letter stands in for `+`, or for `%` where there's a separator, so a file could have a folder's name. That takes a storage that rules out nearly all punctuation as marks. Add the letter to `forbidden_first`, and the next spare mark is used. |

## A sync tool
With a separator, a sync tool can list, rename or delete all the keys under a prefix without decoding the others. This one makes a folder named store, so run `stet needs --fix` first, which allows it to. Remove that folder before a second run, or the rename will refuse to overwrite what's there.

```stet
import io
import local/keynames { Codec, Storage }

fn main() {
  codec = Codec.new(Storage { ..keynames.portable, separator: '/' })
  store = io.Folder.open_or_create("store")
  for key in ["photos/2026/beach.jpg", "drafts/v1.2/Notes", "trash/old.txt", "trash"] {
    path = codec.encode(key)  // The first is its own path.
    make_parents(store, path)
    store.save(path, "contents")
  }

  // Rename each key that starts with drafts/, and delete each one that starts with trash/.
  renamed = folder_of(codec, "Reports/2026/")
  make_parents(store, renamed)
  store.rename_new(folder_of(codec, "drafts/"), renamed)
  delete_keys(codec, store, folder_of(codec, "trash/"))

  // Walk the store, and stay out of folders like .git.
  for entry in store.walk(enter: path => codec.folder_kind(path) is not :foreign) {
    if entry.stat.kind is :file {
      if codec.decode_text(entry.name) is some(key) { Console.print("key: {key}") }
    } else if codec.folder_kind(entry.name) is :prefix(prefix) {
      Console.print("prefix: {prefix.utf8_lossy()}")
    }
  }
}

// Removes the keys' files in a folder, and each folder that this leaves empty. The rest stays.
fn delete_keys(codec: Codec, store: io.Folder, folder: Str) {
  // Start at the top, since where case is ignored, opening trash could open a foreign Trash.
  entries = store.walk(enter: path => {
    (is_within(path, folder) or is_within(folder, path)) and codec.folder_kind(path) is not :foreign
  })

  // In reverse, a folder comes after all that's in it.
  for entry in reverse entries {
    path = entry.name
    if not is_within(path, folder) { continue }
    match entry.stat.kind {
      :file if codec.decode(path) is not none => store.remove(path)
      :folder if codec.folder_kind(path) is not :foreign => _ = store.remove_folder_if_empty(path)
      else => Console.print("kept: {path}")
    }
  }
}

fn is_within(path: Str, folder: Str) -> Bool { path == folder or path.starts_with("{folder}/") }

fn folder_of(codec: Codec, prefix: Str) -> Text {
  codec.folder_of(prefix) else panic("a prefix has to end with the separator")
}

fn make_parents(store: io.Folder, path: Str) {
  if path.cut_last('/') is (parent, some(_)) { store.make_folders(parent) }
}
```

```text
prefix: Reports/
prefix: Reports/2026/
prefix: Reports/2026/v1.2/
key: Reports/2026/v1.2/Notes
prefix: photos/
prefix: photos/2026/
key: photos/2026/beach.jpg
key: trash
```

Deleting a prefix removes its keys' files, and each folder that this leaves empty, up to the prefix's own. Each stray and foreign folder in it stays, and the tool prints `kept: ` and its path. Renaming a prefix takes them along.

**Someone else's folder with an ordinary name isn't called foreign.** `build` is the right spelling of the prefix `build/`, so `trash/build/out.o` is a key's file whoever wrote it, and is deleted.

## What's proved
The compiler proves these rules for every key, under every description that `Codec.new` accepts, with or without a separator or an extension. The claims are in proved.stet and keynames.stet, and `stet prove` checks them.

You get your keys back:
- A key's path decodes to exactly that key. `decode_text` gives the same key as text, or none if it isn't UTF-8.
- No other path decodes to that key. This is checked on every call: `decode` encodes the key again and compares.
- `decode_listing` makes an entry of each path that decodes, and a stray of each other one, and keeps their order.
- With an extension, every key's path ends with it, and no path without it decodes. It's in capitals where names are listed in capitals.

You can store them:
- No name in a path is empty, `.`, `..` or too long, or has a character where it's forbidden.
- No name is reserved or has a reserved stem. That's proved for one form of each reserved name: the one in the case and normal form that paths are written in. Its other forms are only tested.
- Two keys never share a file, even where case is ignored.
- One key's file is never another key's folder, even where case is ignored.

Folders match prefixes:
- A prefix has a folder if it ends with the separator, and not otherwise.
- That folder holds the file of every key that starts with the prefix, and of no other key, even where case is ignored.
- The path of a prefix followed by any key is the prefix's folder, a slash, and that key's own path.
- `folder_kind` gives a prefix's folder its prefix back, and calls no folder in any key's path foreign.
- It gives a prefix for no other path. This is checked on every call: it works out the prefix's folder again and compares.

These hold for any input:
- Each of the seven calls finishes, and can't panic, short of running out of memory.
- `Codec.new` refuses an extension that isn't a dot and one to eight small ASCII letters or digits.
- It accepts a description that meets all of these:
  - The limit is 3 bytes or more.
  - The hex digits, `%`, `+` and `^` aren't forbidden.
  - No reserved name or stem starts with `%`, `+` or `^`, once the package has folded and normalized it.
  - Any separator is ASCII.
  - Any extension has the right form, is shorter than the limit, and has no character where it's forbidden.

The proofs have these limits:
- **Normalization is only tested.** A storage such as APFS takes `é` and `e` with a combining accent to be the same name. The proofs about sharing a file or a folder don't cover that, so under `macos`, `portable` and the default description, those rules rest partly on tests.
- **A path has to come back byte for byte.** If a listing shows a key's file in another case or normal form, it's a stray, and its folder may be called foreign.
- **The proofs know five ways of ignoring case.** One only knows ASCII's letters. The others work in any script: lowercasing each character, uppercasing each one, and Unicode's simple and full folding. These proofs need the package's tables of letters to agree with the unicode library's, which proved.tests checks for every character.
- **The unicode library is trusted** to be right about case and normal forms.

## What's only tested
`stet test --scripts` runs the tests, which check these things that aren't proved.

- Paths stay distinct under normalization, alone or with case ignored too, and are listed unchanged. Every character is tried against Unicode 17, and generated keys are stored on a model of the storage.
- A prefix's folder holds just its keys under normalization too. Short and generated keys are compared as that model would compare them.
- `folder_kind` tells pieces from foreign folders. Every short path of a few characters is compared with a plain version of the rule.
- Each visible character that's escaped has its reason here or in NOTES.md. Every one is tried under the ready-made descriptions and eight others.
- A character is escaped only for a join or a swap that would happen. Every pair of combining characters is tried against Unicode 17, and so is each character that can join another, after nearly every character. Apart from Hangul, each pair that joins is also tried with every combining character between.
- A reserved name is matched in all its cases and normal forms, under six ways of ignoring case. Each character that has another form is tried as a reserved name, apart from most Hangul syllables, and so are short runs of letters and accents.
- An extension changes nothing else in a path unless the storage would refuse it, and no answer about folders. Short and generated keys are compared with their paths and folders without one.
- Keys are spelled as the tables above show, capitals take few marks, and the spare marks are used in their order.
- The other refusals happen as the table above says, and each refusal gives its reason.
- The format stays the same from one version to the next. tests/format.tests pins the ready-made descriptions, the defaults, the spare marks and every character's spelling. tests/plain_format.tests compares paths with a second, plain version of the format.
- A key of one letter and a million combining characters is encoded and decoded in good time, and so is one of a million separators. A folder that's a million deep is found and recognized in good time too.
- Each program on this page prints what's shown below it. test/readme.sh runs them as a new user would.
- A program can be released with its codec in a constant. test/release.sh tries the ready-made descriptions, the default one and some that use every field.
- The sync tool above deletes just its keys' files and their empty folders. test/sync.sh runs it on real files, with keys, strays and links in each kind of folder.
- The four ready-made descriptions suit their systems. tests/systems.tests judges their paths by each system's rules, written out separately. Those rules weren't checked on macOS or Windows: paths have only been tried on a real Linux file system.
