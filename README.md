# keynames
A Stet package that turns any key into a legal file path, and the path back into exactly that key. It's for caches and sync tools that store keys as file names, and later need them back from a directory listing.

Add it with `stet add DIR local/keynames`, and then:

```stet
import local/keynames { Codec }

fn main() {
  codec = Codec.new(keynames.portable)
  path = codec.encode("Reports/Q3: DRAFT.txt")
  Console.print(path)  // ^reports%2f^^q3%3a draft^.txt

  // These are the paths of the files in your folder, with "/" between names. Leave out folders.
  listing = codec.decode_listing([path, ".DS_Store"])
  for entry in listing.entries { Console.print("key: {entry.key.utf8_lossy()}") }
  for stray in listing.strays { Console.print("stray: {stray}") }
}
```

| Call | What it does |
|-|-|
| `Codec.new(storage)` | Makes a codec for a storage system. It fails if the storage allows too little to spell every key, the separator isn't ASCII, or the extension can't be used. |
| `encode(key)` | Returns the relative path for a key, which is any text or bytes. A slash in it is escaped, unless that's the separator, and either way `a` and `a/b` can both be files. If a key is long or has a separator in it, its path has folders, which you have to create. |
| `decode(path)` | Returns the key's bytes, or none if `encode` couldn't have produced the path. |
| `decode_text(path)` | The same, for a program whose keys are all text. |
| `decode_listing(paths)` | Sorts files into `entries`, which have a `path` and a `key`, and `strays`. |
| `folder_of(prefix)` | Returns the folder that holds exactly the keys that start with a prefix, with no slash on the end. It's none unless the prefix ends with the separator. |
| `folder_kind(path)` | Says whether a folder is a prefix's (`:prefix(bytes)`), a piece of a long name that you have to enter (`:piece`), or one that you can skip (`:foreign`). |

A *stray* is a file whose path `encode` couldn't have produced. **Report strays or set them aside, and don't delete them,** since one may be a key's file under another spelling. Under `portable`, the file of the key `café` is a stray once it's listed in NFD, as it is after a copy through HFS+. With the separator `/`, so is `photos/a.jpg` when it's listed as `Photos/a.jpg`.

The package touches no files itself. demo/main.stet is a small cache that does:

    stet build demo/main.stet -o tmp/demo
    tmp/demo tmp/cache README.md nul.txt a a/b

## Keys that are paths
With a separator, a key's folders are real folders. So a sync tool can list, rename or delete all the keys under a prefix without decoding the others:

```stet
import io
import local/keynames { Codec, Storage }

fn main() {
  codec = Codec.new(Storage { ..keynames.portable, separator: '/' })
  store = io.Folder.open_or_create("store")
  for key in ["photos/2026/beach.jpg", "drafts/v1.2/Notes", "trash/old.txt", "trash"] {
    path = codec.encode(key)  // The first is its own path.
    make_parents(store, path)
    store.save(path, "contents")
  }

  // Rename each key that starts with drafts/, and delete each one that starts with trash/.
  renamed = folder_of(codec, "Reports/2026/")
  make_parents(store, renamed)
  store.rename_new(folder_of(codec, "drafts/"), renamed)
  delete_keys(codec, store, folder_of(codec, "trash/"))

  // Walk the store, and stay out of folders like .git.
  for entry in store.walk(enter: path => codec.folder_kind(path) is not :foreign) {
    if entry.stat.kind is :file {
      if codec.decode_text(entry.name) is some(key) { Console.print("key: {key}") }
    } else if codec.folder_kind(entry.name) is :prefix(prefix) {
      Console.print("prefix: {prefix.utf8_lossy()}")
    }
  }
}

// Removes the keys' files in a folder, and each folder that this leaves empty. The rest stays.
fn delete_keys(codec: Codec, store: io.Folder, folder: Str) {
  // Start at the top, since where case is ignored, opening trash could open a foreign Trash.
  entries = store.walk(enter: path => {
    (is_within(path, folder) or is_within(folder, path)) and codec.folder_kind(path) is not :foreign
  })

  // In reverse, a folder comes after all that's in it.
  for entry in reverse entries {
    path = entry.name
    if not is_within(path, folder) { continue }
    match entry.stat.kind {
      :file if codec.decode(path) is not none => store.remove(path)
      :folder if codec.folder_kind(path) is not :foreign => _ = store.remove_folder_if_empty(path)
      else => Console.print("kept: {path}")
    }
  }
}

fn is_within(path: Str, folder: Str) -> Bool { path == folder or path.starts_with("{folder}/") }

fn folder_of(codec: Codec, prefix: Str) -> Text {
  codec.folder_of(prefix) else panic("a prefix has to end with the separator")
}

fn make_parents(store: io.Folder, path: Str) {
  if path.cut_last('/') is (parent, some(_)) { store.make_folders(parent) }
}
```

Deleting a prefix removes its keys' files, and each folder that this leaves empty, up to the prefix's own. Each stray and foreign folder in it stays, and the tool prints `kept: ` and its path. Renaming a prefix takes them along.

A foreign folder with an ordinary name, such as `build`, is the right spelling of the prefix `build/`, so it isn't called foreign. So `trash/build/out.o` is a key's file whoever wrote it, and is deleted.

**Adding a separator makes a new description,** and so does changing it. Under the new one, old files may be strays or read as other keys. With `/`, the old `a%2fb.txt` is a stray, and so is any file without a dot. To move a store over, decode each path with the old description and encode its key with the new one, into another folder.

## Files with an extension
With an extension, every key's file ends with it, and any other file is a stray:

```stet
codec = Codec.new(keynames.Storage { ..keynames.portable, extension: ".json" })
path = codec.encode("user42")  // user42.json
listing = codec.decode_listing([path, "notes.txt"])  // The key user42, and the stray notes.txt.
```

An extension is a dot and then one to eight small ASCII letters or digits. Where names are listed in capitals, it's written in capitals. `Codec.new` refuses these:

| Failure | When |
|-|-|
| `:extension_malformed` | It has any other form, as `json`, `.JSON` and `.tar.gz` do. |
| `:extension_too_long` | It isn't shorter than `max_name_bytes`. |
| `:extension_forbidden(c)` | The storage forbids one of its characters, or its last one at the end of a name. |
| `:extension_ends_with_mark(c)` | Its last letter stands in for `+`, or for `%` where there's a separator, so a file could have a folder's name. That takes a storage that rules out nearly all punctuation as marks. Add the letter to `forbidden_first`, and the next spare mark is used. |

**Adding an extension makes a new description,** and so does changing it. Under the new one, old files are strays or read as other keys. With `.json`, the old `user42` is a stray, and the old `report.json` is the key `report`. If you've been adding `.json` to your keys yourself, move the store over as above, taking it off each key, since some paths differ: the key `DRAFT.json` was `^^draft^.json`, and `DRAFT` is now `^^draft.json`.

## Describing a storage
Use `linux`, `macos`, `windows` or `portable`, which suits all three.

**`linux` and `windows` take names that start with a dot for keys.** Under them, the key `.git` is its own path. Git silently skips a file of that name, so a store that's kept in git loses that key. And another program's `.nfs0001` passes for a key. These two also forbid a dot in front, as `macos` and `portable` do, and still forbid all that `linux` and `windows` did:

```stet
const linux_no_dot = keynames.Storage { ..keynames.linux, forbidden_first: "." }
const windows_no_dot = keynames.Storage { ..keynames.windows, forbidden_first: " $." }
```

Under both, the key `.git` is `+.git`, and the files `.git`, `.DS_Store` and `.nfs0001` are strays. **Each is a new description,** under which an old file whose name starts with a dot is a stray, so move a store over as above.

You can also write your own:

```stet
storage = keynames.Storage { forbidden: "#?", reserved_names: ["index"], max_name_bytes: 143 }
```

| Field | Default | Meaning |
|-|-|-|
| `forbidden` | none | Characters that no name may contain |
| `forbidden_first`, `forbidden_last` | none | Characters that no name may start or end with |
| `reserved_names` | none | Names that can't be used |
| `reserved_stems` | none | Names that can't be used even with an extension, like `nul` on Windows |
| `case` | `:ignored` | `:sensitive`, `:ignored`, or `:uppercased` if names are listed in capitals |
| `non_ascii` | `:normalization_ignored` | `:exact`, `:normalization_ignored` (APFS), `:decomposed` (HFS+) or `:forbidden` |
| `max_name_bytes` | 255 | The limit on each name. The whole path has none, and grows with the key. |
| `separator` | none | One ASCII character, such as `'/'` or `':'`, that splits keys into folders. No ready-made description has one. |
| `extension` | none | What every file's name ends with, such as `".json"`. No ready-made description has one. |

A storage that also limits whole paths will refuse those of long keys. On Linux, a plain `open` refuses the path of a 4,200-byte key, and where Windows keeps its limit of 260 characters, nearly any key that needs a folder is too long.

A forbidden character is matched exactly, and not in its other cases or normal forms. With `Z` forbidden, the key `Z` is `^z`. With `é` forbidden and names decomposed, `e` and a combining accent are still written.

Where case is ignored, a reserved name is matched by its capitals, its small letters and its full case folding. So reserving `ß` also reserves `ss`, and reserving `İ` also reserves `i`.

**Keep the description the same for as long as you keep the files.** Under another one, they may be strays, or may read as other keys.

Under the same description a key's path never changes, unless you reserve a name with a character that Unicode hasn't assigned. Reserved names are folded by the toolchain's Unicode library, now version 17, so a later one could make such a name match a key, and change that key's path. No ready-made description has one.

Give the cache a folder of its own. A foreign file with an ordinary name, such as `notes.txt`, is the right spelling of the key `notes.txt`, so it isn't a stray. An extension narrows that to the files that end with it.

## How keys are spelled
These are the paths under `portable`.

| Key | Path | Why |
|-|-|-|
| `notes (東京).txt` | `notes (東京).txt` | Most visible characters are kept. NOTES.md says which aren't. |
| `a/b?` | `a%2fb%3f` | Any other byte is `%` and two hex digits. |
| `বাংলা` | `বাংলা` | Vowel signs and tone marks are kept, unless the storage would join or swap them. |
| `ReadMe` | `^read^me` | Where case is ignored, `^` marks a capital. |
| `MAX_SIZE.md` | `^^max_size^.md` | Three or more capitals in a row start with `^^`, and end with `^` or the key. |
| `nul.txt` | `+nul.txt` | `+` goes before a name that's reserved or starts badly. |
| 300 times `a` | `aaa…a+/aa…a` | A long key is spread over folders, whose names end with `+`. |
| the empty key | `+` | |

With a separator, a key is split into parts, which may be empty. The last is the file, and the others are folders. Each part is spelled as a whole key is above. These are the paths under `portable` with `/`.

| Key | Path | Why |
|-|-|-|
| `photos/2026/beach.jpg` | `photos/2026/beach.jpg` | Ordinary paths stay as they are. |
| `a/b` | `a/b%` | A file's name with no dot ends with `%`, so `a` can be a file too. |
| `v1.2/notes.txt` | `v1.2%/notes.txt` | So does a folder's name that has a dot. |
| `etc./a.` | `etc%2e/a%2e%` | An escaped dot is no dot. |
| `.git/config` | `+.git%/config%` | A name is judged with its `%` on, and then gets `+` if it needs one. |
| `/a.txt` | `+/a.txt` | An empty part is `+` as a folder. |
| `a/` | `a/%` | As a file, it's `%`. |
| 255 times `a` | `aaa…a+/a%` | The `%` counts toward the limit. Only a long part's last name can have it, going by the dots in that name. |

With an extension, a key's path is the same with the extension on the end, unless that would make the file's name reserved or too long. These are the paths under `portable` with `.json`.

| Key | Path | Why |
|-|-|-|
| `report.json` | `report.json.json` | It's always added. |
| `DRAFT` | `^^draft.json` | It's no part of the key, so capitals need no closing mark. |
| the empty key | `+.json` | |
| `v1.2/Notes`, with `/` | `v1.2%/^notes.json` | The file never gets `%`, and folders don't get the extension. |
| `thumbs`, with `.db` instead | `+thumbs.db` | A name that the extension makes reserved gets `+`. |
| 251 times `a` | `aaa…a+/+.json` | One that it makes too long becomes a folder, which holds as much as it can. The file has what's left, or `+` if that's nothing. |
| 255 times `a` | `aaa…a+/a.json` | |

If the storage forbids `%`, `^` or `+`, another character takes its place.

Where normalization is ignored, a character is kept if NFC wouldn't change it together with all that's been kept since the last escape. Where names are decomposed, the same goes for NFD. So U+09BE is kept after most letters, and escaped after U+09C7, which NFC would join it to. This is decided on the characters as they're written, without capital marks, and before a long key is cut into names.

There's one limit. Where normalization is ignored, an accent from U+0300 to U+036F that can join some character is always escaped, since it could join a hex digit or a mark. So `q` and U+0301 is `q%cc%81`. An accented letter that's one character, such as `é`, is kept.

## What's proved
These hold for every key, under every description that `Codec.new` accepts, with or without a separator or an extension. The claims are in proved.stet and keynames.stet.

Getting keys back:
- A key's path decodes to exactly that key. `decode_text` gives the same key as text, or none if it isn't UTF-8.
- No other path decodes to that key. This is checked on every call: `decode` encodes the key again and compares.
- `decode_listing` makes an entry of each path that decodes, and a stray of each other one, and keeps their order.
- With an extension, every key's path ends with it, and no path without it decodes. It's in capitals where names are listed in capitals.

Storing them:
- No name in a path is empty, `.`, `..` or too long, or has a character where it's forbidden.
- No name is reserved or has a reserved stem. That's proved for one form of each reserved name: the one in the case and normal form that paths are written in. Its other forms are only tested.
- Two keys never share a file, even where case is ignored.
- One key's file is never another key's folder, even where case is ignored.

Folders:
- A prefix has a folder if it ends with the separator, and not otherwise.
- That folder holds the file of every key that starts with the prefix, and of no other key, even where case is ignored.
- The path of a prefix followed by any key is the prefix's folder, a slash, and that key's own path.
- `folder_kind` gives a prefix's folder its prefix back, and calls no folder in any key's path foreign.
- It gives a prefix for no other path. This is checked on every call: it works out the prefix's folder again and compares.

And for any input:
- Each of the seven calls finishes, and can't panic, short of running out of memory.
- `Codec.new` refuses an extension that isn't a dot and one to eight small ASCII letters or digits.
- It accepts a description that meets all of these:
  - The limit is 3 bytes or more.
  - The hex digits, `%`, `+` and `^` aren't forbidden.
  - No reserved name or stem starts with `%`, `+` or `^`, once the package has folded and normalized it.
  - Any separator is ASCII.
  - Any extension has the right form, is shorter than the limit, and has no character where it's forbidden.

Where the proofs stop:
- **Normalization is only tested.** A storage such as APFS takes `é` and `e` with a combining accent to be the same name. The proofs about sharing a file or a folder don't cover that, so under `macos`, `portable` and the default description, those rules rest partly on tests.
- **A path has to come back byte for byte.** If a listing shows a key's file in another case or normal form, it's a stray, and its folder may be called foreign.
- **Ignoring case means one of five ways:** ignoring it in ASCII alone, or in any script by lowercasing each character, uppercasing each one, or Unicode's simple or full folding. Those proofs need the package's tables of letters to agree with the unicode library's, which proved.tests checks for every character.
- **The unicode library is trusted** to be right about case and normal forms.

## What's only tested
- That paths stay distinct under normalization, alone or with case ignored too, and are listed unchanged. Every character is tried against Unicode 17, and generated keys are stored on a model of the storage.
- That a prefix's folder holds just its keys under normalization too. Short and generated keys are compared as that model would compare them.
- Which of the other folders are pieces and which are foreign. Every short path of a few characters is compared with a plain version of the rule.
- That each visible character that's escaped has its reason here or in NOTES.md. Every one is tried under the ready-made descriptions and eight others.
- That a character is escaped only for a join or a swap that would happen. Every pair of marks is tried against Unicode 17, and so is each character that can join another, after nearly every character. Apart from Hangul, each pair that joins is also tried with every mark between.
- That a reserved name is matched in all its cases and normal forms, under six ways of ignoring case. Each character that has another form is tried as a reserved name, apart from most Hangul syllables, and so are short runs of letters and accents.
- That an extension changes nothing else in a path unless the storage would refuse it, and no answer about folders. Short and generated keys are compared with their paths and folders without one.
- The spellings in the tables above, how few marks capitals take, which spare marks are used, which of the other descriptions are refused, and the reason that each refusal gives.
- That the format stays the same from one version to the next, and so that a description without an extension gives the paths that it always did. tests/format.tests pins the ready-made descriptions, the defaults, the spare marks and every character's spelling. tests/plain_format.tests compares paths with a second, plain version of the format.
- That a key of one letter and a million marks is encoded and decoded in good time, and so is one of a million separators. A folder that's a million deep is found and recognized in good time too.
- That a program can be released with its codec in a constant. test/release.sh tries the ready-made descriptions, the default one and some that use every field.
- That the sync tool above deletes just its keys' files and their empty folders. test/sync.sh runs it on real files, with keys, strays and links in each kind of folder.
- That the four ready-made descriptions suit their systems. tests/systems.tests judges their paths by each system's rules, written out separately. Those rules weren't checked on macOS or Windows: paths have only been tried on a real Linux file system.
