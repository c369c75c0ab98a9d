# Reviews

## 2027-01-08, at af6ca6d
**No bug found.**

### What was tried
All of it went through a separate program that added the package with `stet add`. Real files were only tried on Linux.

- 1.7 million generated keys under nearly 4,000 descriptions, with limits from 3 bytes up, spare marks, reserved names, and separators and extensions that are marks, dots or letters. Each path matched a separate model of the format that calls Python's own NFC and NFD. Each was legal and decoded to its key, none clashed once folded and normalized, and each prefix's folder gave its prefix back. A path with a small edit was a stray, or the exact path of another key.
- 100,000 keys without an extension, against the commit before extensions (84cdb40). `encode`, `decode`, `folder_of` and `folder_kind` gave the same answers.
- Keys of ten kinds at 0.5 MB and 2 MB, under the smallest, the usual and the largest limit. Time stayed in proportion, and no run took 0.3 s. A listing of a million paths took 0.4 s, and 20,000 keys against 20,000 reserved names and stems took 0.5 s.
- Malformed extensions, limits below 3, and paths of a million slashes, marks or pieces.
- README.md's two programs, each run twice. The sync tool's second run stops at the rename, and overwrites nothing.
- The demo, with a repeated key, a 5,000-byte key, a link, names that aren't UTF-8, and one cache inside another.

### Known gaps, for the owner to decide
README.md or NOTES.md names each of these, so none is a bug. Each was tried, and could hurt a user.

1. **A key's own file is a stray if it's listed in another normal form or case.** Under `macos` and `portable`, the key `café` is written with `é`, and the same name listed in NFD is a stray. That's what a copy through HFS+ would give. With `/`, the key `photos/a.jpg` would land in a folder `Photos` that's already there, where case is ignored. `Photos` is foreign and `Photos/a.jpg` is a stray. A tool that deletes strays would delete these files. Should README.md warn against that? Only NOTES.md gives the rule.
2. **Someone else's file can pass for a key.** Under `portable` with `.json`, `package.json` is the key `package`, and `a (1).json` is `a (1)`. Under `linux`, `.DS_Store` and `.nfs0001` are keys, and with `.json` so is macOS's `._a.json`. With `/`, a foreign `build/out.o` is a key too. A cache that evicts them deletes files that it didn't write.
3. **Deleting a prefix's folder deletes the strays in it.** README.md's sync tool removed `trash/Mine.txt` without a word.
4. **Nothing shows that the description has changed.** With `.json` added, the old `report.json` is read as the key `report`, so a cache would answer with another key's contents.
5. **A whole path has no limit, and escapes make it long.** A plain `open` refused a 5,000-byte key's path. Under `portable`, 339 times 🥰 reaches Linux's 4,096 bytes, and 85 times reaches macOS's 1,024, which README.md doesn't mention.
6. **`portable` leaves `pagefile.sys` and `system volume information` as they are.** They'd clash with Windows' own if the store were the top of a drive.

The other gaps that are named behave as described, and seem harmless: `c++` is a piece, a forbidden character's other case or normal form is written, an accent after `q` is escaped, and reserved names are folded by the toolchain's Unicode version.

## 2027-01-08, a second review, at f2264ab
**One bug, which makes names unreadable and loses no data.**

### Bug: every Cherokee letter is escaped where case is ignored
- **Input.** `encode("ᏣᎳᎩ")` (U+13E3 U+13B3 U+13A9), and the same word in small letters, `ꮳꮃꭹ` (U+ABB3 U+AB83 U+AB79). It's the same under `portable`, `macos`, `windows` and the default description.
- **Right answer.** `^^ꮳꮃꭹ` and `ꮳꮃꭹ`, as `ЖУК` is `^^жук`. SPEC.md keeps as much readable as it can, and README.md says that NOTES.md names the visible characters that aren't kept. No rule there covers these. They're in Unicode 9, normalization leaves them alone, and their cases are 86 simple pairs that no other character maps to. The small letters stay distinct when they're lowercased, uppercased or folded. Osage and Old Hungarian, whose pairs are as new, are kept.
- **What it did.** It gave `%e1%8f%a3%e1%8e%b3%e1%8e%a9` and `%ea%ae%b3%ea%ae%83%ea%ad%b9`. All 172 letters are escaped, so no Cherokee word can be read in a listing, and a key of 29 letters needs a folder. The keys do decode.
- **For the owner.** The right answer changes these keys' paths, which rule 6 forbids unless you allow it.

### What was tried
This looked where the first review didn't. It used a separate program that added the package, and real files only on Linux.

- Each of the 127,736 visible characters of Unicode 9 under the four ready-made descriptions, asking of each escape whether a documented rule calls for it. Only Cherokee had none.
- 1.2 million real phrases from the translations of 184 locales, under `portable`. Each came back, and none clashed with another of its locale once folded and normalized.
- 36 real stores, with three separators, with and without extensions. Each took up to 100 random saves, folder renames and folder deletes, and then matched a plain map of its keys. Each was also copied through tar, zip and git. Only git left anything out (gap 8).
- The demo killed 200 times as it ran, four copies of it writing to one folder at once, and keys of 130,000 bytes. No key was lost or invented. The slowest, some 1,500 folders deep, took 14 s.
- 210,000 calls under 300 descriptions, with byte order marks, bad UTF-8 and characters beyond U+FFFF. The native, development, JavaScript and WebAssembly builds gave the same answers, and time stayed in proportion in the last two.
- Keys of 50 MB, which took under 5 s and at most 1 GB to encode and decode.
- `stet prove deps` in that program, and `stet release` of README.md's two programs. All pass, once the sync tool's folder is listed in package.stet.

### More gaps, for the owner to decide
None of these breaks a rule. They're numbered on from the first review's.

7. **Under `linux` with no extension, a crash can leave a false key.** A killed `io.Folder.save`, which README.md uses, leaves a file such as `.k128.956562d65d613b23.saving~`. The 200 kills left 18. That name decodes as a key, so giving the cache a folder of its own doesn't prevent it. It's a stray under the other three descriptions, or with `.json`.
8. **Under `linux` and `windows`, a key's file can be named `.git`.** The keys `.git` and, with `/`, `sub/.git` are their own paths. `git add` skips those files without a word, so a store that's kept in git loses them. `macos` and `portable` write `+.git`.
9. **Everyday Turkish and Greek get escapes where case is ignored,** mostly for `ı`, `İ` and `ς`, as NOTES.md's rule on simple pairs says. A letter or an accent was escaped in 42% of the Turkish phrases and 39% of the Greek. `Kırmızı` is `^k%c4%b1rm%c4%b1z%c4%b1`. If you allow paths to change for Cherokee, that's the time to settle these too.
10. **A program that keeps its codec in a constant can't be released.** `const names: Codec = Codec.new(keynames.portable)` builds and runs, but `stet release` says that the claim at alphabet.stet:26 isn't proved for it. Making the codec in a function works. Whether the package or the toolchain is at fault wasn't settled.

## Settled since
Gaps 3 and 10 are mended, and README.md warns of gaps 1 and 8. The owner keeps Cherokee escaped, and the letters of gap 9 too, and NOTES.md gives the reasons. The other gaps stay as they are.
