# Reviews

## 2027-01-08, at af6ca6d
**No bug found.**

### What was tried
All of it went through a separate program that added the package with `stet add`. Real files were only tried on Linux.

- 1.7 million generated keys under nearly 4,000 descriptions, with limits from 3 bytes up, spare marks, reserved names, and separators and extensions that are marks, dots or letters. Each path matched a separate model of the format that calls Python's own NFC and NFD. Each was legal and decoded to its key, none clashed once folded and normalized, and each prefix's folder gave its prefix back. A path with a small edit was a stray, or the exact path of another key.
- 100,000 keys without an extension, against the commit before extensions (84cdb40). `encode`, `decode`, `folder_of` and `folder_kind` gave the same answers.
- Keys of ten kinds at 0.5 MB and 2 MB, under the smallest, the usual and the largest limit. Time stayed in proportion, and no run took 0.3 s. A listing of a million paths took 0.4 s, and 20,000 keys against 20,000 reserved names and stems took 0.5 s.
- Malformed extensions, limits below 3, and paths of a million slashes, marks or pieces.
- README.md's two programs, each run twice. The sync tool's second run stops at the rename, and overwrites nothing.
- The demo, with a repeated key, a 5,000-byte key, a link, names that aren't UTF-8, and one cache inside another.

### Known gaps, for the owner to decide
README.md or NOTES.md names each of these, so none is a bug. Each was tried, and could hurt a user.

1. **A key's own file is a stray if it's listed in another normal form or case.** Under `macos` and `portable`, the key `café` is written with `é`, and the same name listed in NFD is a stray. That's what a copy through HFS+ would give. With `/`, the key `photos/a.jpg` would land in a folder `Photos` that's already there, where case is ignored. `Photos` is foreign and `Photos/a.jpg` is a stray. A tool that deletes strays would delete these files. Should README.md warn against that? Only NOTES.md gives the rule.
2. **Someone else's file can pass for a key.** Under `portable` with `.json`, `package.json` is the key `package`, and `a (1).json` is `a (1)`. Under `linux`, `.DS_Store` and `.nfs0001` are keys, and with `.json` so is macOS's `._a.json`. With `/`, a foreign `build/out.o` is a key too. A cache that evicts them deletes files that it didn't write.
3. **Deleting a prefix's folder deletes the strays in it.** README.md's sync tool removed `trash/Mine.txt` without a word.
4. **Nothing shows that the description has changed.** With `.json` added, the old `report.json` is read as the key `report`, so a cache would answer with another key's contents.
5. **A whole path has no limit, and escapes make it long.** A plain `open` refused a 5,000-byte key's path. Under `portable`, 339 times 🥰 reaches Linux's 4,096 bytes, and 85 times reaches macOS's 1,024, which README.md doesn't mention.
6. **`portable` leaves `pagefile.sys` and `system volume information` as they are.** They'd clash with Windows' own if the store were the top of a drive.

The other gaps that are named behave as described, and seem harmless: `c++` is a piece, a forbidden character's other case or normal form is written, an accent after `q` is escaped, and reserved names are folded by the toolchain's Unicode version.
