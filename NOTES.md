# Notes

## Open questions about the spec
- **Is the length limit on each name, or on the whole path?** It's taken to be on each name, since long keys are spread over folders, and no reversible scheme fits every key into a path of bounded length. A storage that also limits whole paths refuses the paths of very long keys itself.
- **Is a key text or bytes?** It's taken to be any bytes, which includes any text and the empty key.
- **Is a slash in a key a folder?** No. It's escaped, so that `a` and `a/b` can both be files.
- **Does rule 6 have to hold for a reserved name with a character that Unicode hasn't assigned yet?** It's taken not to. Reserved names are folded by the toolchain's Unicode library, now version 17, so a later one could make such a name match a key, and change that key's path. No ready-made description has one.

## Rules that must always hold
1. I get every key back exactly from its path.
2. My storage accepts every path: no name has a forbidden character, is reserved or is too long, and no path leaves my folder.
3. Two of my keys never share a file, however my storage compares names.
4. One key's file is never another key's folder.
5. A file that isn't spelled exactly as the package would spell it is never taken for one of my keys.
6. A key's path depends only on the key and my description of the storage, so files that I wrote last year still decode.

## Other rules that a user would notice
- Control characters, invisible ones, spaces other than U+0020, U+FFFD, private-use characters and any added after Unicode 9 are always escaped.
- Where case is ignored, a letter whose cases aren't a simple pair, such as ß, ς or ı, is escaped.
- Where normalization is ignored or changed, a character that it could replace is escaped, and so is a combining mark that it could swap with the one before.
- A storage that lists names in capitals is given only ASCII.
- A character is never split between names, though an escape may be. One that wouldn't fit in a name between two marks is escaped.
- A listed name has to match byte for byte. One in another case or normal form is a stray, even if the storage would open it for the key.
- Where case is ignored, a reserved name is matched by its capitals, its small letters and its full case folding, so reserving `ß` also reserves `ss`, and `İ` also reserves `i`. If normalization is ignored too, it's folded in both NFC and NFD, which can differ for a Greek iota subscript.
- A usual mark is replaced if the storage forbids it in any position, or reserves a name that starts with it. The first usable one of `=_-!@,#$&;zqjxkvwy` takes its place.
- A description is refused if its limit is under 3 bytes, if it forbids a hex digit inside or at the end of a name, or if it leaves too few characters for marks.
- `windows` and `portable` escape `~`, which could spell another file's short alias. They and `macos` also keep keys off the names that those systems give their own files, such as `desktop.ini` and `.DS_Store`.
