# Notes

## Open questions about the spec
None.

## Rules that must always hold
Each holds with any separator and any extension, and with none.

1. I get every key back exactly from its path.
2. My storage accepts every path: no name has a forbidden character, is reserved or is too long, and no path leaves my folder. This promises nothing about the length of a whole path.
3. Two of my keys never share a file, however my storage compares names, and its normalization never changes a path. Both hold whichever marks my description ends up with.
4. One key's file is never another key's folder.
5. A file that isn't spelled exactly as the package would spell it is never taken for one of my keys. That includes any file that lacks my extension.
6. A key's path depends only on the key and my description of the storage, so files that I wrote last year still decode.
7. A visible character is only escaped for a reason that README.md or NOTES.md gives. A join or a swap under normalization is only a reason if it would really happen, apart from the accents that README.md names.
8. A prefix's folder holds exactly the keys that start with that prefix, however my storage compares names. The path of a prefix followed by any key is the prefix's folder, a slash, and that key's own path, so renaming the folder renames them all.
9. No folder in any key's path is called foreign.
10. Time stays in proportion to the key's length, even for a million separators.
11. With an extension, every key's file ends with it.
12. README.md's sync tool never deletes a file that isn't a key's.

## Other rules that a user would notice
- Control and format characters, those that Unicode calls default-ignorable, spaces other than U+0020, U+FFFD, private-use characters and any added after Unicode 9 are always escaped. A symbol that only looks blank, such as U+2800, is kept.
- A character that serves as a mark is escaped.
- A forbidden character is escaped, and so is one in `forbidden_last` that ends a key or a part.
- A letter is judged in the case that it's written in. So where case is ignored and `z` is forbidden or a mark, `Z` is escaped too.
- Where case is ignored, a character whose cases aren't a simple pair, such as ß, ς, ı, İ or the iota subscript U+0345, is escaped.
- Where case is ignored, the 172 Cherokee letters are escaped: U+13A0 to U+13F5, U+13F8 to U+13FD, and U+AB70 to U+ABBF. Their cases are simple pairs, but Unicode folds them to capitals, and a letter is only written in a form that both lowercasing and folding leave alone. Keeping them now would turn stored files into strays (rule 6).
- A storage that lists names in capitals is given only ASCII. So is one whose `non_ascii` is `:forbidden`.
- A character is never split between names, though an escape may be. One that wouldn't fit in a name between two marks is escaped.
- Where case and normalization are both ignored, a reserved name is folded in both NFC and NFD, which can differ for a Greek iota subscript.
- A usual mark is replaced if the storage forbids it in any position, or reserves a name that starts with it. The first usable one of `=_-!@,#$&;zqjxkvwy` takes its place.
- The separator is matched exactly, so with `x` the key `aXb` has one part. It's never written for itself, so the storage may forbid it, and it may be a mark, a dot or a control character without changing which marks are used.
- `folder_kind` calls the empty path foreign, and one with a slash at either end too, so don't ask it about the top itself.
- A piece is judged only by its ending and its place, so someone else's folder named `c++` is a piece. The files in it are still strays.
- An extension is never escaped or split, and doesn't change which marks are used. It may have the separator in it, or a letter that serves as a mark.
- `windows` and `portable` escape `~`, which could spell another file's short alias. They keep keys off `desktop.ini`, `thumbs.db` and names that start with `$`, but not off `pagefile.sys` or `System Volume Information`, which are only at the top of a drive.
- When README.md's sync tool deletes a prefix, it keeps and reports a link or a pipe, even one with a key's name. A folder in the prefix that was already empty is removed, unless it's foreign.
