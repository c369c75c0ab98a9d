# Notes

## Open questions about the spec
- **Is the length limit on each name, or on the whole path?** It's taken to be on each name, since long keys are spread over folders, and no reversible scheme fits every key into a path of bounded length. A storage that also limits whole paths refuses the paths of very long keys itself.
- **Is a key text or bytes?** It's taken to be any bytes, which includes any text and the empty key.
- **Is a slash in a key a folder?** No. It's escaped, so that `a` and `a/b` can both be files.

## Rules that must always hold
1. I get every key back exactly from its path.
2. My storage accepts every path: no name has a forbidden character, is reserved or is too long, and no path leaves my folder.
3. Two of my keys never share a file, however my storage compares names.
4. One key's file is never another key's folder.
5. A file that isn't spelled exactly as the package would spell it is never taken for one of my keys.
6. A key's path depends only on the key and my description of the storage, so files that I wrote last year still decode.
