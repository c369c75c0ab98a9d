// A stray may be a key's own file under another spelling, so it isn't safe to delete.
import keynames { Codec, Storage, portable }
import unicode
import ./samples { tree }

const readme: Str = embed "../README.md"

test "a key's file is a stray once it's listed in NFD or with a capital" {
  codec = Codec.new(portable)
  expect codec.decode_text("caf\u{e9}") == "caf\u{e9}"
  expect codec.decode("cafe\u{301}") is none

  split = Codec.new(tree)
  expect split.encode("photos/a.jpg") == "photos/a.jpg"
  expect split.decode("Photos/a.jpg") is none
  expect split.folder_kind("Photos") is :foreign
}

test "a recased or decomposed path is a stray, never another key" (parts: List<Text>, cut: u8) {
  codec = Codec.new(Storage { ..portable, separator: each(none, '/') })
  path = codec.encode((parts + ["caf\u{e9}.txt"]).join("/"))
  start = path.first_bytes(cut)
  end = path[start.size..]
  listed = each(unicode.upper(start) + end, start + unicode.upper(end), start + unicode.nfd(end))
  expect (codec.decode(listed) is none) == (listed != path)
}

test "README.md warns against deleting strays where it first explains them" {
  (introduction, _) = readme.cut_text("\n## ")
  expect introduction.contains("may be a key's file under another spelling")
  expect introduction.contains("Report strays or set them aside")
}
