import keynames { Codec, linux, macos, portable, windows }
import ./helpers { expect_kept }
import ./judge { Drive }

test "Linux gets nearly every key as it is" {
  codec = Codec.new(linux)
  for key in ["README.md", ".profile", "a:b?", "Straße", "nul", "-rf "] {
    expect codec.encode(key) == key
  }
}

test "no key gets the name of a Windows device" {
  codec = Codec.new(each(windows, portable))
  for key in ["con", "prn", "aux.c", "nul.tar.gz", "com1", "lpt9 .txt", "com¹", "conin$"] {
    expect codec.encode(key) == "+{key}"
  }

  expect codec.encode("com10") == "com10"
  expect codec.encode("CON") == "^^con"
}

test "a name that Windows only keeps at the top of a drive isn't reserved" {
  expect_kept(portable, "pagefile.sys")
}

test "Windows' forbidden characters, trailing dots and short aliases are escaped" {
  codec = Codec.new(each(windows, portable))
  expect codec.encode(`<>:"/\|?*`) == "%3c%3e%3a%22%2f%5c%7c%3f%2a"
  expect codec.encode("etc.") == "etc%2e" and codec.encode("a ") == "a%20"
  expect codec.encode("progra~1") == "progra%7e1"
}

test "the files that a desktop leaves behind are strays" {
  expect Codec.new(each(macos, portable)).decode(each(".DS_Store", "._notes", ".localized")) is none
  expect Codec.new(each(windows, portable)).decode(each("desktop.ini", "Thumbs.db")) is none
}

test "linux and windows take names that start with a dot for keys" {
  codec = Codec.new(each(linux, windows))
  expect codec.encode(".git") == ".git" and codec.decode_text(".git") == ".git"
  expect codec.decode_text(".nfs0001") == ".nfs0001"
}

test "portable paths can be stored together on all three systems" (texts: List<Text>) {
  codec = Codec.new(portable)
  for storage in [linux, macos, windows] {
    var drive = Drive { storage }
    for key in Set.of(texts) { expect drive.create(codec.encode(key)) }
  }
}
