// Rule 7: a visible character is only escaped for a reason that README.md or NOTES.md gives.
import keynames { Codec, Storage, linux, macos, portable, windows }
import unicode
import ./helpers { expect_kept, expect_path }
import ./samples { all_characters, joining_characters }
import ./unicode_9 { is_in_unicode_9 }

const notes: Str = embed "../NOTES.md"
const readme: Str = embed "../README.md"

// The reasons for escaping a character whatever comes before it, each with some of the words that
// give it. every_character.tests tries the escapes for a join or a swap.
table Reason         | words: Str {
  slash              | "A slash in it is escaped"
  replacement        | "U+FFFD"
  too_new            | "added after Unicode 9"
  mark               | "that serves as a mark is escaped"
  forbidden          | "A forbidden character is escaped"
  forbidden_last     | "one in `forbidden_last` that ends a key"
  listed_in_capitals | "in capitals is given only ASCII"
  only_ascii         | "one whose `non_ascii` is `:forbidden`"
  unpaired_cases     | "a character whose cases aren't a simple pair"
  cherokee           | "the 172 Cherokee letters are escaped"
  changed_by_nfc     | "kept if NFC wouldn't change it"
  changed_by_nfd     | "the same goes for NFD"
  joining_accent     | "that can join some character is always escaped"
  too_wide           | "wouldn't fit in a name between two marks"
}

test "README.md or NOTES.md gives each reason for an escape" {
  words = each(Reason.all).words
  expect readme.contains(words) or notes.contains(words)
}

// A description, and the marks that it ends up with. The first is the one for escapes.
data Sample { storage: Storage, marks: Text = "%+^" }

const descriptions: List<Sample> = [
  Sample { storage: linux, marks: "%+" },
  Sample { storage: macos },
  Sample { storage: windows },
  Sample { storage: portable },
  Sample { storage: Storage {} },
  Sample { storage: Storage { case: :sensitive }, marks: "%+" },
  Sample { storage: Storage { case: :uppercased, forbidden: "Zy" } },
  Sample { storage: Storage { non_ascii: :decomposed } },
  Sample { storage: Storage { non_ascii: :forbidden } },
  Sample { storage: Storage { max_name_bytes: 4, extension: ".a" } },
  Sample { storage: Storage { forbidden: "zYé東", forbidden_last: "xWж" } },
  Sample { storage: Storage { forbidden_first: "%+^=_-!@,#$&;" }, marks: "zqj" },
]

// A character of a key, with the case that it'd be written in, and whether NFC can join it to any.
data Candidate { c: Char, written: Char, is_last: Bool, can_join: Bool }

fn Reason.applies(self, sample: Sample, candidate: Candidate) -> Bool {
  Candidate { c, written, is_last, can_join } = candidate
  storage = sample.storage
  text = "{written}"
  match self {
    :slash => c == '/'
    :replacement => c == '\u{fffd}'
    :too_new => not is_in_unicode_9(c)
    :mark => sample.marks.chars.has(written)
    :forbidden => storage.forbidden.chars.has(written)
    :forbidden_last => is_last and storage.forbidden_last.chars.has(written)
    :listed_in_capitals => storage.case is :uppercased and Int(c) >= 128
    :only_ascii => storage.non_ascii is :forbidden and Int(c) >= 128
    :unpaired_cases => storage.case is :ignored and is_unpaired(c)
    :cherokee => storage.case is :ignored and is_cherokee(c)
    :changed_by_nfc => storage.non_ascii is :normalization_ignored and unicode.nfc(text) != text
    :changed_by_nfd => storage.non_ascii is :decomposed and unicode.nfd(text) != text
    :joining_accent =>
      storage.non_ascii is :normalization_ignored and can_join and c is '\u{300}'..='\u{36f}'
    :too_wide => text.size + 2 > storage.max_name_bytes
  }
}

// Whether a character has another case, but isn't one of two characters that lead to each other.
fn is_unpaired(c: Char) -> Bool {
  (small, capital) = (unicode.lower("{c}"), unicode.upper("{c}"))
  small.char_count() != 1
    or capital.char_count() != 1
    or unicode.upper(small) != capital
    or unicode.lower(capital) != small
    or ("{c}" != small and "{c}" != capital)
}

fn is_cherokee(c: Char) -> Bool {
  c is '\u{13a0}'..='\u{13f5}' | '\u{13f8}'..='\u{13fd}' | '\u{ab70}'..='\u{abbf}'
}

fn written_form(storage: Storage, c: Char) -> Char {
  match storage.case {
    :sensitive => c
    :ignored => unicode.lower_char(c)
    :uppercased => unicode.upper_char(c)
  }
}

fn is_visible(c: Char) -> Bool {
  unicode.is_printable(c) and not unicode.is_default_ignorable(c)
}

test "a visible character is escaped if a written reason applies, and only then" {
  set_time_limit(120s)
  sample = each(descriptions)
  is_last = each(false, true)
  codec = Codec.new(sample.storage)
  joining = joining_characters()
  var misjudged = List<Char>()
  for c in all_characters().filter(is_visible) {
    path = codec.encode(if is_last { "0{c}" } else { "{c}0" })
    written = written_form(sample.storage, c)
    candidate = Candidate { c, written, is_last, can_join: joining.has(c) }
    has_reason = Reason.all.any(reason => reason.applies(sample, candidate))
    if path.bytes.has(sample.marks[0]) != has_reason { misjudged.push(c) }
  }

  expect misjudged.is_empty()
}

test "Cherokee is escaped where case is ignored" {
  codec = Codec.new(each(portable, macos, windows, Storage {}))
  expect codec.encode("ᏣᎳᎩ") == "%e1%8f%a3%e1%8e%b3%e1%8e%a9"
  expect codec.encode("ꮳꮃꭹ") == "%ea%ae%b3%ea%ae%83%ea%ad%b9"
  expect codec.encode("ЖУК") == "^^жук"
  expect codec.decode("^^ꮳꮃꭹ") is none
  for key in ["ᏣᎳᎩ", "ꮳꮃꭹ", "ЖУК"] { expect Codec.new(linux).encode(key) == key }
}

test "Turkish ı and İ and Greek ς are escaped where case is ignored" {
  expect Codec.new(each(portable, macos, windows, Storage {})).encode("ıİς") == "%c4%b1%c4%b0%cf%82"
}

test "a symbol that only looks blank is kept" { expect_kept(portable, "\u{2800}") }

test "a forbidden character is matched as it's written, and not in its other cases or forms" {
  expect_path(Storage { forbidden: "Z" }, "Z", "^z")
  expect_path(Storage { forbidden: "z" }, "Z", "%5a")
  expect_kept(Storage { forbidden: "\u{e9}", non_ascii: :decomposed }, "e\u{301}")
}
