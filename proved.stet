// The package's rules, each proved for every storage and every key. This file has no "pub module"
// line, so the package's users can't import it.
import unicode
import ./alphabet { Alphabet, is_extension }
import ./characters
import ./keynames { Case, Codec, Storage }
import ./layout
import ./parts
import ./proofs/text { char_of }
import ./reserved { is_stem_of, with_written_forms, written_form }

part proofs/folding, proofs/rules

// The rules below are about descriptions that are accepted, so refusing them all would keep them.
pub fn a_roomy_storage_is_accepted(storage: Storage) {
  claim if is_roomy(storage) and reserves_no_mark(with_written_forms(storage)) { succeeds }

  // That takes the package's word for the forms of the reserved names. This doesn't.
  claim if is_roomy(storage) and reserves_nothing(storage) { succeeds }

  _ = Codec.new(storage)
}

// Whether a storage has room for three bytes, forbids no hex digit or usual mark, has no separator
// beyond ASCII, and suits any extension.
spec fn is_roomy(storage: Storage) -> Bool {
  storage.max_name_bytes >= 3
    and (storage.separator is none or storage.separator is some(c) and Int(c) < 128)
    and suits_extension(storage)
    and (every code in utf8_chars(storage.forbidden) {
      not is_hex_digit(code) and not is_usual_mark(code)
    })
    and (every code in utf8_chars(storage.forbidden_last) {
      not is_hex_digit(code) and not is_usual_mark(code)
    })
    and every code in utf8_chars(storage.forbidden_first) { not is_usual_mark(code) }
}

spec fn suits_extension(storage: Storage) -> Bool {
  extension = storage.extension else return true
  written = storage.written_extension()
  is_extension(extension)
    and extension.size < storage.max_name_bytes
    and (every byte in written { not utf8_chars(storage.forbidden).has(Int(byte)) })
    and not utf8_chars(storage.forbidden_last).has(Int(written[written.size - 1]))
}

spec fn reserves_nothing(storage: Storage) -> Bool {
  storage.reserved_names.is_empty() and storage.reserved_stems.is_empty()
}

spec fn reserves_no_mark(storage: Storage) -> Bool {
  (every name in storage.reserved_names { name.size == 0 or not is_usual_mark(name[0]) })
    and every stem in storage.reserved_stems { stem.size == 0 or not is_usual_mark(stem[0]) }
}

spec fn is_hex_digit(code: Int) -> Bool {
  '0' <= code <= '9' or 'a' <= code <= 'f' or 'A' <= code <= 'F'
}

spec fn is_usual_mark(code: Int) -> Bool { code == '%' or code == '+' or code == '^' }

pub fn an_extension_of_another_form_is_refused(storage: Storage) {
  claim if storage.extension is some(extension) and not is_extension(extension) { fails }

  _ = Codec.new(storage)
}

pub fn every_file_has_the_extension(storage: Storage, key: [u8]) -> ProofOnly<Bool> {
  claim if succeeds { result }

  path = Codec.new(storage).encode(key)
  proof_only(has_extension(storage, path))
}

pub fn a_file_without_the_extension_is_a_stray(storage: Storage, path: [u8]) -> ProofOnly<Bool> {
  claim if succeeds { result }

  key = Codec.new(storage).decode(path)
  proof_only(has_extension(storage, path) or key is none)
}

spec fn has_extension(storage: Storage, path: [u8]) -> Bool {
  extension = storage.extension else return true
  if storage.case is :uppercased {
    path.ends_with(extension.bytes.upper_ascii())
  } else {
    path.ends_with(extension)
  }
}

pub fn every_key_comes_back(codec: Codec, key: [u8]) -> Bool {
  claim result

  codec.decode(codec.encode(key)) is some(decoded) and decoded == key
}

pub fn every_text_comes_back(codec: Codec, key: Str) -> Bool {
  claim result

  path = codec.encode(key)

  // Decoding the bytes first keeps the search short.
  if not (codec.decode(path) is some(bytes) and bytes == key) { return false }
  codec.decode_text(path) is some(decoded) and decoded == key
}

// A key's file is never lost from a listing, or called a stray, whatever else is in the folder.
pub fn a_listing_loses_no_key(codec: Codec, paths: [Text], key: [u8]) -> ProofOnly<Bool> {
  claim result

  path = codec.encode(key)

  // Decoding the path by itself first keeps the search short.
  if not (codec.decode(path) is some(decoded) and decoded == key) { return proof_only(false) }
  listing = codec.decode_listing(paths)
  proof_only(
    not listing.strays.has(path)
      and paths.has(path)
        == any entry in listing.entries { entry.path == path and entry.key == key }
  )
}

// Each entry is a file that was listed, and is the very one that its key is stored in.
pub fn a_listing_invents_no_key(codec: Codec, paths: [Text], at: Int) -> Bool {
  claim result

  listing = codec.decode_listing(paths)
  entry = listing.entries.get(at) else return true
  paths.has(entry.path) and codec.encode(entry.key) == entry.path
}

pub fn a_key_has_one_spelling(codec: Codec, path: [u8], other: [u8]) -> Bool {
  claim result

  key = codec.decode(path) else return true
  codec.decode(other) != key or path == other
}

// The ways that storages ignore case. One only knows ASCII's letters, and the others are as the
// unicode library defines them.
pub type Folding = ascii_only | to_small | to_capitals | simple | full

// The characters that a storage compares. Normalization is left to tests/every_character.tests.
spec fn folded(case: Case, folding: Folding, path: [u8]) -> List<Int> {
  codes = utf8_chars(path)
  if case is :sensitive { return codes }
  if folding is :full { return utf8_chars(unicode.fold_full_spec(codes)) }
  codes.map(code => Int(folded_char(folding, char_of(code))))
}

fn folded_char(folding: Folding, c: Char) -> Char {
  match folding {
    :ascii_only => c.lower_ascii()
    :to_small => unicode.lower_char(c)
    :to_capitals => unicode.upper_char(c)
    :simple | :full => unicode.fold_char(c)
  }
}

// The next three require `tables_agree`, which proved.tests shows to be true for each Case.
pub fn keys_never_collide(
  storage: Storage,
  folding: Folding,
  key: [u8],
  other_key: [u8],
) -> ProofOnly<Bool> {
  require tables_agree(storage.case)

  claim if succeeds { result }

  codec = Codec.new(storage)
  path = codec.encode(key)
  other = codec.encode(other_key)
  proof folding_is_undone(codec.alphabet, folding, path)
  proof folding_is_undone(codec.alphabet, folding, other)
  proof utf8_back(path, other)
  proof_only(
    key == other_key or folded(storage.case, folding, path) != folded(storage.case, folding, other)
  )
}

pub fn no_file_is_a_folder(
  storage: Storage,
  folding: Folding,
  key: [u8],
  other_key: [u8],
) -> ProofOnly<Bool> {
  require tables_agree(storage.case)

  claim if succeeds { result }

  codec = Codec.new(storage)
  file = codec.encode(key)
  other = codec.encode(other_key)
  proof never_inside(codec.alphabet, file, other)
  proof inside_when_folded(codec.alphabet, folding, file, other)
  proof_only(
    not (folded(storage.case, folding, file) + [Int('/')]).is_prefix_of(
      folded(storage.case, folding, other)
    )
  )
}

// Deleting a prefix's folder deletes all of the prefix's keys, and no others.
pub fn a_folder_holds_just_its_keys(
  storage: Storage,
  folding: Folding,
  prefix: [u8],
  key: [u8],
) -> ProofOnly<Bool> {
  require tables_agree(storage.case)

  claim if succeeds { result }

  codec = Codec.new(storage)
  folder = codec.folder_of(prefix) else return proof_only(true)
  file = codec.encode(key)
  spec above = prefix[..prefix.size - 1]
  spec separator = codec.alphabet.separator else 0
  proof parts.path_is_sound(codec.alphabet, above, :folder, folder)
  spec bare = file.bytes[..file.size - codec.alphabet.extension.size]
  proof parts.inside_folder(codec.alphabet, separator, above, folder, key, bare)
  proof inside_when_folded(codec.alphabet, folding, folder, file)
  spec inside = folded(storage.case, folding, folder) + [Int('/')]
  proof_only(inside.is_prefix_of(folded(storage.case, folding, file)) == key.starts_with(prefix))
}

pub fn just_a_prefix_that_ends_with_the_separator_has_a_folder(
  storage: Storage,
  prefix: [u8],
) -> Bool {
  claim if succeeds { result }

  ends_with_separator = prefix.last() is some(last) and storage.separator == Char(last)
  (Codec.new(storage).folder_of(prefix) is not none) == ends_with_separator
}

// So renaming one prefix's folder to another's renames each key in it.
pub fn a_key_keeps_its_path_inside_a_folder(
  codec: Codec,
  prefix: [u8],
  key: [u8],
) -> ProofOnly<Bool> {
  claim result

  folder = codec.folder_of(prefix) else return proof_only(true)
  path = codec.encode(key)
  whole = codec.encode(prefix + key)
  spec above = prefix[..prefix.size - 1]
  spec separator = codec.alphabet.separator else 0
  proof parts.written_apart(codec.alphabet, separator, above, key, :file)
  proof_only(whole == folder + "/" + path)
}

pub fn every_prefix_comes_back(codec: Codec, prefix: [u8]) -> Bool {
  claim result

  folder = codec.folder_of(prefix) else return true
  proof parts.path_is_sound(codec.alphabet, prefix[..prefix.size - 1], :folder, folder)
  codec.folder_kind(folder) is :prefix(found) and found == prefix
}

// A walk that skips foreign folders misses no key.
pub fn no_folder_of_a_key_is_foreign(codec: Codec, key: [u8], end: Int) -> Bool {
  claim result

  path = codec.encode(key)
  if path.get(end) != '/' { return true }
  spec bare = path.bytes[..path.size - codec.alphabet.extension.size]
  proof parts.folders_are_known(codec.alphabet, key, bare, end)
  codec.folder_kind(path.bytes[..end]) is not :foreign
}

pub fn every_name_is_legal(storage: Storage, key: [u8]) -> ProofOnly<Bool> {
  claim if succeeds { result }

  codec = Codec.new(storage)
  path = codec.encode(key)
  prove every name in path.parts('/') { is_legal(storage, name) } by {
    legal_as_described(storage, codec, name)
  }

  proof_only(every name in path.parts('/') { is_legal(storage, name) })
}

// Reserved names are first put in the case and the normal form that names are written in.
spec fn is_legal(storage: Storage, name: [u8]) -> Bool {
  codes = utf8_chars(name)
  written = with_written_forms(storage)
  is_utf8(name)
    and 1 <= name.size <= storage.max_name_bytes
    and codes.size >= 1
    and name != "."
    and name != ".."
    and (every code in codes { code >= 0x20 and code != 0x7f })
    and (every code in codes { code < 128 or storage.non_ascii is not :forbidden })
    and (every code in codes { not utf8_chars(storage.forbidden).has(code) })
    and not utf8_chars(storage.forbidden_first).has(codes[0])
    and not utf8_chars(storage.forbidden_last).has(codes[codes.size - 1])
    and (every reserved in written.reserved_names { reserved != name })
    and every stem in written.reserved_stems { not is_stem_of(stem, name) }
}

// `is_legal` takes the package's word for the form of a reserved name. This doesn't.
pub fn no_name_is_reserved(storage: Storage, key: [u8], reserved: Text) -> ProofOnly<Bool> {
  claim if succeeds { result }

  form = stored_form(storage, reserved)
  codec = Codec.new(storage)
  path = codec.encode(key)

  // Making these calls here tells the prover that they return.
  written = with_written_forms(storage)
  as_written = written_form(storage, reserved, :canonical)
  prove as_written == form and codec.alphabet.storage == written
  proof_only(
    every name in path.parts('/') {
      not (storage.reserved_names.has(reserved) and name == form)
        and not (storage.reserved_stems.has(reserved) and is_stem_of(form, name))
    }
  )
}

// Unicode's canonical caseless form of a name, in the case and the normal form that a storage
// lists. It must share no code with reserved.stet, which it checks.
fn stored_form(storage: Storage, name: Str) -> Text {
  claim result == written_form(storage, name, :canonical)

  var form: Text = name
  if storage.non_ascii is :normalization_ignored | :decomposed { form = unicode.nfd(form) }
  if storage.case is not :sensitive { form = unicode.fold_full(unicode.upper(form)) }
  if storage.non_ascii is :normalization_ignored { form = unicode.nfc(form) }
  if storage.non_ascii is :decomposed { form = unicode.nfd(form) }
  if storage.case is :uppercased { form.upper_ascii() } else { form }
}
