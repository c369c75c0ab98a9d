// Decides which names a storage reserves.
//
// Of the names that a storage takes to be the same, the package only ever writes the one in a
// certain case and normal form. So the reserved names and stems are put in that form once, and are
// then compared byte for byte.
import unicode
import ./storage { Storage }

// What a storage may do to a name before it ignores the case. A description doesn't say which, and
// they can disagree, so a name is reserved in the form that each of them leads to.
pub type Comparison =
  // It decomposes the name, if it normalizes at all. This is Unicode's canonical caseless match.
  | canonical
  // It takes the name in the normal form that it lists. In NFC, the Greek iota subscript of ᾳ then
  // folds to a letter before any accent can move in front of it.
  | as_listed
  // It also lowercases each character. Then İ is a plain i, where folding would give it a dot.
  | lowercased

// Returns the storage with each reserved name and stem replaced by its written forms.
pub fn with_written_forms(storage: Storage) -> Storage {
  claim every name in storage.reserved_names {
    result.reserved_names.has(written_form(storage, name, :canonical))
  }

  claim every stem in storage.reserved_stems {
    result.reserved_stems.has(written_form(storage, stem, :canonical))
  }

  Storage {
    ..storage,
    reserved_names: written_forms(storage, storage.reserved_names),
    reserved_stems: written_forms(storage, storage.reserved_stems),
  }
}

fn written_forms(storage: Storage, names: [Text]) -> List<Text> {
  claim every name in names { result.has(written_form(storage, name, :canonical)) }
  claim if names.is_empty() { result.is_empty() }

  var forms = List<Text>()
  for name in names {
    canonical = written_form(storage, name, :canonical)

    // The comparisons only differ in how they ignore case.
    if storage.case is not :sensitive {
      for comparison in [Comparison.as_listed, :lowercased] {
        form = written_form(storage, name, comparison)
        if form != canonical { forms.push(form) }
      }
    }

    forms.push(canonical)
  }

  forms
}

// Returns the name that the package could write, and that this comparison would take for `name`.
pub fn written_form(storage: Storage, name: Str, comparison: Comparison) -> Text {
  compared = match comparison {
    :canonical => decomposed(storage, name)
    :as_listed => normalized(storage, name)
    :lowercased => unicode.lower_simple(normalized(storage, name))
  }

  match storage.case {
    :sensitive => normalized(storage, compared)
    :ignored => normalized(storage, caseless(compared))
    :uppercased => normalized(storage, caseless(compared)).upper_ascii()
  }
}

fn decomposed(storage: Storage, name: Str) -> Text {
  if storage.non_ascii is :normalization_ignored | :decomposed { unicode.nfd(name) } else { name }
}

fn normalized(storage: Storage, name: Str) -> Text {
  match storage.non_ascii {
    :exact | :forbidden => name
    :normalization_ignored => unicode.nfc(name)
    :decomposed => unicode.nfd(name)
  }
}

// Some storages compare names in capitals, and some fold them. This matches what either would.
fn caseless(name: Str) -> Text { unicode.fold_full(unicode.upper(name)) }

// Whether a name that the package would write is reserved. The storage has to have come from
// `with_written_forms`.
pub fn is_reserved(storage: Storage, name: Str) -> Bool {
  claim result == is_reserved_name(storage, name)

  name.is_empty()
    or name == "."
    or name == ".."
    or storage.reserved_names.any(reserved => reserved == name)
    or storage.reserved_stems.any(stem => has_stem(name, stem))
}

fn has_stem(name: Str, stem: Str) -> Bool {
  claim result == is_stem_of(stem, name)

  rest = name.strip_prefix(stem) else return false
  extension = rest.trim_start_chars(" ")
  extension.is_empty() or extension[0] == '.'
}

// The claims above are written in terms of these definitions.

pub spec fn is_reserved_name(storage: Storage, name: [u8]) -> Bool {
  name.size == 0
    or name == "."
    or name == ".."
    or (any reserved in storage.reserved_names { reserved == name })
    or any stem in storage.reserved_stems { is_stem_of(stem, name) }
}

// Whether a name is the stem, any number of spaces, and then nothing or an extension.
pub spec fn is_stem_of(stem: [u8], name: [u8]) -> Bool {
  if not name.starts_with(stem) { return false }
  extension = name[stem.size..].trim_start_chars(" ")
  extension.size == 0 or extension[0] == '.'
}
