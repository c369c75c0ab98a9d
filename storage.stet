// How a user describes a storage system.

// What a storage system allows in the name of a file or a folder. The description decides how keys
// are spelled, so files have to be decoded with the one that they were named with.
pub data Storage {
  // Characters that no name may contain. Slashes and control characters needn't be listed.
  forbidden: Text = "",
}

// Why no keys can be stored under a description.
pub type Unusable = digit_forbidden(Char) | too_few_characters

Unusable is Shown {
  fn text(self) -> Text {
    match self {
      :digit_forbidden(digit) => "escapes need the hex digit {digit}, which the storage forbids"
      :too_few_characters => "the storage allows too few characters to spare some as marks"
    }
  }
}
