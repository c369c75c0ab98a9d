// Keeps track of what's been written, so that a character can be escaped if the storage's
// normalization would swap it with an earlier one, or join it to one.
import ./alphabet { Symbol }
import ./characters
import ./storage { NonAscii }

// All that normalization could swap or join the next character with, however much has been written
// since the last escape: the last character of class 0, and the class of the very last one.
pub data Neighbors { base: Char? = none, last_class: u8 = 0 }

// Returns the neighbors that the next character will have once `symbol` is written, or none if the
// storage would swap or join `symbol` with these. Capital marks and cuts between names are left
// out, since they only keep characters apart.
pub fn Neighbors.followed_by(self, symbol: Symbol, non_ascii: NonAscii) -> Neighbors? {
  if non_ascii is :exact | :forbidden { return self }
  :plain(c) | :small(c) | :capital(c) = symbol else return Neighbors {}
  class = characters.combining_class(c)
  if 0 < class < @last_class { return none }

  // A character reaches back to the base past combining characters of lower classes, and no others.
  reaches_base = @last_class == 0 or @last_class < class
  if non_ascii is :normalization_ignored and reaches_base {
    if @base is some(base) and characters.joins(base, c) { return none }
  }

  Neighbors { base: if class == 0 { c } else { @base }, last_class: class }
}
