// The places where specimens are collected, and when two spellings mean the same one.
import unicode
import ./classification

pub type PlaceName = Text
  where classification.is_tidy(it), "must be 1 to 200 bytes, with no space at either end"

// Places from the widest to the narrowest, such as ["Kenya", "Coast", "Kilifi"]. It's empty if
// nobody knows where the specimen was collected.
pub type Locality = List<PlaceName> where it.size <= 12, "can have at most 12 places"

// Two spellings mean the same place if they're equal after this and then `with_one_i`.
pub fn caseless(place: Str) -> Text { unicode.name_key(place) }

// Turkish pairs I with ı, and İ with i, so case can only be ignored if all four are one letter.
// `caseless` leaves ı as it is, and makes İ an i with a dot above. This makes both an i.
pub fn with_one_i(key: Str) -> Text {
  if key.is_ascii() { return key }

  var plain = "", is_on_i = false
  for char in unicode.nfd(key.replace("ı", "i")).chars {
    if unicode.category(char) is not :nonspacing_mark { is_on_i = char == 'i' }
    if not (is_on_i and char == '\u{307}') { plain.push_char(char) }
  }

  unicode.nfc(plain)
}
