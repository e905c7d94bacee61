// What a request may give as a name, a number or a place. Each is matched with others, so it can't
// hide a character or have an odd space, and a name or a number has to be one that the server will
// take in a URL. The stored types are looser, so that older records still load.
import error
import unicode
import /src/classification { Name }
import /src/images { Numbers }
import /src/places { Locality }

pub type NewName = Name
  where fits_in_url(it), "can't have . or .. by itself after a semicolon",
    is_visible(it), "can't have an invisible character",
    has_plain_spaces(it), "can't have two spaces in a row, or any other kind of white space"

pub type NewNumbers = Numbers
  where it.all(number => fits_in_url(number)),
    "can't have a number with . or .. by itself beside a slash, a backslash or a semicolon",
    it.all(number => is_visible(number)), "can't have an invisible character",
    it.all(number => has_plain_spaces(number)),
    "can't have two spaces in a row, or any other kind of white space"

pub type NewLocality = Locality
  where it.all(place => is_visible(place)), "can't have an invisible character",
    it.all(place => has_plain_spaces(place)),
    "can't have two spaces in a row, or any other kind of white space"

// A name to look up. It may be copied from anywhere, and has to reach older names too.
pub type WrittenName = Text where not unicode.trim(it).is_empty(), "can't be blank"

// This is for a field that may also name an older record, and so can't have a stricter type.
pub fn check_new(text: Str) {
  check_spaces(text)
  if not is_visible(text) {
    fail error.bad_request("a number or a place can't have an invisible character")
  }
}

pub fn check_spaces(text: Str) {
  if not has_plain_spaces(text) {
    fail error.bad_request(
      "a number or a place can't have two spaces in a row, or any other kind of white space"
    )
  }
}

const separators = ascii_set("/\\;")

// The server refuses a path that has . or .. between any of `separators`, even if they're escaped.
fn fits_in_url(text: Str) -> Bool {
  not text.split_in(separators).any(part => part == "." or part == "..")
}

fn has_plain_spaces(text: Str) -> Bool {
  not text.contains("  ") and text.chars.all(char => char == ' ' or not char.is_space())
}

fn is_visible(text: Str) -> Bool {
  var follows_ascii = true
  for char in text.chars {
    if unicode.is_default_ignorable(char) and (follows_ascii or not shapes_letters(char)) {
      return false
    }

    follows_ascii = Int(char) < 128
  }

  true
}

// Persian, Sinhala, Japanese and other scripts are spelled with joiners and variation selectors.
fn shapes_letters(invisible: Char) -> Bool {
  invisible is '\u{200c}' | '\u{200d}' | '\u{180e}'
    or unicode.category(invisible) is :nonspacing_mark
}
