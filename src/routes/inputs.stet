// What a request may give as a name, a number or a place. A name or a number has to be one that the
// server will take in a URL. The stored types are looser, so that older records still load.
import unicode
import /src/classification { Name }
import /src/images { Numbers }
import /src/places { Locality }
import ./new_text { New }

pub type NewName = New<UrlName>
pub type NewNumbers = New<UrlNumbers>
pub type NewLocality = New<Locality>

// A name to look up. It may be copied from anywhere, and has to reach older names too.
pub type WrittenName = Text where not unicode.trim(it).is_empty(), "can't be blank"

pub type UrlName = Name where fits_in_url(it), "can't have . or .. by itself after a semicolon"

pub type UrlNumbers = Numbers
  where it.all(number => fits_in_url(number)),
    "can't have a number with . or .. by itself beside a slash, a backslash or a semicolon"

const separators = ascii_set("/\\;")

// The server refuses a path that has . or .. between any of `separators`, even if they're escaped.
fn fits_in_url(text: Str) -> Bool {
  not text.split_in(separators).any(part => part == "." or part == "..")
}
