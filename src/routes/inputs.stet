// What a request may give as a name or a number. Each becomes part of a URL, so it has to be one
// that the server will take there. The stored types are looser, so that older records still load.
import /src/classification { Name }
import /src/images { Numbers }

pub type NewName = Name where fits_in_url(it), "can't have . or .. by itself after a semicolon"

pub type NewNumbers = Numbers
  where it.all(number => fits_in_url(number)),
    "can't have a number with . or .. by itself beside a slash, a backslash or a semicolon"

const separators = ascii_set("/\\;")

// The server refuses a path that has . or .. between any of `separators`, even if they're escaped.
fn fits_in_url(text: Str) -> Bool {
  not text.split_in(separators).any(part => part == "." or part == "..")
}
