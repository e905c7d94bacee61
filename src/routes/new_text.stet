// The two rules for any new name, number or place. Each of those is matched with others, so it
// can't hide a character or have an odd space.
import error
import unicode

const not_visible: Literal = "can't have an invisible character"

fn is_visible(text: Str) -> Bool {
  var follows_ascii = true
  for char in text.chars {
    if unicode.is_default_ignorable(char) and (follows_ascii or not shapes_letters(char)) {
      return false
    }

    follows_ascii = Int(char) < 128
  }

  true
}

// Persian, Sinhala, Japanese and other scripts are spelled with joiners and variation selectors.
fn shapes_letters(invisible: Char) -> Bool {
  invisible is '\u{200c}' | '\u{200d}' | '\u{180e}'
    or unicode.category(invisible) is :nonspacing_mark
}

const not_plain_spaces: Literal = "can't have two spaces in a row, or any other kind of white space"

fn has_plain_spaces(text: Str) -> Bool {
  not text.contains("  ") and text.chars.all(char => char == ' ' or not char.is_space())
}

// These are for a text that may name an older record, so that only its route can tell if it's new.
pub fn check(text: Str) {
  check_spaces(text)
  if not is_visible(text) { fail refusal(not_visible) }
}

pub fn check_spaces(text: Str) {
  if not has_plain_spaces(text) { fail refusal(not_plain_spaces) }
}

fn refusal(complaint: Literal) -> error.Error {
  error.bad_request("a number or a place {complaint}")
}

// A request's field that's always new. It's read as a T, which is a text or a list of them, and
// then refused if one breaks a rule. A StandIn has only one message, so each rule takes a layer.
pub data New<T: Texts> { value: T }

pub New<T> is StandIn {
  As = Visible<T>
  rejection = not_plain_spaces
  fn stand_in(self) -> Visible<T> { Visible { value: @value } }

  fn from_stand_in(take sent: Visible<T>) -> New<T>? {
    if sent.value.all_pass(has_plain_spaces) { New { value: sent.value } } else { none }
  }
}

pub data Visible<T: Texts> { value: T }

pub Visible<T> is StandIn {
  As = T
  rejection = not_visible
  fn stand_in(self) -> T { @value }

  fn from_stand_in(take value: T) -> Visible<T>? {
    if value.all_pass(is_visible) { Visible { value } } else { none }
  }
}

pub trait Texts: Copy + Owned { all_pass(self, test: fn(Str) -> Bool) -> Bool uses nothing }

pub Text is Texts {
  fn all_pass(self, test: fn(Str) -> Bool) -> Bool { test(self) }
}

pub List<T: Texts> is Texts {
  fn all_pass(self, test: fn(Str) -> Bool) -> Bool { @all(item => item.all_pass(test)) }
}
