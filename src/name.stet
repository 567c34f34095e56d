// What cars, stations, suppliers, parts and variants are called.

import unicode

// A name has only one spelling, so that `==` agrees with what a planner sees.
pub type Name = distinct Text
  where not it.is_empty() and tidy(it) == it and not it.chars.any(c => c.is_unsafe_to_print())

pub Name is Shown, FromText {
  misfit = "can't be blank or hold a control character"

  fn read(text: Str) -> Name? { Name.of(tidy(text)) }

  fn text(self) -> Text { Text(self) }
}

// This is invisible itself, but changes how a name looks. So it stays, as a control character.
const reverses_letters: Char = '\u{202e}'

// Returns the plainest text that looks like this one: with nothing invisible, only ordinary spaces
// and none at either end, and each umlaut as one character. Control characters inside it stay.
pub fn tidy(text: Str) -> Text {
  if text.is_ascii() { return copy unicode.trim(text) }

  var visible = ""
  for c in text.chars {
    if unicode.is_default_ignorable(c) and c != reverses_letters { continue }
    visible.push_char(if c.is_space() and not c.is_unsafe_to_print() { ' ' } else { c })
  }

  unicode.nfc(unicode.trim(visible))
}
