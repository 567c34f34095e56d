// Generates ways to write a name that a planner can't tell apart on the screen.

table Space | character: Str {
  plain     | " "
  no_break  | "\u{a0}"
  narrow    | "\u{202f}"
  wide      | "\u{3000}"
}

table Invisible | character: Str {
  zero_width    | "\u{200b}"
  soft_hyphen   | "\u{ad}"
  word_joiner   | "\u{2060}"
  byte_order    | "\u{feff}"
  left_to_right | "\u{200e}"
  arabic_letter | "\u{61c}"
  embedding     | "\u{202b}"
  isolate       | "\u{2068}"
}

data Padding { outer: Space?, mark: Invisible?, inner: Space? }

pub type Spelling {
  before: Padding,
  after: Padding,
  between_words: Space,
  in_words: Invisible?,
  splits_umlauts: Bool,
}

fn Padding.characters(self) -> Text {
  "{@outer?.character else ""}{@mark?.character else ""}{@inner?.character else ""}"
}

pub fn Spelling.write(self, name: Str) -> Text {
  mark = @in_words?.character else ""
  umlaut = if @splits_umlauts { "u{mark}\u{308}" } else { "ü{mark}" }
  inside = name.replace("ü", umlaut).replace(" ", @between_words.character)
  @before.characters() + inside + @after.characters()
}
