test "every invisible character is dropped from a name, but for the one that reverses letters" {
  for code in 0..=0x10ffff {
    c = Char.of(u32(code)) else continue
    if not unicode.is_default_ignorable(c) { continue }

    name = Name.read("{c} gru{c}\u{308}n {c}")
    expect name?.text() == if c == '\u{202e}' { none } else { "grün" }
  }
}

// The test above goes by the library's list of invisible characters, which has to have these.
test "each mark of direction is dropped" {
  marks = "\u{200e}\u{200f}\u{61c}\u{202a}\u{202b}\u{202c}\u{202d}\u{2066}\u{2067}\u{2068}\u{2069}"
  expect tidy("a{marks}b") == "ab"
}
