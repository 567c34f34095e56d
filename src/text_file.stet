// Takes the bytes of an input file as text.

import ./refusal { mistake }

pub fn decode(file: [u8]) -> Str { file.utf8() else fail mistake("has to be saved as UTF-8") }

// Whether the file is UTF-8 that ends within a line, or even within a character. A file in UTF-16
// ends in a 0 even if it's whole, so that's left for `decode` to refuse.
pub fn may_be_cut_short(file: [u8]) -> Bool {
  not file.ends_with("\n") and file.trim_partial_char().utf8() is not none
}
