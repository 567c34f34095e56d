// Something that a planner has to correct in the input, and a sentence that says what.
pub data Mistake { message: Text }

pub fn mistake(take message: Text) -> Mistake { Mistake { message } }

pub fn as_utf8(file: [u8]) -> Str { file.utf8() else fail mistake("has to be saved as UTF-8") }
