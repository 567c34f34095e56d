// Something that a planner has to correct in the input, and a sentence that says what.
pub data Mistake { message: Text }

pub fn mistake(take message: Text) -> Mistake { Mistake { message } }
