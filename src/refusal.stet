// Every way in which input is refused, and what the planner is told.
//
// A log line would put any text with a space in quotes. `unquoted_line` prints it as it is, and
// still escapes the control characters that may have come from a file.

import system { unquoted_line }
import ./name { Name }

// Something that a planner has to correct in the input. The reader that finds it says what it is.
pub data Mistake { message: Text }

pub fn mistake(take message: Text) -> Mistake { Mistake { message } }

pub Mistake is Shown {
  fn text(self) -> LogLine { unquoted_line(@message) }
}

// The work goes beyond the dates that can be written.
pub data OutOfDates {}

pub OutOfDates is Shown {
  fn text(self) -> LogLine { "the work doesn't fit in the years 0 to 9999" }
}

// The last car would reach this station, which is the furthest, too long after the start.
pub data TooLong { station: Name, max_days: Int }

pub TooLong is Shown {
  fn text(self) -> LogLine {
    unquoted_line(
      "the last car doesn't reach station \"{@station}\" within {@max_days} days of line.start"
    )
  }
}

// This supplier has a truck to send, but its hours miss every mark of its slots.
pub data NoMark { supplier: Name }

pub NoMark is Shown {
  fn text(self) -> LogLine {
    unquoted_line("supplier \"{@supplier}\": none of the marks of its slot_minutes is in its hours")
  }
}
