// Converts between instants and what German clocks show.

import time
import tzdata
import zone
import ./spans { Instant }

const berlin: zone.Zone = tzdata.load("Europe/Berlin") else panic("tzdata has Berlin")

pub table BadTime | message: Str {
  malformed       | "isn't a date and time such as 2027-01-11 06:00"
  skipped         | "doesn't exist, since the clocks go forward then"
  repeated        | "happens twice, so add +02:00 for the first time or +01:00 for the second"
}

fn to_instant(moment: Moment) -> Instant { moment.ms() }

// Reads a time that a planner wrote. It's German time unless it has an offset.
pub fn parse(text: Str) -> Instant {
  // A date alone could mean the start or the end of that day.
  if not text.contains(":") { fail BadTime.malformed }

  parsed = zone.parse_iso8601(text) else fail BadTime.malformed
  match parsed.moment_in(berlin) {
    :unique(moment) => to_instant(moment)
    :ambiguous(_, _) => fail BadTime.repeated
    :skipped(_, _) => fail BadTime.skipped
  }
}

// The offset tells apart the two hours that look alike when the clocks go back.
pub fn format(at: Instant) -> Text { berlin.format("%F %T%.3f%:z", Moment.from_ms(at)) }

pub fn date_of(at: Instant) -> time.Date { berlin.to_local(Moment.from_ms(at)).date }

// Returns the first instant at which the clocks show this time or a later one. So a later time is
// never an earlier instant, and shifts that don't overlap on the clock don't overlap at all.
pub fn first_showing(date: time.Date, clock: time.TimeOfDay) -> Instant {
  to_instant(match berlin.to_moment(zone.LocalTime { date, time: clock }) {
    :unique(moment) | :ambiguous(moment, _) => moment
    :skipped(before, _) => berlin.next_change(before) else panic("a change skipped this time")
  })
}
