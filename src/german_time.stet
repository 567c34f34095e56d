// Converts between instants and what German clocks show.

part proofs/german_time

import time
import tzdata
import zone
import ./refusal { OutOfDates }
import ./spans { Instant }

const berlin: zone.Zone = tzdata.load("Europe/Berlin") else panic("tzdata has Berlin")

pub const day_ms = 24 * 60 * 60 * 1000

// The claims about clocks and shifts go by this length, as the code does.
claim day_ms == 24h.ms()

// No zone's offset from UTC is as large as this.
const widest_offset_ms = 8 * day_ms

pub table BadTime | message: Str {
  malformed       | "isn't a date and time such as 2027-01-11 06:00"
  minus_offset    | "has an offset with a minus sign, so write just one time, such as 2027-01-11 06:00"
  skipped         | "doesn't exist, since the clocks go forward then"
  repeated        | "happens twice, so add +02:00 for the first time or +01:00 for the second"
}

// What the clocks show at an instant. A reading counts milliseconds on the clock from the start of
// 1970, as if it never changed, so it jumps forward in March and back in October.
spec fn reading_at(at: Instant) -> Int { at + 1000 * berlin.offset_at(Moment.from_ms(at)).seconds }

// Whether the clocks have shown this reading, or a later one, by the time `at`.
pub spec fn has_reached(reading: Int, at: Int) -> Bool {
  opaque
  any then: Instant { then <= at and reading_at(then) >= reading }
}

fn to_instant(moment: Moment) -> Instant { moment.ms() }

// Reads a time that a planner wrote. It's German time unless it has an offset.
pub fn parse(text: Str) -> Instant {
  // A date alone could mean the start or the end of that day.
  if not text.contains(":") { fail BadTime.malformed }

  parsed = zone.parse_iso8601(text) else fail BadTime.malformed

  // "06:00-14:00" is far likelier to be a shift's hours than a time in another zone.
  if has_minus_offset(text) { fail BadTime.minus_offset }

  match parsed.moment_in(berlin) {
    :unique(moment) => to_instant(moment)
    :ambiguous(_, _) => fail BadTime.repeated
    :skipped(_, _) => fail BadTime.skipped
  }
}

// Goes by the text of a valid time, since -00:00 is parsed just as +00:00 is. Only tags, such as
// [u-ca=iso8601], can follow the offset's digits.
fn has_minus_offset(text: Str) -> Bool {
  (untagged, _) = text.cut('[')
  untagged.trim_chars(ascii_set("0123456789:")).ends_with("-")
}

// The offset tells apart the two hours that look alike when the clocks go back.
pub fn format(at: Instant) -> Text { berlin.format("%F %T%.3f%:z", Moment.from_ms(at)) }

// Returns the date at this instant.
pub fn date_of(at: Instant) -> time.Date {
  claim if succeeds {
    has_reached(time.epoch_day(result) * day_ms, at)
      and not has_reached((time.epoch_day(result) + 1) * day_ms, at)
  }

  // Beyond the dates that can be written, the library gives the nearest one.
  date = berlin.to_local(Moment.from_ms(at)).date
  midnight = date.day_number() * day_ms
  if not (first_reaching(midnight) <= at < first_reaching(midnight + day_ms)) { fail OutOfDates {} }
  date
}

// Returns the first instant at which the clocks show this time or a later one. So a later time is
// never an earlier instant, and shifts that don't overlap on the clock don't overlap at all.
pub fn first_showing(date: time.Date, clock: time.TimeOfDay) -> Instant {
  claim every at: Int {
    has_reached(time.epoch_day(date) * day_ms + clock.ms_since_midnight(), at) == (result <= at)
  }

  first_reaching(date.day_number() * day_ms + clock.ms_since_midnight())
}

// Tries each offset that the clocks have in turn, from well before they could show `reading`.
fn first_reaching(reading: Int) -> Instant {
  claim every at: Int { has_reached(reading, at) == (result <= at) }

  var from: Instant = reading - widest_offset_ms
  loop {
    invariant every then: Instant { then >= from or reading_at(then) < reading }

    since = Moment.from_ms(from)
    first: Instant = max(from, reading - 1000 * berlin.offset_at(since).seconds)
    if berlin.next_change(since) is some(change) and change.ms() <= first {
      from = change.ms()
    } else {
      prove reading_at(first) >= reading
      return first
    }
  }
}
