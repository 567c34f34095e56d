import time
import ./german_time
import ./spans { Instant, Span }

pub fn at(text: Str) -> Instant {
  german_time.parse(text) catch _ { panic("a bad time") }
}

pub fn between(from: Str, to: Str) -> Span { Span { from: at(from), to: at(to) } }

pub fn day(text: Str) -> time.Date { time.Date.parse(text) else panic("a bad date") }

pub fn clock(text: Str) -> time.TimeOfDay { time.TimeOfDay.parse(text) else panic("a bad time") }
