import time
import ./calendar { Break, Shift, Weekday }
import ./german_time
import ./spans { Instant, Span }

pub fn at(text: Str) -> Instant {
  german_time.parse(text) catch _ { panic("a bad time") }
}

pub fn between(from: Str, to: Str) -> Span { Span { from: at(from), to: at(to) } }

pub fn day(text: Str) -> time.Date { time.Date.parse(text) else panic("a bad date") }

pub fn clock(text: Str) -> time.TimeOfDay { time.TimeOfDay.parse(text) else panic("a bad time") }

pub const weekdays: List<Weekday> = [:mon, :tue, :wed, :thu, :fri]

// `hours` and each break are written as in "06:00-14:00".
pub fn shift(days: [Weekday], hours: Str, breaks: [Str] = []) -> Shift {
  Shift {
    days: copy days,
    from: clock(hours[..5]),
    to: clock(hours[6..]),
    breaks: breaks.map(text => Break { from: clock(text[..5]), to: clock(text[6..]) }),
  }
}

pub const example_plan: Str = embed "../example/plan.json"
pub const example_cars: Str = embed "../example/cars.csv"
pub const trucks_plan: Str = embed "../example/trucks/plan.json"
pub const trucks_cars: Str = embed "../example/trucks/cars.csv"
