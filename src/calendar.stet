// A weekly pattern of shifts, less their breaks and any closures. The line has one, and so does
// each supplier.

part proofs/calendar

import time { Date, TimeOfDay }
import ./german_time { day_ms, has_reached }
import ./refusal { OutOfDates }
import ./spans { Instant, Span }

const week_ms = 7 * day_ms

// The clocks don't change on this day or the next.
const ordinary_day: Date = Date.parse("2027-01-11") else panic("that's a date")

pub type Weekday = mon | tue | wed | thu | fri | sat | sun

// The claims below go by this order, as the code does.
claim Weekday.all == [:mon, :tue, :wed, :thu, :fri, :sat, :sun]

pub data Break { from: TimeOfDay, to: TimeOfDay }

// A shift starts on each of `days`. It ends on the next day unless `to` is later than `from`.
pub data Shift { days: List<Weekday>, from: TimeOfDay, to: TimeOfDay, breaks: List<Break> = [] }

// What's wrong with the shift at this index.
pub data BadShift { index: Int, problem: Problem }

pub table Problem | message: Str {
  no_days         | "has no days"
  repeated_day    | "lists a day twice"
  break_outside   | "has a break that isn't inside it"
  breaks_overlap  | "has breaks that overlap"
  all_breaks      | "has no time left between its breaks"
  shifts_overlap  | "overlaps a shift that's listed before it"
}

// Unbroken working time, in the shift with this index.
pub data Work { span: Span, shift: Int }

pub type Calendar { pub readonly shifts: List<Shift>, pub readonly closures: List<Span> }
  // Promise: no shifts overlap.
  claim every later in 0..@shifts.size {
    every earlier in 0..later { @shifts[earlier].is_clear_of(@shifts[later]) }
  }

// In claims, a day is a count from 1 January 1970, which was a Thursday.
spec fn Shift.starts_on(self, day: Int) -> Bool { @days.has(Weekday.all[(day + 3).floor_mod(7)]) }

// The clocks' reading when they next show `clock`, once the shift has begun on `day`.
spec fn Shift.reading(self, day: Int, clock: TimeOfDay) -> Int {
  (if @from <= clock { day } else { day + 1 }) * day_ms + clock.ms_since_midnight()
}

spec fn Shift.begins(self, day: Int) -> Int { day * day_ms + @from.ms_since_midnight() }

spec fn Shift.ends(self, day: Int) -> Int { @begins(day) + @length() }

// Whether the two shifts never overlap on the clock, whichever days they start on.
spec fn Shift.is_clear_of(self, other: Shift) -> Bool {
  opaque
  every day: Int {
    every other_day: Int {
      if @starts_on(day) and other.starts_on(other_day) {
        @ends(day) <= other.begins(other_day) or other.ends(other_day) <= @begins(day)
      }
    }
  }
}

// A break lasts for its length from when the clocks first reach it, even if they then change.
spec fn Shift.is_in_break(self, day: Int, pause: Break, at: Int) -> Bool {
  has_reached(@reading(day, pause.from), at)
    and not has_reached(@reading(day, pause.from), at - pause.length())
}

// Whether the shift that begins on `day` is under way at `at`, and isn't in a break.
spec fn Shift.works(self, day: Int, at: Int) -> Bool {
  opaque
  has_reached(@begins(day), at)
    and not has_reached(@ends(day), at)
    and every pause in @breaks { not @is_in_break(day, pause, at) }
}

// Whether the shift with this index starts on `day`, and works in the millisecond that begins at
// `at`.
pub spec fn Calendar.works_from(self, day: Int, shift: Int, at: Int) -> Bool {
  0 <= shift < @shifts.size
    and @shifts[shift].starts_on(day)
    and @shifts[shift].works(day, at)
    and not spans.covers(@closures, at)
}

// Whether the shift with this index works at `at`, whichever day it started on.
pub spec fn Calendar.works(self, shift: Int, at: Int) -> Bool {
  any day: Int { @works_from(day, shift, at) }
}

// Whether any shift does.
pub spec fn Calendar.is_working(self, at: Int) -> Bool {
  any shift in 0..@shifts.size { @works(shift, at) }
}

pub spec fn lists(found: [Work], shift: Int, at: Int) -> Bool {
  any work in found { work.shift == shift and work.span.has(at) }
}

pub fn Calendar.new(take shifts: List<Shift>, take closures: List<Span>) -> Calendar {
  claim if succeeds { result.shifts == shifts and result.closures == closures }

  for index, shift in shifts {
    if shift.problem() is some(problem) { fail BadShift { index, problem } }
    if shifts[..index].any(other => other.overlaps(shift)) {
      fail BadShift { index, problem: :shifts_overlap }
    }
  }

  Calendar { shifts, closures }
}

pub fn Calendar.also_closed(self, closures: [Span]) -> Calendar {
  claim result.shifts == @shifts and result.closures == @closures + closures

  Calendar { shifts: @shifts, closures: @closures + closures }
}

// Returns the working time of the shifts that start on `date`, in order.
pub fn Calendar.work_on(self, date: Date) -> List<Work> {
  // Promise: working time is exactly the shifts on their days, less breaks and closures.
  claim if succeeds {
    every shift: Int {
      every at: Int {
        lists(result, shift, at) == @works_from(time.epoch_day(date), shift, at)
      }
    }
  }

  weekday = Weekday.all[date.weekday() - 1]

  var found = List<Work>()
  for index, shift in @shifts {
    invariant every done: Int {
      every at: Int {
        lists(found, done, at) == (done < index and @works_from(time.epoch_day(date), done, at))
      }
    }

    if not shift.days.has(weekday) { continue }
    stretches = shift.work_on(date, @closures)
    spec earlier = found
    for count, span in stretches {
      invariant every done: Int {
        every at: Int {
          lists(found, done, at)
            == (lists(earlier, done, at)
              or (done == index and spans.covers(stretches[..count], at)))
        }
      }

      found.push(Work { span, shift: index })
    }
  }

  found.sort_by(work => work.span.from)
  found
}

// Returns the working time from `from` to `to`. It searches until some work reaches `to`, so `to`
// should be a time at which there's work, or has just been.
pub fn Calendar.work_between(self, from: Instant, to: Instant) -> List<Span> {
  claim if succeeds {
    every at: Int {
      spans.covers(result, at) == (from <= at < to and @is_working(at))
    }
  }

  var found = List<Span>()
  if from >= to { return found }

  // A night shift may have begun the day before.
  var date = days_after(german_time.date_of(from), -1)
  loop {
    invariant every at: Int {
      spans.covers(found, at) == (from <= at < to and @works_before(time.epoch_day(date), at))
    }

    day = @work_on(date)
    spec earlier = found
    for index, work in day {
      invariant every at: Int {
        spans.covers(found, at)
          == (spans.covers(earlier, at)
            or (from <= at < to and any done in day[..index] { done.span.has(at) }))
      }

      (begins, ends) = (max(work.span.from, from), min(work.span.to, to))
      if begins < ends { found.push(Span { from: begins, to: ends }) }
    }

    proof one_more_day(self, time.epoch_day(date), day)
    prove every work in day {
      @works_from(time.epoch_day(date), work.shift, work.span.to - 1)
    }

    if day.any(work => work.span.to >= to) { return found }
    date = days_after(date, 1)
  }
}

// Whether any shift's work, closing time included, meets a multiple of `slot_ms` on a day with no
// closure or clock change.
pub fn Calendar.usually_has_mark(self, slot_ms: Int) -> Bool {
  @shifts.any(shift => {
    shift.work_on(ordinary_day, []).any(span => span.from.round_up(slot_ms) <= span.to)
  })
}

pub fn days_after(date: Date, days: Int) -> Date {
  claim if succeeds { time.epoch_day(result) == time.epoch_day(date) + days }

  date.plus_days(days) else fail OutOfDates {}
}

fn Shift.work_on(self, date: Date, closures: [Span]) -> List<Span> {
  claim if succeeds {
    every at: Int {
      spans.covers(result, at)
        == (@works(time.epoch_day(date), at) and not spans.covers(closures, at))
    }
  }

  from = german_time.first_showing(date, @from)
  to = german_time.first_showing(if @from < @to { date } else { days_after(date, 1) }, @to)

  var pauses = copy closures
  for index, pause in @breaks {
    invariant every at: Int {
      spans.covers(pauses, at)
        == (spans.covers(closures, at)
          or any done in @breaks[..index] { @is_in_break(time.epoch_day(date), done, at) })
    }

    day = if @from <= pause.from { date } else { days_after(date, 1) }
    start = german_time.first_showing(day, pause.from)

    // A break keeps its length when the clocks change.
    pauses.push(Span { from: start, to: start + pause.length() })
  }

  spans.without(from, to, pauses)
}

fn Shift.problem(self) -> Problem? {
  if @days.is_empty() { return :no_days }
  if Set.of(@days).size < @days.size { return :repeated_day }

  var free_from = 0
  for pause in @breaks.sorted_by(pause => @offset_of(pause)) {
    if @offset_of(pause) < free_from { return :breaks_overlap }
    free_from = @offset_of(pause) + pause.length()
    if pause.from == pause.to or free_from > @length() { return :break_outside }
  }

  if @breaks.sum(pause => pause.length()) == @length() { :all_breaks } else { none }
}

fn Shift.overlaps(self, other: Shift) -> Bool {
  claim result or @is_clear_of(other)

  @days.any(day => other.days.any(other_day => {
    gap = (other.start_in_week(other_day) - @start_in_week(day)).floor_mod(week_ms)
    gap < @length() or week_ms - gap < other.length()
  }))
}

fn Shift.start_in_week(self, day: Weekday) -> Int { Int(day) * day_ms + @from.ms_since_midnight() }

fn Shift.offset_of(self, pause: Break) -> Int {
  (pause.from.ms_since_midnight() - @from.ms_since_midnight()).floor_mod(day_ms)
}

// The claims above use these two lengths, so each has a claim of its own.
fn Shift.length(self) -> Int {
  claim leads_to(@from, result, @to)

  ms_until_next(@from, @to)
}

fn Break.length(self) -> Int {
  claim leads_to(@from, result, @to)

  ms_until_next(@from, @to)
}

spec fn leads_to(from: TimeOfDay, ms: Int, to: TimeOfDay) -> Bool {
  0 < ms <= day_ms and (from.ms_since_midnight() + ms) % day_ms == to.ms_since_midnight()
}

// How long it is from `from` until a clock next shows `to`. That's a whole day if they're equal.
fn ms_until_next(from: TimeOfDay, to: TimeOfDay) -> Int {
  claim leads_to(from, result, to)

  difference = to.ms_since_midnight() - from.ms_since_midnight()
  if difference > 0 { difference } else { difference + day_ms }
}
