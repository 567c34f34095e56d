// A weekly pattern of shifts, less their breaks and any closures. The line has one, and so does
// each supplier.

import time { Date, TimeOfDay }
import ./german_time { OutOfDates, day_ms }
import ./spans { Span }

const week_ms = 7 * day_ms

pub type Weekday = mon | tue | wed | thu | fri | sat | sun

pub data Break { from: TimeOfDay, to: TimeOfDay }

// A shift starts on each of `days`. It ends on the next day unless `to` is later than `from`.
pub data Shift { days: List<Weekday>, from: TimeOfDay, to: TimeOfDay, breaks: List<Break> = [] }

// What's wrong with the shift at this index.
pub data BadShift { index: Int, problem: Problem }

pub table Problem | message: Str {
  no_days         | "has no days"
  repeated_day    | "lists a day twice"
  break_outside   | "has a break that isn't inside it"
  breaks_overlap  | "has breaks that overlap"
  all_breaks      | "has no time left between its breaks"
  shifts_overlap  | "overlaps a shift that's listed before it"
}

// Unbroken working time, in the shift with this index.
pub data Work { span: Span, shift: Int }

pub type Calendar { pub readonly shifts: List<Shift>, pub readonly closures: List<Span> }

pub fn Calendar.new(take shifts: List<Shift>, take closures: List<Span>) -> Calendar {
  claim if succeeds { result.closures == closures }

  for index, shift in shifts {
    if shift.problem() is some(problem) { fail BadShift { index, problem } }
    if shifts[..index].any(other => other.overlaps(shift)) {
      fail BadShift { index, problem: :shifts_overlap }
    }
  }

  Calendar { shifts, closures }
}

pub fn Calendar.also_closed(self, closures: [Span]) -> Calendar {
  claim result.closures == @closures + closures

  Calendar { shifts: @shifts, closures: @closures + closures }
}

// Returns the working time of the shifts that start on `date`, in order.
pub fn Calendar.work_on(self, date: Date) -> List<Work> {
  claim if succeeds {
    every work in result {
      every at: Int { not (work.span.has(at) and spans.covers(@closures, at)) }
    }
  }

  weekday = Weekday.all[date.weekday() - 1]
  var found = List<Work>()
  for index, shift in @shifts {
    if not shift.days.has(weekday) { continue }
    for span in shift.work_on(date, @closures) { found.push(Work { span, shift: index }) }
  }

  found.sort_by(work => work.span.from)
  found
}

pub fn days_after(date: Date, days: Int) -> Date { date.plus_days(days) else fail OutOfDates {} }

fn Shift.work_on(self, date: Date, closures: [Span]) -> List<Span> {
  claim if succeeds {
    every at: Int {
      not (spans.covers(result, at) and spans.covers(closures, at))
    }
  }

  from = german_time.first_showing(date, @from)
  to = german_time.first_showing(if @from < @to { date } else { days_after(date, 1) }, @to)

  var pauses = copy closures
  for pause in @breaks {
    day = if @from <= pause.from { date } else { days_after(date, 1) }
    start = german_time.first_showing(day, pause.from)

    // A break keeps its length when the clocks change.
    pauses.push(Span { from: start, to: start + pause.length() })
  }

  spans.without(from, to, pauses)
}

fn Shift.problem(self) -> Problem? {
  if @days.is_empty() { return :no_days }
  if Set.of(@days).size < @days.size { return :repeated_day }

  var free_from = 0
  for pause in @breaks.sorted_by(pause => @offset_of(pause)) {
    if @offset_of(pause) < free_from { return :breaks_overlap }
    free_from = @offset_of(pause) + pause.length()
    if pause.from == pause.to or free_from > @length() { return :break_outside }
  }

  if @breaks.sum(pause => pause.length()) == @length() { :all_breaks } else { none }
}

fn Shift.overlaps(self, other: Shift) -> Bool {
  @days.any(day => other.days.any(other_day => {
    gap = (other.start_in_week(other_day) - @start_in_week(day)).floor_mod(week_ms)
    gap < @length() or week_ms - gap < other.length()
  }))
}

fn Shift.start_in_week(self, day: Weekday) -> Int { Int(day) * day_ms + @from.ms_since_midnight() }

fn Shift.offset_of(self, pause: Break) -> Int {
  (pause.from.ms_since_midnight() - @from.ms_since_midnight()).floor_mod(day_ms)
}

fn Shift.length(self) -> Int { ms_until_next(@from, @to) }

fn Break.length(self) -> Int { ms_until_next(@from, @to) }

// How long it is from `from` until a clock next shows `to`. That's a whole day if they're equal.
fn ms_until_next(from: TimeOfDay, to: TimeOfDay) -> Int {
  difference = to.ms_since_midnight() - from.ms_since_midnight()
  if difference > 0 { difference } else { difference + day_ms }
}
