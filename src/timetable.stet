// When each car reaches each station.

part proofs/timetable

import time
import ./calendar { Calendar }
import ./german_time
import ./line { Line, Takt }
import ./plan { Plan, Station }
import ./refusal { TooLong }
import ./spans { Instant, Span }

// How long after the start the last car may reach the furthest station.
const max_days = 3650

const midnight = time.TimeOfDay { hour: 0, minute: 0, second: 0, ms: 0 }

pub type Timetable { line: Line }

// Whether a car that has this many beats to go arrives at `at`.
pub spec fn Timetable.completes(self, beats: Int, at: Int) -> Bool {
  opaque
  0 <= beats <= Int.max_value() and @line.completes(beats, at)
}

// The takt in the millisecond that begins at `at`, or none if the line stands still then.
spec fn takt_at(plan: Plan, stoppages: [Span], at: Int) -> Takt? {
  if at < plan.start or spans.covers(stoppages, at) { return none }
  shift = try range_list(0, plan.takts.size).find_where(shift => plan.calendar.works(shift, at))
  plan.takts[shift]
}

// A whole beat, in parts that are small enough for every takt to divide it.
spec fn whole_beat(takts: [Takt]) -> Int {
  claim result > 0

  last = takts.last() else return 1
  whole_beat(takts[..takts.size - 1]) * last.units
}

// How many of those parts the line moves in one millisecond. A takt's units are microseconds.
spec fn speed_at(plan: Plan, stoppages: [Span], at: Int) -> Int {
  opaque

  claim result >= 0

  takt = takt_at(plan, stoppages, at) else return 0
  whole_beat(plan.takts) / takt.units * 1000
}

spec fn progress(plan: Plan, stoppages: [Span], until: Int) -> Int {
  range_list(plan.start, until).sum(at => speed_at(plan, stoppages, at))
}

// The rule for an arrival, from the plan alone: `at` is the first millisecond by which the line has
// done this many beats.
pub spec fn is_due(plan: Plan, stoppages: [Span], beats: Int, at: Int) -> Bool {
  opaque
  goal = beats * whole_beat(plan.takts)
  plan.start <= at
    and progress(plan, stoppages, at) >= goal
    and (at == plan.start or progress(plan, stoppages, at - 1) < goal)
}

// Whether every arrival in the timetable keeps that rule.
pub spec fn Timetable.follows(self, plan: Plan, stoppages: [Span]) -> Bool {
  every beats: Int {
    every at: Int {
      if @completes(beats, at) { is_due(plan, stoppages, beats, at) }
    }
  }
}

// Within 3650 days of 24 hours, the line does the beats that bring the last car to every station.
spec fn ends_in_time(plan: Plan, car_count: Int, stoppages: [Span]) -> Bool {
  done = progress(plan, stoppages, plan.start + 3650 * 24h.ms())
  car_count == 0 or every station in plan.stations {
    done >= (car_count - 1 + station.position) * whole_beat(plan.takts)
  }
}

// Runs the line until the last of `car_count` cars has reached the last station, or is too late.
pub fn Timetable.new(plan: Plan, car_count: Size, stoppages: [Span]) -> Timetable {
  // Promise: a car arrives in the first millisecond by which the line has done its beats.
  claim if succeeds { result.follows(plan, stoppages) }

  // Promise: the work ends within 3650 days, and is refused as too long only if it takes longer.
  claim if succeeds { ends_in_time(plan, car_count, stoppages) }
  claim if fails TooLong(_) { not ends_in_time(plan, car_count, stoppages) }

  var line = Line.new(plan.start, plan.takts)
  if car_count == 0 { return Timetable { line } }

  last_station = plan.stations.last() else panic("a plan has a station")
  beats = beats_to_reach(car_count - 1, last_station)
  deadline = plan.start + max_days * german_time.day_ms
  before_start = Span { from: spans.earliest, to: plan.start }
  week = plan.calendar.also_closed([before_start]).also_closed(stoppages)

  // The plan may start in a night shift that began the day before.
  var date = calendar.days_after(german_time.date_of(plan.start), -1)
  while line.time_after(beats) is none and german_time.first_showing(date, midnight) < deadline {
    // No earlier shift is missing, since any before the first date ended before the start.
    invariant has_run_before(line, week, plan.takts, time.epoch_day(date))

    run_day(edit line, week, plan.takts, date)
    date = calendar.days_after(date, 1)
  }

  prove every done: Int {
    every at: Int {
      if line.completes(done, at) { is_due(plan, stoppages, done, at) }
    }
  } by {
    arrival_is_due(line, plan, stoppages, week, time.epoch_day(date), done, at)
  }

  end = line.time_after(beats) else {
    proof count_is_the_plans(line, plan, stoppages, week, time.epoch_day(date), beats, deadline)
    fail TooLong { station: last_station.name, max_days }
  }

  proof due_by(plan, stoppages, beats, end, deadline)
  if end > deadline { fail TooLong { station: last_station.name, max_days } }

  Timetable { line }
}

fn run_day(edit line: Line, week: Calendar, takts: [Takt], date: time.Date) {
  proved require has_run_before(line, week, takts, time.epoch_day(date))
  claim line.start == old line.start
  claim if succeeds { has_run_before(line, week, takts, time.epoch_day(date) + 1) }

  spec day = time.epoch_day(date)
  found = week.work_on(date)
  for index, work in found {
    invariant every done in found[..index] { 0 <= done.shift < takts.size }
    invariant every takt: Takt {
      every at: Int {
        line.moves_at(takt, at)
          == ((old line).moves_at(takt, at)
            or any done in found[..index] { done.span.has(at) and takts.get(done.shift) == takt })
      }
    }

    line.run(work.span, takts[work.shift])
  }

  prove every work in found {
    every at: Int {
      if work.span.has(at) {
        calendar.lists(found, work.shift, at) and week.works_from(day, work.shift, at)
      }
    }
  }

  prove every shift: Int {
    every at: Int {
      if week.works_from(day, shift, at) { calendar.lists(found, shift, at) }
    }
  }
}

// `car` is a place in the build order, from 0.
pub fn Timetable.arrival(self, car: Size, station: Station) -> Instant {
  claim @completes(car + station.position, result)

  @line.time_after(beats_to_reach(car, station)) else panic("the line was run for every car")
}

// Whether the last car has still to reach some station at `at`.
pub spec fn has_work_left(plan: Plan, car_count: Int, stoppages: [Span], at: Int) -> Bool {
  car_count > 0 and any station in plan.stations {
    progress(plan, stoppages, at) < (car_count - 1 + station.position) * whole_beat(plan.takts)
  }
}

// Returns when the last car reaches the furthest station, or the start if there are no cars.
pub fn end_of_work(plan: Plan, car_count: Size, stoppages: [Span]) -> Instant {
  claim if succeeds {
    every at: Int {
      if plan.start <= at {
        (at < result) == has_work_left(plan, car_count, stoppages, at)
      }
    }
  }

  if car_count == 0 { return plan.start }

  last_station = plan.stations.last() else panic("a plan has a station")
  end = Timetable.new(plan, car_count, stoppages).arrival(car_count - 1, last_station)
  prove every at: Int {
    if plan.start <= at { (at < end) == has_work_left(plan, car_count, stoppages, at) }
  } by {
    if plan.start <= at {
      due_by(plan, stoppages, car_count - 1 + last_station.position, end, at)
    }
  }

  end
}

// The first car is at position 0 at the start, and each other car is one position behind the last.
fn beats_to_reach(car: Size, station: Station) -> Int { car + station.position }

// Promise: no car reaches a station before the cars ahead of it, or before it has reached those on
// the way, since either of those takes fewer beats.
pub proof fn cars_keep_their_order(
  timetable: Timetable,
  fewer: Int,
  more: Int,
  first: Int,
  second: Int,
) {
  about timetable.completes(fewer, first), timetable.completes(more, second)
  claim if fewer <= more
      and timetable.completes(fewer, first)
      and timetable.completes(more, second) {
    first <= second
  }

  if 0 <= fewer <= more {
    line.later_beats_are_never_earlier(timetable.line, fewer, more, first, second)
  }
}

// Promise: a car that has to move only ever arrives at the end of a millisecond in which a shift
// works, and so never from inside a break, a shutdown or a stoppage.
pub proof fn no_arrival_in_a_pause(plan: Plan, stoppages: [Span], beats: Int, at: Int) {
  require beats > 0, is_due(plan, stoppages, beats, at)
  claim plan.start < at and plan.calendar.is_working(at - 1)
  claim not spans.covers(stoppages, at - 1) and not spans.covers(plan.calendar.closures, at - 1)
}

// Promise: adding stoppages never brings an arrival forward.
pub proof fn stoppages_never_hasten(
  plan: Plan,
  fewer: [Span],
  more: [Span],
  beats: Int,
  before: Int,
  after: Int,
) {
  require every stoppage in fewer { more.has(stoppage) }
  require is_due(plan, fewer, beats, before), is_due(plan, more, beats, after)
  claim before <= after

  if after < before {
    prove every at in plan.start..after { speed_at(plan, more, at) <= speed_at(plan, fewer, at) }
    prove progress(plan, more, after) <= progress(plan, fewer, after)
  }
}
