// When each car reaches each station.

import ./calendar
import ./german_time
import ./line { Line }
import ./plan { Plan, Station }
import ./spans { Instant, Span }

pub type Timetable { line: Line }

pub spec fn Timetable.arrives(self, car: Int, station: Station, at: Int) -> Bool {
  @line.completes(car + station.position, at)
}

// Runs the line until the last of `car_count` cars has reached the last station.
pub fn Timetable.new(plan: Plan, car_count: Size, stoppages: [Span]) -> Timetable {
  var line = Line.new(plan.start, plan.takts)
  if car_count == 0 { return Timetable { line } }

  last_station = plan.stations.last() else panic("a plan has a station")
  beats = beats_to_reach(car_count - 1, last_station)
  before_start = Span { from: spans.earliest, to: plan.start }
  week = plan.calendar.also_closed([before_start]).also_closed(stoppages)

  // The plan may start in a night shift that began the day before.
  var date = calendar.days_after(german_time.date_of(plan.start), -1)
  while line.time_after(beats) is none {
    for work in week.work_on(date) { line.run(work.span, plan.takts[work.shift]) }
    date = calendar.days_after(date, 1)
  }

  Timetable { line }
}

// `car` is a place in the build order, from 0.
pub fn Timetable.arrival(self, car: Size, station: Station) -> Instant {
  claim @arrives(car, station, result)

  @line.time_after(beats_to_reach(car, station)) else panic("the line was run for every car")
}

// The first car is at position 0 at the start, and each other car is one position behind the last.
fn beats_to_reach(car: Size, station: Station) -> Int { car + station.position }

// No car reaches a station before the cars ahead of it, or before it has reached those on the way.
pub proof fn cars_keep_their_order(
  timetable: Timetable,
  ahead: Int,
  behind: Int,
  near: Station,
  far: Station,
  first: Int,
  second: Int,
) {
  require 0 <= ahead <= behind, near.position <= far.position
  claim if timetable.arrives(ahead, near, first) and timetable.arrives(behind, far, second) {
    first <= second
  }

  (fewer, more) = (ahead + near.position, behind + far.position)
  line.later_beats_are_never_earlier(timetable.line, fewer, more, first, second)
}
