// Why a line that's run a day at a time keeps the plan's rule for arrivals, and what follows from
// that rule.
part of timetable

// The line has run in all of the shifts that start before `day`, at their takts, and at no other
// time.
spec fn has_run_before(line: Line, week: Calendar, takts: [Takt], day: Int) -> Bool {
  (every takt: Takt {
    every at: Int {
      if line.moves_at(takt, at) {
        any shift in 0..takts.size {
          takts[shift] == takt
            and any earlier: Int { earlier < day and week.works_from(earlier, shift, at) }
        }
      }
    }
  })
    and every earlier: Int {
      every shift: Int {
        every at: Int {
          if earlier < day and week.works_from(earlier, shift, at) {
            0 <= shift < takts.size and line.moves_at(takts[shift], at)
          }
        }
      }
    }
}

// `week` is the plan's calendar, closed before the start and during the stoppages.
spec fn is_stopped_week(week: Calendar, plan: Plan, stoppages: [Span]) -> Bool {
  week.shifts == plan.calendar.shifts and every at: Int {
    spans.covers(week.closures, at)
      == (spans.covers(plan.calendar.closures, at)
        or spans.earliest <= at < plan.start
        or spans.covers(stoppages, at))
  }
}

// All the work before `until` is in shifts that start before `day`.
spec fn starts_before(week: Calendar, day: Int, until: Int) -> Bool {
  every other: Int {
    every shift: Int {
      every at: Int {
        if at < until and week.works_from(other, shift, at) { other < day }
      }
    }
  }
}

proof fn arrival_is_due(
  line: Line,
  plan: Plan,
  stoppages: [Span],
  week: Calendar,
  day: Int,
  beats: Int,
  at: Int,
) {
  require line.start == plan.start, is_stopped_week(week, plan, stoppages)
  require has_run_before(line, week, plan.takts, day)
  claim if line.completes(beats, at) { is_due(plan, stoppages, beats, at) }

  if beats == 0 or not line.completes(beats, at) { return }

  misses_nothing(line, week, plan.takts, day, at - 1)
  count_is_the_plans(line, plan, stoppages, week, day, beats, at)
  count_is_the_plans(line, plan, stoppages, week, day, beats, at - 1)
}

// The line has missed nothing up to a time at which it moves. A shift that works by then began no
// later than the one that works then, so it was run.
proof fn misses_nothing(line: Line, week: Calendar, takts: [Takt], day: Int, moving: Int) {
  require has_run_before(line, week, takts, day), line.is_moving(moving)
  claim starts_before(week, day, moving + 1)

  line.moves_at_some_takt(moving)
}

proof fn count_is_the_plans(
  line: Line,
  plan: Plan,
  stoppages: [Span],
  week: Calendar,
  day: Int,
  beats: Int,
  until: Int,
) {
  require line.start == plan.start, is_stopped_week(week, plan, stoppages)
  require has_run_before(line, week, plan.takts, day)
  require plan.start <= until, starts_before(week, day, until)
  claim line.has_beaten(beats, until)
    == (progress(plan, stoppages, until) >= beats * whole_beat(plan.takts))

  speeds = range_list(plan.start, until).map(at => speed_at(plan, stoppages, at))
  prove every ms, speed in speeds {
    (line.is_moving(line.start + ms) or speed == 0) and every takt: Takt {
      if line.moves_at(takt, line.start + ms) {
        speed * takt.units == whole_beat(plan.takts) * 1000
      }
    }
  } by {
    speed_is_the_plans(line, plan, stoppages, week, day, plan.start + ms)
  }

  line.agrees_with_count(speeds, whole_beat(plan.takts), beats)
}

proof fn speed_is_the_plans(
  line: Line,
  plan: Plan,
  stoppages: [Span],
  week: Calendar,
  day: Int,
  at: Int,
) {
  require is_stopped_week(week, plan, stoppages), has_run_before(line, week, plan.takts, day)
  require plan.start <= at, starts_before(week, day, at + 1)
  claim line.is_moving(at) or speed_at(plan, stoppages, at) == 0
  claim every takt: Takt {
    if line.moves_at(takt, at) {
      speed_at(plan, stoppages, at) * takt.units == whole_beat(plan.takts) * 1000
    }
  }

  prove every other: Int {
    every shift: Int {
      week.works_from(other, shift, at)
        == (plan.calendar.works_from(other, shift, at) and not spans.covers(stoppages, at))
    }
  }

  if takt_at(plan, stoppages, at) is some(takt) {
    prove line.moves_at(takt, at)

    takt_divides_beat(plan.takts, takt)
  } else {
    prove every takt: Takt { not line.moves_at(takt, at) }
  }
}

proof fn takt_divides_beat(takts: [Takt], takt: Takt) {
  require takts.has(takt)
  claim whole_beat(takts) / takt.units * takt.units == whole_beat(takts)

  (others, last) = (takts[..takts.size - 1], takts[takts.size - 1])
  if last != takt { takt_divides_beat(others, takt) }
}

// A due time is within a limit just if the line has done the beats by then.
proof fn due_by(plan: Plan, stoppages: [Span], beats: Int, at: Int, limit: Int) {
  require is_due(plan, stoppages, beats, at), plan.start <= limit
  claim (at <= limit) == (progress(plan, stoppages, limit) >= beats * whole_beat(plan.takts))
}

// A car's arrival doesn't depend on any supplier's slots.
pub proof fn slots_move_no_arrival(
  plan: Plan,
  other: Plan,
  stoppages: [Span],
  beats: Int,
  at: Int,
  other_at: Int,
) {
  require plan.differs_only_in_slots(other)
  require is_due(plan, stoppages, beats, at), is_due(other, stoppages, beats, other_at)
  claim at == other_at

  more_beats_are_due_later(plan, stoppages, beats, beats, at, other_at)
}

// The plan's own rule keeps the cars in order, and the stations.
pub proof fn more_beats_are_due_later(
  plan: Plan,
  stoppages: [Span],
  fewer: Int,
  more: Int,
  first: Int,
  second: Int,
) {
  require fewer <= more,
    is_due(plan, stoppages, fewer, first),
    is_due(plan, stoppages, more, second)
  claim first <= second
}
