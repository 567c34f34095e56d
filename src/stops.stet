// The stops of the command line, and what's said about them: the warning and the note.
//
// Both ask whether the line would have worked in some span. The warning asks that of each whole
// stop, and the note of the pieces that the line's shutdowns leave of it.

import ./plan { Plan, read_span }
import ./spans { Instant, Span }
import ./timetable

// `typed` is "FROM TO", as the planner wrote it.
pub data Stop { span: Span, typed: Text }

pub fn read(from: Str, to: Str) -> Stop {
  Stop { span: read_span("--stop", from, to), typed: "{from} {to}" }
}

// The `idle` stops get a warning. A change gets the note if it was due out before `note_before`,
// which is none if every stop is idle, and so nothing changes.
pub data Verdict { idle: List<Stop>, note_before: Instant? }

// The rule for a warning, from the plan alone. At some time in `stoppage` from the start on, a
// shift would work, and the last car has still to reach a station, with all of the `stoppages`
// counted.
spec fn halts_work(stoppage: Span, plan: Plan, car_count: Int, stoppages: [Span]) -> Bool {
  any at: Int {
    stoppage.has(at)
      and plan.start <= at
      and plan.calendar.is_working(at)
      and timetable.has_work_left(plan, car_count, stoppages, at)
  }
}

pub fn judge(stops: [Stop], plan: Plan, car_count: Size) -> Verdict {
  // Promise: the idle stops are just those that halt no work.
  claim if succeeds {
    result.idle == stops.filter(
      stop => not halts_work(stop.span, plan, car_count, stops.map(each => each.span))
    )
  }

  // This saves a run of the line.
  if stops.is_empty() { return Verdict { idle: [], note_before: none } }

  // The stops put the end off, but don't count against each other's working time.
  end = timetable.end_of_work(plan, car_count, stops.map(stop => stop.span))
  work = plan.calendar.work_between(plan.start, end)

  var idle = List<Stop>(), in_work = List<Span>()
  for stop in stops {
    if stop.span.meets(work) { in_work.push(stop.span) } else { idle.push(stop) }
  }

  Verdict { idle, note_before: first_piece_in_work(in_work, plan.calendar.closures, work)?.from }
}

// The shutdowns cut the stoppages, which all meet `work`, into pieces. Returns the earliest piece
// that meets it too.
fn first_piece_in_work(stoppages: [Span], shutdowns: [Span], work: [Span]) -> Span? {
  // No other stoppage can have an earlier piece that does.
  first = try stoppages.min_by(stoppage => stoppage.from)

  // The work is in order, so there's no need to search all of it for each piece.
  lost = try work.first_where(span => span.meets([first]))
  spans.without(first.from, first.to, shutdowns).first_where(piece => piece.meets([lost]))
}
