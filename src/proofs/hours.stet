// Facts about how working time adds up, and why the hours that are collected are the calendar's.
part of hours

spec fn worked_until(open: [Span], to: Int) -> Int { open.sum(span => span.overlap(span.from, to)) }

proof fn later_start_works_less(open: [Span], earlier: Int, later: Int, to: Int) {
  require earlier <= later
  claim worked(open, later, to) <= worked(open, earlier, to)
}

proof fn worked_from_inside(open: [Span], index: Int, from: Int, to: Int) {
  require spans.are_in_order(open), 0 <= index < open.size
  require open[index].from <= from <= open[index].to
  claim worked(open, from, to)
    == open[index].overlap(from, to) + worked_until(open[index + 1..], to)
}

// `open` covers the work of the shifts that start on these days, and nothing else.
spec fn has_days(open: [Span], week: Calendar, first_day: Int, last_day: Int) -> Bool {
  every at: Int {
    spans.covers(open, at) == any day: Int {
      first_day <= day <= last_day and any shift: Int { week.works_from(day, shift, at) }
    }
  }
}

proof fn one_more_day(
  before: [Span],
  after: [Span],
  found: [calendar.Work],
  week: Calendar,
  day: time.DayNumber,
  last_day: Int,
) {
  require day <= last_day, has_days(before, week, day + 1, last_day)
  require every shift: Int {
    every at: Int {
      calendar.lists(found, shift, at) == week.works_from(day, shift, at)
    }
  }

  require every at: Int {
    spans.covers(after, at) == (spans.covers(before, at) or any work in found { work.span.has(at) })
  }

  claim has_days(after, week, day, last_day)

  prove every work in found {
    every at: Int {
      if work.span.has(at) {
        calendar.lists(found, work.shift, at) and week.works_from(day, work.shift, at)
      }
    }
  }
}

proof fn days_leave_no_gap(hours: Hours, week: Calendar, first_day: Int, last_day: Int, last: Int) {
  require has_days(hours.open, week, first_day, last_day)
  require not german_time.has_reached((last_day + 1) * german_time.day_ms, last)
  claim hours.follows(week, last)
}

proof fn worked_counts_milliseconds(open: [Span], from: Int, to: Int) {
  require spans.are_in_order(open), from <= to
  decreases to - from
  claim worked(open, from, to) == range_list(from, to).count(at => spans.covers(open, at))

  if from == to { return }
  worked_counts_milliseconds(open, from, to - 1)
}

// What `latest_dispatch` finds in these hours is the calendar's own answer.
pub proof fn Hours.finds_last_in_time(
  self,
  week: Calendar,
  last: Instant,
  lead_ms: Int,
  needed: Instant,
  at: Instant,
) {
  require @follows(week, last), at <= needed <= last
  require @is_open(at), @worked_between(at, needed) >= lead_ms
  require every later: Int {
    if later <= needed and @is_open(later) and @worked_between(later, needed) >= lead_ms {
      later <= at
    }
  }

  claim is_last_in_time(week, lead_ms, needed, at)

  prove spans.covers(@open, at) or spans.covers(@open, at - 1)
  prove every ms in at..=needed { spans.covers(@open, ms) == week.is_working(ms) }
  prove every from in at..=needed {
    worked(@open, from, needed) == time_worked(week, from, needed)
  } by {
    worked_counts_milliseconds(@open, from, needed)
  }

  prove every later in at + 1..=needed {
    not is_in_time(week, lead_ms, needed, later) or @is_open(later)
  }
}

// A rack that's in time for one car is in time for any that comes later.
pub proof fn later_need_is_met(week: Calendar, lead_ms: Int, needed: Int, later: Int, at: Int) {
  require is_in_time(week, lead_ms, needed, at), needed <= later
  claim is_in_time(week, lead_ms, later, at)
}
