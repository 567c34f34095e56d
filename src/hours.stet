// A supplier's working hours, and counting a lead time backward through them.

part proofs/hours

import time
import ./calendar { Calendar }
import ./german_time
import ./spans { Instant, Span }

// How many milliseconds a supplier with this calendar works between two times.
spec fn time_worked(week: Calendar, from: Int, to: Int) -> Int {
  range_list(from, to).count(at => week.is_working(at))
}

// Whether a rack that leaves at `at` does so in the supplier's hours, closing time included, with
// the whole lead time left before it's needed.
pub spec fn is_in_time(week: Calendar, lead_ms: Int, needed: Int, at: Int) -> Bool {
  at <= needed
    and (week.is_working(at) or week.is_working(at - 1))
    and time_worked(week, at, needed) >= lead_ms
}

// The rule for a dispatch, from the calendar alone: it's in time, and no later one would be.
pub spec fn is_last_in_time(week: Calendar, lead_ms: Int, needed: Int, at: Int) -> Bool {
  opaque
  is_in_time(week, lead_ms, needed, at)
    and every later: Int { later <= at or not is_in_time(week, lead_ms, needed, later) }
}

pub type Hours { open: List<Span> }
  claim spans.are_in_order(@open)

spec fn worked(open: [Span], from: Int, to: Int) -> Int { open.sum(span => span.overlap(from, to)) }

// How many milliseconds the supplier works between two times.
pub spec fn Hours.worked_between(self, from: Int, to: Int) -> Int { worked(@open, from, to) }

// Opening and closing time both count.
pub spec fn Hours.is_open(self, at: Int) -> Bool {
  any span in @open { span.from <= at <= span.to }
}

// Whether these are exactly the calendar's hours, from when they begin until `last`.
pub spec fn Hours.follows(self, week: Calendar, last: Int) -> Bool {
  opaque
  every earlier: Int {
    every at: Int {
      if spans.covers(@open, earlier) and earlier <= at <= max(earlier, last) {
        spans.covers(@open, at) == week.is_working(at)
      }
    }
  }
}

fn Hours.add(edit self, span: Span) {
  require @open.last() is not some(last) or last.to <= span.from

  @open.push(span)
}

// Returns enough of a calendar to time any rack that's needed from `first` to `last`.
pub fn Hours.covering(week: Calendar, first: Instant, last: Instant, lead_ms: Int) -> Hours {
  claim if succeeds { result.follows(week, last) }

  var latest_first = List<Span>(), date = german_time.date_of(last), worked_before_first = 0
  spec last_day = time.epoch_day(date)
  while worked_before_first < lead_ms
      or latest_first.last() is not some(earliest)
      or earliest.from > first {
    // The list has all the work of the days after `date`, up to the day of `last`.
    invariant has_days(latest_first, week, time.epoch_day(date) + 1, last_day)

    found = week.work_on(date)
    spec later_days = latest_first
    for index, work in reverse found {
      invariant every at: Int {
        spans.covers(latest_first, at)
          == (spans.covers(later_days, at) or any done in found[index..] { done.span.has(at) })
      }

      latest_first.push(work.span)
      worked_before_first += max(min(work.span.to, first) - work.span.from, 0)
    }

    proof one_more_day(later_days, latest_first, found, week, time.epoch_day(date), last_day)
    date = calendar.days_after(date, -1)
  }

  var hours = Hours { open: [] }
  for index, span in reverse latest_first {
    invariant hours.open == latest_first[index..].reversed()

    hours.add(span)
  }

  prove every at: Int {
    spans.covers(hours.open, at) == spans.covers(latest_first, at)
  }

  proof days_leave_no_gap(hours, week, time.epoch_day(date) + 1, last_day, last)
  hours
}

// Returns the last time at which the supplier is open and has `lead_ms` of working time left before
// `needed`, or none if these hours don't go back that far.
pub fn Hours.latest_dispatch(self, needed: Instant, lead_ms: Int) -> Instant? {
  require lead_ms >= 0
  claim if result is some(at) {
    at <= needed and @is_open(at) and @worked_between(at, needed) == lead_ms
  }

  claim every later: Int {
    if later <= needed and @is_open(later) and @worked_between(later, needed) >= lead_ms {
      result is some(at) and later <= at
    }
  }

  opened = @open.partition_point(span => span.from <= needed)

  var left = lead_ms
  for index in reverse 0..opened {
    invariant left == lead_ms - worked_until(@open[index..], needed)
    invariant left > 0 or (left == 0 and index == opened and lead_ms == 0)

    span = @open[index]
    end = min(span.to, needed)
    if left <= end - span.from {
      prove every later: Int {
        if left > 0 and later > end - left { worked(@open, later, needed) < lead_ms }
      } by {
        if left > 0 and later > end - left {
          worked_from_inside(@open, index, end - left + 1, needed)
          later_start_works_less(@open, end - left + 1, later, needed)
        }
      }

      return end - left
    }

    left -= end - span.from
  }

  none
}

// Returns the last time at which the supplier is open and has `work_ms` of working time left before
// `until`. If these hours don't go back that far, it replaces them with some that do and that may
// end at `until`, so a later call can't have a later `until`.
pub fn Hours.count_back(edit self, week: Calendar, until: Instant, work_ms: Int) -> Instant {
  require work_ms >= 0
  proved require @follows(week, until)
  claim if succeeds {
    @follows(week, until) and is_last_in_time(week, work_ms, until, result)
  }

  if @latest_dispatch(until, work_ms) is some(at) {
    proof @finds_last_in_time(week, until, work_ms, until, at)
    return at
  }

  self = Hours.covering(week, until, until, work_ms)
  at = @latest_dispatch(until, work_ms) else panic("the hours cover the work")
  proof @finds_last_in_time(week, until, work_ms, until, at)
  at
}
