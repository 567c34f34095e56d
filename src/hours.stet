// A supplier's working hours, and counting a lead time backward through them.

import ./calendar { Calendar }
import ./german_time
import ./spans { Instant, Span }

pub type Hours { open: List<Span> }
  claim spans.are_in_order(@open)

spec fn worked(open: [Span], from: Int, to: Int) -> Int { open.sum(span => span.overlap(from, to)) }

// How many milliseconds the supplier works between two times.
pub spec fn Hours.worked_between(self, from: Int, to: Int) -> Int { worked(@open, from, to) }

// Opening and closing time both count.
pub spec fn Hours.is_open(self, at: Int) -> Bool {
  any span in @open { span.from <= at <= span.to }
}

fn Hours.add(edit self, span: Span) {
  require @open.last() is not some(last) or last.to <= span.from

  @open.push(span)
}

// Returns enough of a calendar to time any rack that's needed from `first` to `last`.
pub fn Hours.covering(week: Calendar, first: Instant, last: Instant, lead_ms: Int) -> Hours {
  var latest_first = List<Span>(), date = german_time.date_of(last), worked_before_first = 0
  while worked_before_first <= lead_ms {
    for work in reverse week.work_on(date) {
      latest_first.push(work.span)
      worked_before_first += max(min(work.span.to, first) - work.span.from, 0)
    }

    date = calendar.days_after(date, -1)
  }

  var hours = Hours { open: [] }
  for span in reverse latest_first { hours.add(span) }
  hours
}

// Returns the last time at which the supplier is open and has `lead_ms` of working time left before
// `needed`, or none if these hours don't go back that far.
pub fn Hours.latest_dispatch(self, needed: Instant, lead_ms: Int) -> Instant? {
  require lead_ms >= 0
  claim if result is some(at) {
    at <= needed and @is_open(at) and @worked_between(at, needed) == lead_ms
  }

  claim every later: Int {
    if later <= needed and @is_open(later) and @worked_between(later, needed) >= lead_ms {
      result is some(at) and later <= at
    }
  }

  opened = @open.partition_point(span => span.from <= needed)

  var left = lead_ms
  for index in reverse 0..opened {
    invariant left == lead_ms - worked_until(@open[index..], needed)
    invariant left > 0 or (left == 0 and index == opened and lead_ms == 0)

    span = @open[index]
    end = min(span.to, needed)
    if left <= end - span.from {
      proof worked_from_inside(@open, index, end - left, needed)
      prove every later: Int {
        if left > 0 and later > end - left { worked(@open, later, needed) < lead_ms }
      } by {
        if left > 0 and later > end - left {
          worked_from_inside(@open, index, end - left + 1, needed)
          later_start_works_less(@open, end - left + 1, later, needed)
        }
      }

      return end - left
    }

    left -= end - span.from
  }

  none
}

spec fn worked_until(open: [Span], to: Int) -> Int { open.sum(span => span.overlap(span.from, to)) }

proof fn later_start_works_less(open: [Span], earlier: Int, later: Int, to: Int) {
  require earlier <= later
  claim worked(open, later, to) <= worked(open, earlier, to)
}

proof fn worked_from_inside(open: [Span], index: Int, from: Int, to: Int) {
  require spans.are_in_order(open), 0 <= index < open.size
  require open[index].from <= from <= open[index].to
  claim worked(open, from, to)
    == open[index].overlap(from, to) + worked_until(open[index + 1..], to)

  prove worked(open[index + 1..], from, to) == worked_until(open[index + 1..], to)
}
