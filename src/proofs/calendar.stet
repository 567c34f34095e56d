// Why a search that goes from day to day finds all of a calendar's work.
part of calendar

// Whether any shift that starts before `day` works at `at`.
spec fn Calendar.works_before(self, day: Int, at: Int) -> Bool {
  opaque
  any earlier: Int {
    earlier < day and any shift: Int { @works_from(earlier, shift, at) }
  }
}

// All of one day's work comes before all of a later day's. So a search that goes from day to day
// has missed nothing between the work that it has found.
pub proof fn later_days_work_later(
  week: Calendar,
  day: Int,
  shift: Int,
  at: Int,
  later_day: Int,
  later_shift: Int,
  later: Int,
) {
  about week.works_from(day, shift, at), week.works_from(later_day, later_shift, later)
  claim if day < later_day
      and week.works_from(day, shift, at)
      and week.works_from(later_day, later_shift, later) {
    at < later
  }
}

// Work begins on its shift's day, and is over by the end of the next.
pub proof fn work_is_near_its_day(week: Calendar, day: Int, shift: Int, at: Int) {
  about week.works_from(day, shift, at)
  claim if week.works_from(day, shift, at) {
    has_reached(day * day_ms, at) and not has_reached((day + 2) * day_ms, at)
  }
}

proof fn one_more_day(week: Calendar, day: time.DayNumber, found: [Work]) {
  require every shift: Int {
    every at: Int { lists(found, shift, at) == week.works_from(day, shift, at) }
  }

  claim every at: Int {
    week.works_before(day + 1, at)
      == (week.works_before(day, at) or any work in found { work.span.has(at) })
  }

  prove every work in found {
    every at: Int {
      if work.span.has(at) {
        lists(found, work.shift, at) and week.works_from(day, work.shift, at)
      }
    }
  }

  prove every other: Int {
    every shift: Int {
      every at: Int {
        if other <= day and week.works_from(other, shift, at) {
          week.works_before(day, at) or lists(found, shift, at)
        }
      }
    }
  }
}
