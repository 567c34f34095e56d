// Finds the marks of a supplier's slots, on which its trucks leave.

part proofs/marks

import ./hours { Hours }
import ./plan { Supplier }
import ./refusal { NoMark }
import ./spans { Instant }

// `mark` is the last of the supplier's marks, up to `latest`, that's in its hours.
pub spec fn is_last_mark(supplier: Supplier, latest: Int, mark: Int) -> Bool {
  supplier.is_mark(mark)
    and hours.is_in_time(supplier.calendar, 0, latest, mark)
    and has_no_mark_after(supplier, latest, mark)
}

spec fn has_no_mark_after(supplier: Supplier, latest: Int, at: Int) -> Bool {
  every later: Int {
    if supplier.is_mark(later) and hours.is_in_time(supplier.calendar, 0, latest, later) {
      later <= at
    }
  }
}

// Rounds a time in the supplier's hours down to the last mark that's in them too.
pub fn round_down(supplier: Supplier, edit open: Hours, latest: Instant) -> Instant {
  proved require open.follows(supplier.calendar, latest)
  proved require hours.is_in_time(supplier.calendar, 0, latest, latest)
  claim if succeeds { open.follows(supplier.calendar, result) }
  claim if succeeds { is_last_mark(supplier, latest, result) }

  slot_ms = supplier.slot_ms else return latest
  var at = latest
  loop {
    invariant at <= latest and open.follows(supplier.calendar, at)
    invariant has_no_mark_after(supplier, latest, at)

    mark: Instant = at - at.floor_mod(slot_ms)
    proof rounding_down_finds_last_mark(supplier, slot_ms, at, mark)
    at = open.count_back(supplier.calendar, mark, 0)
    if at == mark { return mark }

    // Such hours would otherwise be searched for centuries.
    if not supplier.calendar.usually_has_mark(slot_ms) { fail NoMark { supplier: supplier.name } }
  }
}
