import ./helpers { at, between, shift, weekdays }
import ./refusal { OutOfDates }

// The supplier works on weekdays with an hour for lunch, and is closed on Wednesday the 13th.
fn supplier_week() -> Calendar {
  Calendar.new(
    [shift(weekdays, "07:00-16:00", ["12:00-13:00"])],
    [between("2027-01-13 00:00", "2027-01-14 00:00")],
  )
}

fn dispatch(needed: Str, lead_minutes: Int) -> Instant? {
  week = supplier_week()
  lead_ms = lead_minutes * 60_000
  Hours.covering(week, at(needed), at(needed), lead_ms).latest_dispatch(at(needed), lead_ms)
}

test "the lead time runs only while the supplier works" {
  expect dispatch("2027-01-11 11:00", 90) == at("2027-01-11 09:30")
  expect dispatch("2027-01-11 13:30", 90) == at("2027-01-11 11:00")
  expect dispatch("2027-01-11 22:00", 90) == at("2027-01-11 14:30")
  expect dispatch("2027-01-11 07:30", 90) == at("2027-01-08 15:00")
  expect dispatch("2027-01-14 06:00", 90) == at("2027-01-12 14:30")
  expect dispatch("2027-01-11 07:00", 10 * 8 * 60) == at("2026-12-28 07:00")
}

test "a lead time that just fits starts at opening time, and not the evening before" {
  expect dispatch("2027-01-11 08:30", 90) == at("2027-01-11 07:00")
  expect dispatch("2027-01-11 08:29:59.999", 90) == at("2027-01-08 15:59:59.999")
}

test "with no lead time, a rack still has to leave by closing time" {
  expect dispatch("2027-01-11 07:00", 0) == at("2027-01-11 07:00")
  expect dispatch("2027-01-11 06:59", 0) == at("2027-01-08 16:00")
  expect dispatch("2027-01-11 12:30", 0) == at("2027-01-11 12:00")
}

expect dispatch("0000-01-10 12:00", 100 * 60) fails OutOfDates {}
expect Hours { open: [Span { from: 0, to: 10 }] }.latest_dispatch(20, 11) is none

test "counting back fetches earlier hours as it needs them" {
  week = supplier_week()
  var open = Hours { open: [] }
  expect open.count_back(week, at("2027-01-14 09:00"), 2h.ms()) == at("2027-01-14 07:00")
  expect open.count_back(week, at("2027-01-14 07:00"), 4h.ms()) == at("2027-01-12 11:00")
  expect open.count_back(week, at("2027-01-11 06:00"), 0) == at("2027-01-08 16:00")
  expect open.count_back(week, at("2027-01-08 16:00"), 80h.ms()) == at("2026-12-28 07:00")
}

// The year 0 begins on a Saturday.
test "counting back may use all the work that there has ever been, and no more" {
  var open = Hours { open: [] }
  expect open.count_back(supplier_week(), at("0000-01-04 16:00"), 16h.ms())
    == at("0000-01-03 07:00")
  expect open.count_back(supplier_week(), at("0000-01-03 07:00"), 1) fails OutOfDates {}
}
