import ./helpers { between, day, shift, weekdays }

fn spans_on(date: Str, shifts: [Shift], closures: [Span] = []) -> List<Span> {
  Calendar.new(copy shifts, copy closures).work_on(day(date)).map(work => work.span)
}

test "a day's work is its shifts in order, less their breaks" {
  shifts = [shift([:mon], "14:00-22:00"), shift(weekdays, "06:00-14:00", ["09:00-09:15"])]
  expect Calendar.new(copy shifts, []).work_on(day("2027-01-11")) == [
    Work { span: between("2027-01-11 06:00", "2027-01-11 09:00"), shift: 1 },
    Work { span: between("2027-01-11 09:15", "2027-01-11 14:00"), shift: 1 },
    Work { span: between("2027-01-11 14:00", "2027-01-11 22:00"), shift: 0 },
  ]
  expect spans_on("2027-01-10", shifts).is_empty()
}

test "a night shift belongs to the day on which it starts" {
  night = shift([:fri], "22:00-06:00", ["03:00-03:30", "23:50-00:10"])
  expect spans_on("2027-01-15", [night]) == [
    between("2027-01-15 22:00", "2027-01-15 23:50"),
    between("2027-01-16 00:10", "2027-01-16 03:00"),
    between("2027-01-16 03:30", "2027-01-16 06:00"),
  ]
  expect spans_on("2027-01-16", [night]).is_empty()
}

expect spans_on("2027-01-11", [shift([:mon], "00:00-00:00")])
  == [between("2027-01-11 00:00", "2027-01-12 00:00")]

test "a closure may overlap a break" {
  early = shift([:mon], "06:00-14:00", ["09:00-09:15"])
  expect spans_on("2027-01-11", [early], [between("2027-01-01 00:00", "2027-01-11 09:05")])
    == [between("2027-01-11 09:15", "2027-01-11 14:00")]
}

test "when the clocks change, a shift follows them and a break keeps its length" {
  night = shift([:sat], "22:00-06:00", ["02:30-03:00"])
  expect spans_on("2027-03-27", [night]) == [
    between("2027-03-27 22:00", "2027-03-28 03:00"),
    between("2027-03-28 03:30", "2027-03-28 06:00"),
  ]
  expect spans_on("2027-10-30", [night]) == [
    between("2027-10-30 22:00", "2027-10-31 02:30+02:00"),
    between("2027-10-31 02:00+01:00", "2027-10-31 06:00"),
  ]
  expect spans_on("2027-03-28", [shift([:sun], "02:10-02:50")]).is_empty()
}

expect spans_on("9999-12-31", [shift([:fri], "22:00-06:00")]) fails OutOfDates {}

fn problem_with(breaks: [Str]) -> Problem? { shift([:mon], "22:00-06:00", breaks).problem() }

test "a shift that makes no sense is refused" {
  expect shift([], "06:00-14:00").problem() == :no_days
  expect shift([:mon, :mon], "06:00-14:00").problem() == :repeated_day
  expect problem_with([each("21:50-22:10", "05:50-06:10", "02:30-02:00", "02:00-02:00")])
    == :break_outside
  expect problem_with(["01:00-02:00", "01:59-02:30"]) == :breaks_overlap
  expect problem_with(["22:00-02:00", "02:00-06:00"]) == :all_breaks
  expect problem_with(["22:00-22:10", "05:50-06:00"]) is none
}

test "shifts may touch but not overlap, even across the end of the week" {
  night = shift([:sun], "22:00-06:00")
  overlap = BadShift { index: 1, problem: :shifts_overlap }
  expect Calendar.new([night, shift([:mon], "05:59-14:00")], []) fails overlap
  expect Calendar.new([shift([:mon], "05:59-14:00"), night], []) fails overlap
  expect Calendar.new([night, night], []) fails overlap
  _ = Calendar.new([night, shift([:mon], "06:00-22:00"), shift([:sun], "14:00-22:00")], [])
}
