import ./helpers { clock, day }

test "a time is German time unless it has an offset" {
  expect format(parse("2027-01-11 06:00")) == "2027-01-11 06:00:00.000+01:00"
  expect format(parse("2027-07-01T06:00:57.6")) == "2027-07-01 06:00:57.600+02:00"
  expect format(parse("2027-07-01T06:00Z")) == "2027-07-01 08:00:00.000+02:00"
}

test "a time that could be misunderstood is refused" {
  expect parse(each("", "06:00", "2027-01-11", "2027-02-30 06:00")) fails BadTime.malformed
  expect parse("2027-03-28 02:30") fails BadTime.skipped
  expect parse("2027-10-31 02:30") fails BadTime.repeated
  expect parse("2027-10-31 02:30+01:00") - parse("2027-10-31 02:30+02:00") == 3_600_000
}

// Ways to write 06:00 on 11 January 2027, up to where the offset goes.
table Form    | written: Str {
  spaced      | "2027-01-11 06:00"
  apart       | "2027-01-11 06:00 "
  fraction    | "2027-01-11T06:00:00.000"
  lower_case  | "2027-01-11t06:00:00,0"
  hour_only   | "2027-01-11 06"
  week_date   | "2027-W02-1T06:00"
  day_of_year | "2027-011T06:00"
  basic       | "20270111T0600"
}

// A tag may follow an offset, and is ignored.
const tags: List<Text> = ["", "[Europe/Berlin]", "[u-ca=iso8601]", "[-08:00]", "[GMT+01:00]"]

type Hour = Int where 0 <= it < 24
type Minute = Int where 0 <= it < 60

test "an offset is taken at its word with a plus sign, and never with a minus sign" (
  form: Form,
  hours: Hour,
  minutes: Minute,
) {
  (hh, mm) = (hours.zero_pad(2), minutes.zero_pad(2))
  six_in_utc = 1_799_647_200_000
  for (offset, ahead) in [
    ("{hh}:{mm}", hours * 60 + minutes),
    ("{hh}{mm}", hours * 60 + minutes),
    (hh, hours * 60),
  ] {
    // Any time needs a colon.
    if not (form.written + offset).contains(":") { continue }

    for tag in tags {
      expect parse("{form.written}+{offset}{tag}") == six_in_utc - ahead * 60_000
      expect parse("{form.written}-{offset}{tag}") fails BadTime.minus_offset
    }
  }
}

expect parse("2027-01-11 06:00-00:00") fails BadTime.minus_offset
expect parse("2027-01-11 06:00Z{each(tags)}") == parse("2027-01-11 07:00")

test "a time of day is when the clocks first reach it" {
  expect first_showing(day("2027-01-11"), clock("06:00")) == parse("2027-01-11 06:00")
  expect first_showing(day("2027-03-28"), clock(each("02:00", "02:30", "02:59:59.999", "03:00")))
    == parse("2027-03-28 03:00")
  expect first_showing(day("2027-10-31"), clock("02:30")) == parse("2027-10-31 02:30+02:00")
}

expect date_of(parse("2027-01-11 23:30Z")) == day("2027-01-12")
expect date_of(parse("9999-12-31 23:59:59.999")) == day("9999-12-31")
expect date_of(parse(each("9999-12-31 23:00Z", "0000-01-01 00:00+14:00"))) fails OutOfDates {}

test "around each clock change up to 2100, dates and times agree with the library's" {
  var change = Moment.from_ms(parse("1800-01-01 00:00"))
  while berlin.to_local(change).date.year < 2100 {
    change = berlin.next_change(change) else panic("the clocks keep changing")
    for half_hours in -6..=6 {
      for moment in [change + 30m * half_hours, change + 30m * half_hours - 1ms] {
        expect date_of(moment.ms()) == berlin.to_local(moment).date

        // What the clocks would show if they hadn't changed, which they may skip.
        shown =
          berlin.to_local(change - 24h).plus(moment - change + 24h) else panic("it's in range")
        expect first_showing(shown.date, shown.time) == match berlin.to_moment(shown) {
          :unique(first) | :ambiguous(first, _) => first.ms()
          :skipped(_, _) => change.ms()
        }
      }
    }
  }
}

type ThisCentury = Int where 946_684_800_000 <= it < 4_102_444_800_000

test "a printed time reads back" (instant: ThisCentury) { expect parse(format(instant)) == instant }
