// The limit of 3650 days on the work, and the ends of the years 0 to 9999.

import server/scenarios
import ./answers {
  arrivals_header, changes_header, due_out, out_of_dates, printed, racks_header, too_long, warned,
}
import ./inputs { Input, Line, Period, Shift, Station, commands, example, with_input }

with scenarios

test "a stoppage with a mistyped year is refused" {
  with_input(example(), input => {
    expect input.run("{each(commands)} plan cars --stop 2027-01-11T14:01 2072-01-11T14:21")
      == too_long("Seats")
  })
}

test "a position that's wrong by billions is refused, unless there are no cars" {
  with_input(example(), input => {
    input.station("Seats").position = each(2_170_000_000, 1_000_000_000_000_000_000)
    expect input.run("{each(commands)} plan cars") == too_long("Seats")

    input.cars = "car,harness,seats\n"
    expect input.run("racks plan cars") == printed([racks_header])
  })
}

// A beat takes a whole day, and the work never reaches the shutdown.
fn slow_line(start: Str, position: Int, cars: Str) -> Input {
  days: List<Text> = ["mon", "tue", "wed", "thu", "fri", "sat", "sun"]
  Input {
    line: Line {
      start,
      shifts: [Shift { days, from: "06:00", to: "06:00", takt_seconds: 86_400 }],
      shutdowns: [Period { from: "2072-01-01 00:00", to: "2072-01-02 00:00" }],
    },
    stations: [Station { name: "Gate", position }],
    suppliers: [],
    parts: [],
    cars,
  }
}

test "work may take exactly 3650 days, and not a millisecond more" {
  with_input(slow_line("2027-01-11 06:00", position: 3649, cars: "car\nA1\nA2\n"), input => {
    expect input.run("arrivals plan cars") == printed([
      arrivals_header,
      "A1,Gate,3649,2037-01-07 06:00:00.000+01:00",
      "A2,Gate,3649,2037-01-08 06:00:00.000+01:00",
    ])

    stop = "--stop 2027-01-12T10:00:00.000 2027-01-12T10:00:00.001"
    expect input.run("{each("arrivals", "racks", "changes")} plan cars {stop}") == too_long("Gate")
  })
}

test "the limit is neither on dispatch times, nor on stoppages that aren't reached" {
  with_input(example(), input => {
    stops =
      "--stop 2027-01-11T13:01Z 2027-01-11T14:03+01:00 --stop 2027-01-11T17:30 2027-01-11T17:50"
    unreached = "2072-01-11T14:01 2072-01-11T14:21"
    expect input.run("changes plan cars {stops} --stop {unreached}")
      == warned(
        printed([
          changes_header,
          "Kabel Nord,harness,standard,2,1,A104,Cockpit,2027-01-11 07:01:54.000+01:00,2027-01-11 07:03:54.000+01:00,{due_out}",
          "Kabel Nord,harness,towbar,1,1,A105,Cockpit,2027-01-11 07:03:06.000+01:00,2027-01-11 07:05:06.000+01:00,{due_out}",
          "Sitzwerk Süd,seats,cloth,1,2,A101,Seats,2027-01-11 17:07:54.000+01:00,2027-01-11 17:29:54.000+01:00,",
          "Sitzwerk Süd,seats,leather,1,1,A102,Seats,2027-01-11 17:09:06.000+01:00,2027-01-11 17:31:06.000+01:00,",
          "Sitzwerk Süd,seats,cloth,2,1,A105,Seats,2027-01-11 17:12:42.000+01:00,2027-01-11 17:34:42.000+01:00,",
        ]),
        [unreached],
      )

    // That's 600 weeks of the supplier's 85 hours, less the 17 of its shutdown.
    input.supplier("Sitzwerk Süd").lead_minutes = 3_058_980
    expect input.columns("racks plan cars", ["dispatch"])[0] == "2015-07-13 18:37:54.000+02:00"
  })
}

// The harnesses can be timed, but the seats would have to leave before the year 0.
fn seats_before_year_0() -> Input {
  var input = example()
  input.line.start = "0000-02-01 13:50"
  input.supplier("Sitzwerk Süd").lead_minutes = 90_000
  input
}

test "a rack that can't be timed stops the whole list" {
  with_input(seats_before_year_0(), input => {
    expect input.run(
      "{each("racks", "changes")} plan cars --stop 0000-02-01T14:01 0000-02-01T14:21"
    ) == out_of_dates()
  })
}

// The seats would have to leave before the year 0, with the stoppage or without it.
test "work that's too long is refused before any rack is timed" {
  with_input(seats_before_year_0(), input => {
    expect input.run(
      "{each("racks", "changes")} plan cars --stop 0000-02-01T14:01 0020-02-01T14:21"
    ) == too_long("Seats")
  })
}

// Its 3650 days would end after the last date that can be written.
test "work that starts in the year 9999 is still timed" {
  with_input(example(), input => {
    input.line.start = "9999-01-11 13:50"
    expect input.columns("arrivals plan cars", ["arrival"]).last()
      == "9999-01-11 18:42:42.000+01:00"
  })
}

test "work that would end after the year 9999 is refused" {
  with_input(example(), input => {
    input.line.start = "9999-12-31 21:00"
    expect input.run("arrivals plan cars") == out_of_dates()
  })
}

// In German time, this is already the year 10000. A car at position 0 needs no shift to get there.
test "a start beyond the last date is refused, even if the line needn't move" {
  with_input(example(), input => {
    input.line.start = "9999-12-31 23:59Z"
    for edit station in input.stations { station.position = 0 }
    input.cars = "car,harness,seats\nA101,standard,cloth\n"
    expect input.run("{each("arrivals", "racks")} plan cars") == out_of_dates()
  })
}

// The shift that begins on the last day would end in the year 10000, and isn't needed.
test "a stoppage is judged even if the work ends on the last day that can be written" {
  with_input(slow_line("9999-12-30 05:00", position: 1, cars: "car\nA1\n"), input => {
    late = "9999-12-31T05:30 9999-12-31T05:40"
    expect input.run("arrivals plan cars --stop 9999-12-30T12:00 9999-12-30T12:30 --stop {late}")
      == warned(printed([arrivals_header, "A1,Gate,1,9999-12-31 05:30:00.000+01:00"]), [late])
  })
}
