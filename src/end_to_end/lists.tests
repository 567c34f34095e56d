// What `arrivals` and `racks` list, and in which order.

import server/scenarios
import ./answers { arrivals_header, loads_header, printed, racks_header, trucks_header }
import ./inputs { Period, Shift, Station, example, one_supplier, with_input }

with scenarios

// The early shift does 10 5/12 beats, so the 11th takes 7/12 of the late shift's 72 s.
test "arrivals follow the takt of each shift, and wait for a break" {
  with_input(example(), input => {
    expect input.run("arrivals plan cars") == printed([
      arrivals_header,
      "A101,Cockpit,9,2027-01-11 13:58:38.400+01:00",
      "A101,Seats,217,2027-01-11 18:37:54.000+01:00",
      "A102,Cockpit,9,2027-01-11 13:59:36.000+01:00",
      "A102,Seats,217,2027-01-11 18:39:06.000+01:00",
      "A103,Cockpit,9,2027-01-11 14:00:42.000+01:00",
      "A103,Seats,217,2027-01-11 18:40:18.000+01:00",
      "A104,Cockpit,9,2027-01-11 14:01:54.000+01:00",
      "A104,Seats,217,2027-01-11 18:41:30.000+01:00",
      "A105,Cockpit,9,2027-01-11 14:03:06.000+01:00",
      "A105,Seats,217,2027-01-11 18:42:42.000+01:00",
    ])
  })
}

// Kabel Nord has worked 6:58:38.4 of its 7 hours by Monday's first need, so that rack leaves on
// Friday.
test "each rack is timed for its first car, in its supplier's hours" {
  with_input(example(), input => {
    expect input.run("racks plan cars") == printed([
      racks_header,
      "Kabel Nord,harness,standard,1,3,A101,Cockpit,2027-01-11 13:58:38.400+01:00,2027-01-08 15:58:38.400+01:00",
      "Kabel Nord,harness,standard,2,1,A104,Cockpit,2027-01-11 14:01:54.000+01:00,2027-01-11 07:01:54.000+01:00",
      "Kabel Nord,harness,towbar,1,1,A105,Cockpit,2027-01-11 14:03:06.000+01:00,2027-01-11 07:03:06.000+01:00",
      "Sitzwerk Süd,seats,cloth,1,2,A101,Seats,2027-01-11 18:37:54.000+01:00,2027-01-11 17:07:54.000+01:00",
      "Sitzwerk Süd,seats,leather,1,1,A102,Seats,2027-01-11 18:39:06.000+01:00,2027-01-11 17:09:06.000+01:00",
      "Sitzwerk Süd,seats,cloth,2,1,A105,Seats,2027-01-11 18:42:42.000+01:00,2027-01-11 17:12:42.000+01:00",
    ])
  })
}

// With this lead time the seats leave among the harnesses, and twice at the same moment as one.
test "racks are listed as they leave, and by part where they tie" {
  with_input(example(), input => {
    input.supplier("Sitzwerk Süd").lead_minutes = 696
    expect input.columns("racks plan cars", ["part", "first_car", "dispatch"]) == [
      "harness | A101 | 2027-01-08 15:58:38.400+01:00",
      "harness | A104 | 2027-01-11 07:01:54.000+01:00",
      "seats | A101 | 2027-01-11 07:01:54.000+01:00",
      "harness | A105 | 2027-01-11 07:03:06.000+01:00",
      "seats | A102 | 2027-01-11 07:03:06.000+01:00",
      "seats | A105 | 2027-01-11 07:06:42.000+01:00",
    ]
  })
}

test "stoppages apply to every report, and count once where they overlap" {
  with_input(example(), input => {
    stops = "--stop 2027-01-11T14:10 2027-01-11T14:21 --stop 2027-01-11T14:01 2027-01-11T14:15"
    expect input.run("arrivals plan cars {stops}").stdout
      .ends_with("A105,Seats,217,2027-01-11 19:02:42.000+01:00\n")
    expect input.run("racks plan cars {stops}").stdout.ends_with("17:32:42.000+01:00\n")
  })
}

test "a build order with no cars prints just the header" {
  with_input(example(), input => {
    input.cars = "car,harness,seats\n"
    expect input.run("arrivals plan cars") == printed([arrivals_header])
    expect input.run("racks plan cars") == printed([racks_header])
    expect input.run("trucks plan cars") == printed([trucks_header])
    expect input.run("loads plan cars") == printed([loads_header])
  })
}

test "a beat is carried over breaks, a weekend and a change of takt" {
  with_input(one_supplier("2027-01-15 21:00", car_count: 6, lead_minutes: 0), input => {
    breaks: List<Period> = [
      Period { from: "21:10", to: "21:15" },
      Period { from: "21:30", to: "21:40" },
    ]
    input.line.shifts = [
      Shift { from: "06:00", to: "14:00", takt_seconds: 1200 },
      Shift { from: "14:00", to: "22:00", takt_seconds: 600, breaks },
    ]
    input.stations = [Station { name: "Seats", position: 1 }]
    expect input.run("arrivals plan cars") == printed([
      arrivals_header,
      "A1,Seats,1,2027-01-15 21:10:00.000+01:00",
      "A2,Seats,1,2027-01-15 21:25:00.000+01:00",
      "A3,Seats,1,2027-01-15 21:45:00.000+01:00",
      "A4,Seats,1,2027-01-15 21:55:00.000+01:00",
      "A5,Seats,1,2027-01-18 06:10:00.000+01:00",
      "A6,Seats,1,2027-01-18 06:30:00.000+01:00",
    ])
  })
}

test "a break in the hour that the clocks skip keeps its length" {
  with_input(one_supplier("2027-03-28 00:00", car_count: 5, lead_minutes: 0), input => {
    input.line.shifts = [Shift { days: ["sat"], from: "22:00", to: "06:00", takt_seconds: 3600 }]
    input.line.shifts[0].breaks = [Period { from: "02:30", to: "03:00" }]
    input.stations = [Station { name: "Seats", position: 1 }]
    expect input.run("arrivals plan cars") == printed([
      arrivals_header,
      "A1,Seats,1,2027-03-28 01:00:00.000+01:00",
      "A2,Seats,1,2027-03-28 03:00:00.000+02:00",
      "A3,Seats,1,2027-03-28 04:30:00.000+02:00",
      "A4,Seats,1,2027-03-28 05:30:00.000+02:00",
      "A5,Seats,1,2027-04-03 22:30:00.000+02:00",
    ])
  })
}
