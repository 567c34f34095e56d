// Which stops get the warning that they halt no work.

import server/scenarios { CommandResult }
import ./answers { changes_header, due_out, printed, racks_header, trucks_header, warned }
import ./inputs { Period, commands, example, one_supplier, trucks_example, with_input }

with scenarios

test "a stoppage in a break, before the start or after the last car changes nothing" {
  with_input(example(), input => {
    stop = each(
      "2027-01-11T18:00 2027-01-11T18:30",
      "2027-01-11T06:00 2027-01-11T13:50",
      "2027-01-11T18:42:42 2027-01-12T12:00",
    )
    expect input.run("changes plan cars --stop {stop}") == warned(printed([changes_header]), [stop])
  })
}

test "every command warns of a stoppage on the wrong date, with its times as typed" {
  with_input(example(), input => {
    stop = each("2026-01-11T14:01 2026-01-11T14:21", "2027-11-01T13:01Z 2027-11-01T14:21:00+01:00")
    expect input.run("changes plan cars --stop {stop}") == warned(printed([changes_header]), [stop])
    for command in commands {
      expect input.run("{command} plan cars --stop {stop} --stop {stop}")
        == warned(input.run("{command} plan cars"), [stop, stop])
    }
  })
}

test "a stoppage that's repeated, or inside another, gets no warning" {
  with_input(example(), input => {
    stop = "--stop 2027-01-11T14:01 2027-01-11T14:21"
    other = each("{stop}", "--stop 2027-01-11T14:05 2027-01-11T14:06")
    expect input.run("racks plan cars {stop} {other}")
      == CommandResult { stdout: input.run("racks plan cars {stop}").stdout }
  })
}

// The first stoppage puts the last arrival off from 11:20 to 11:40.
test "a stoppage gets a warning from the last arrival on, counting the others" {
  with_input(trucks_example(), input => {
    first = "trucks plan cars --stop 2027-01-11T10:25 2027-01-11T10:45"
    lines = printed([
      trucks_header,
      "Sitzwerk,1,2,4,2027-01-11 10:00:00.000+01:00,2027-01-11 07:55:00.000+01:00",
      "Sitzwerk,2,2,4,2027-01-11 10:20:00.000+01:00,2027-01-11 08:40:00.000+01:00",
      "Sitzwerk,3,2,2,2027-01-11 10:50:00.000+01:00,2027-01-11 09:25:00.000+01:00",
      "Achsen,1,1,5,2027-01-11 11:10:00.000+01:00,2027-01-11 09:50:00.000+01:00",
      "Achsen,2,1,5,2027-01-11 11:20:00.000+01:00,2027-01-11 10:00:00.000+01:00",
      "Sitzwerk,4,2,4,2027-01-11 11:10:00.000+01:00,2027-01-11 10:10:00.000+01:00",
    ])
    late = "2027-01-11T11:40 2027-01-11T12:00"
    expect input.run("{first} --stop {late}") == warned(lines, [late])
    expect input.run("{first} --stop 2027-01-11T11:39:59.999 2027-01-11T12:00") == lines
  })
}

test "every stoppage gets a warning if there are no cars, or the line needn't move" {
  with_input(example(), input => {
    for edit station in input.stations { station.position = 0 }
    input.cars = "car,harness,seats\n{each("", "A101,,\n")}"
    stop = "2027-01-11T06:00 2027-01-11T22:00"
    expect input.run("racks plan cars --stop {stop}") == warned(printed([racks_header]), [stop])
  })
}

test "a stoppage that fills a break gets a warning, and the note goes by the other" {
  with_input(one_supplier("2027-01-11 10:00", car_count: 4, lead_minutes: 20), input => {
    input.line.shifts[0].breaks = [Period { from: "10:05", to: "10:15" }]
    in_break = "2027-01-11T10:05 2027-01-11T10:15"
    lines = printed([
      changes_header,
      "Sitzwerk,seats,cloth,2,1,A2,Seats,2027-01-11 10:20:00.000+01:00,2027-01-11 10:30:00.000+01:00,{due_out}",
      "Sitzwerk,seats,cloth,3,1,A3,Seats,2027-01-11 10:30:00.000+01:00,2027-01-11 10:40:00.000+01:00,{due_out}",
      "Sitzwerk,seats,cloth,4,1,A4,Seats,2027-01-11 10:40:00.000+01:00,2027-01-11 10:50:00.000+01:00,",
    ])
    expect input.run("changes plan cars --stop 2027-01-11T10:35 2027-01-11T10:45 --stop {in_break}")
      == warned(lines, [in_break])
  })
}
