// Which rows of `changes` have the note "due out before the stoppage".

import server/scenarios
import ./answers { changes_header, due_out, printed, truck_changes_header }
import ./inputs { Period, example, trucks_example, with_input }

with scenarios

// The three racks of seats were to leave at 17:07:54, 17:09:06 and 17:12:42.
test "the note goes by the earliest stoppage, wherever that's listed" {
  with_input(example(), input => {
    early = "--stop 2027-01-11T17:08 2027-01-11T17:10"
    late = "--stop 2027-01-11T17:30 2027-01-11T17:31"
    stops = each("{early} {late}", "{late} {early}")
    expect input.columns("changes plan cars {stops}", ["note"]) == [due_out, "", ""]
  })
}

test "a rack that's due out just as the stoppage begins has no note" {
  with_input(example(), input => {
    expect input.columns("changes plan cars --stop 2027-01-11T17:09:06 2027-01-11T17:20", ["note"])
      == [due_out, "", ""]
    expect input.columns("changes plan cars --stop 2027-01-11T17:09:06.001 2027-01-11T17:20", [
      "note",
    ]) == [due_out, due_out, ""]
  })
}

// One is before the line's start, and the other is in a break.
test "a stoppage in which the line wouldn't have worked takes no rack's note away" {
  with_input(example(), input => {
    input.supplier("Sitzwerk Süd").lead_minutes = 20
    idle = each("2027-01-11T06:00 2027-01-11T13:50", "2027-01-11T18:00 2027-01-11T18:10")
    expect input.columns(
      "changes plan cars --stop {idle} --stop 2027-01-11T18:20 2027-01-11T18:35",
      ["note"],
    ) == [due_out, due_out, ""]
  })
}

fn on_first_day(from: Str, to: Str) -> Period {
  Period { from: "2027-01-11 {from}", to: "2027-01-11 {to}" }
}

test "a stoppage that's extended keeps the note" {
  with_input(trucks_example(), input => {
    input.line.shutdowns = [on_first_day("10:05", "12:05")]
    stop = "--stop 2027-01-11T{each("10:05", "12:05")} 2027-01-11T12:35"
    expect input.run("changes plan cars --trucks {stop}") == printed([
      truck_changes_header,
      "Sitzwerk,2,2,4,2027-01-11 10:20:00.000+01:00,2027-01-11 10:50:00.000+01:00,{due_out}",
      "Sitzwerk,3,2,2,2027-01-11 11:05:00.000+01:00,2027-01-11 11:35:00.000+01:00,{due_out}",
      "Achsen,1,1,5,2027-01-11 11:30:00.000+01:00,2027-01-11 12:00:00.000+01:00,{due_out}",
      "Achsen,2,1,5,2027-01-11 11:40:00.000+01:00,2027-01-11 12:10:00.000+01:00,{due_out}",
      "Sitzwerk,4,2,4,2027-01-11 11:50:00.000+01:00,2027-01-11 12:20:00.000+01:00,{due_out}",
    ])
  })
}

test "the note goes by the end of shutdowns that touch, in any order" {
  with_input(trucks_example(), input => {
    input.line.shutdowns = [on_first_day("10:25", "10:35"), on_first_day("10:05", "10:25")]
    input.supplier("Achsen").lead_minutes = 55
    expect input.run("changes plan cars --stop 2027-01-11T10:10 2027-01-11T10:55") == printed([
      changes_header,
      "Sitzwerk,seats,cloth,1,2,A1,Seats,2027-01-11 08:05:00.000+01:00,2027-01-11 08:25:00.000+01:00,{due_out}",
      "Sitzwerk,mats,black,1,2,A1,Axle,2027-01-11 08:05:00.000+01:00,2027-01-11 08:25:00.000+01:00,{due_out}",
      "Sitzwerk,seats,leather,1,1,A2,Seats,2027-01-11 08:50:00.000+01:00,2027-01-11 09:10:00.000+01:00,{due_out}",
      "Sitzwerk,mats,grey,1,1,A3,Axle,2027-01-11 08:50:00.000+01:00,2027-01-11 09:10:00.000+01:00,{due_out}",
      "Sitzwerk,mats,black,2,1,A4,Axle,2027-01-11 09:35:00.000+01:00,2027-01-11 09:55:00.000+01:00,{due_out}",
      "Sitzwerk,mats,red,1,1,A5,Axle,2027-01-11 09:35:00.000+01:00,2027-01-11 09:55:00.000+01:00,{due_out}",
      "Sitzwerk,seats,cloth,2,1,A4,Seats,2027-01-11 10:20:00.000+01:00,2027-01-11 10:40:00.000+01:00,{due_out}",
      "Sitzwerk,mats,blue,1,1,A7,Axle,2027-01-11 10:20:00.000+01:00,2027-01-11 10:40:00.000+01:00,{due_out}",
      "Achsen,axle,sport,1,1,A6,Axle,2027-01-11 10:25:00.000+01:00,2027-01-11 10:45:00.000+01:00,{due_out}",
      "Achsen,axle,plain,1,1,A7,Axle,2027-01-11 10:35:00.000+01:00,2027-01-11 10:55:00.000+01:00,",
    ])
  })
}

// The first piece ends as the line starts. The last truck was to leave at 10:05.
test "a piece of a stoppage in which the line wouldn't have worked takes no note away" {
  with_input(trucks_example(), input => {
    input.line.shutdowns = [on_first_day("10:00", "10:15")]
    expect input.columns("changes plan cars --trucks --stop 2027-01-11T07:00 2027-01-11T10:20", [
      "note",
    ]) == List.filled(6, "{due_out}")
  })
}
