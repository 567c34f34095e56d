// How a supplier's `slot_minutes` round its dispatch times.

import server/scenarios { run_command, write_file }
import ./answers {
  changes_header, due_out, loads_header, no_mark, out_of_dates, printed, racks_header,
  truck_changes_header, trucks_header,
}
import ./inputs {
  Input, Part, Period, Shift, Supplier, Truck, commands, one_supplier, trucks_example, with_input,
}

with scenarios

test "only a supplier with slots has its times rounded, and ties go by those" {
  with_input(one_supplier("2027-01-11 10:00", car_count: 6, lead_minutes: 60), input => {
    input.line.shifts[0].takt_seconds = 449.9995
    input.suppliers.push(Supplier { ..input.supplier("Sitzwerk"), name: "Achsen" })
    input.supplier("Sitzwerk").slot_minutes = 15
    input.supplier("Sitzwerk").truck = Truck { places: 2 }
    input.add_part(
      Part { name: "axle", station: "Axle", supplier: "Achsen", rack_size: 3 },
      "plain",
    )
    expect input.run("trucks plan cars") == printed([
      trucks_header,
      "Sitzwerk,1,2,2,2027-01-11 10:14:59.999+01:00,2027-01-11 09:00:00.000+01:00",
      "Achsen,1,1,1,2027-01-11 10:00:00.000+01:00,2027-01-11 09:00:00.000+01:00",
      "Sitzwerk,2,2,2,2027-01-11 10:29:59.998+01:00,2027-01-11 09:15:00.000+01:00",
      "Achsen,2,1,1,2027-01-11 10:22:29.999+01:00,2027-01-11 09:22:29.999+01:00",
      "Sitzwerk,3,2,2,2027-01-11 10:44:59.997+01:00,2027-01-11 09:30:00.000+01:00",
    ])
  })
}

test "the loading time is kept before the next truck's rounded time" {
  with_input(one_supplier("2027-01-11 08:00", car_count: 4, lead_minutes: 60), input => {
    input.supplier("Sitzwerk").slot_minutes = 15
    input.supplier("Sitzwerk").truck = Truck { places: 1, loading_minutes: 20 }
    expect input.run("trucks plan cars") == printed([
      trucks_header,
      "Sitzwerk,1,1,1,2027-01-11 08:20:00.000+01:00,2027-01-08 15:15:00.000+01:00",
      "Sitzwerk,2,1,1,2027-01-11 08:30:00.000+01:00,2027-01-08 15:45:00.000+01:00",
      "Sitzwerk,3,1,1,2027-01-11 08:40:00.000+01:00,2027-01-11 07:15:00.000+01:00",
      "Sitzwerk,4,1,1,2027-01-11 08:50:00.000+01:00,2027-01-11 07:45:00.000+01:00",
    ])
  })
}

fn half_hour_slots() -> Input {
  var input = one_supplier("2027-01-11 10:00", car_count: 4, lead_minutes: 60)
  input.supplier("Sitzwerk").slot_minutes = 30
  input.part("seats").rack_size = 2
  input.add_part(
    Part { name: "mats", station: "Axle", supplier: "Sitzwerk", rack_size: 3 },
    "black",
  )
  input
}

test "racks without a truck may share a mark, and are then listed by part" {
  with_input(half_hour_slots(), input => {
    expect input.run("racks plan cars") == printed([
      racks_header,
      "Sitzwerk,seats,cloth,1,2,A1,Seats,2027-01-11 10:20:00.000+01:00,2027-01-11 09:00:00.000+01:00",
      "Sitzwerk,mats,black,1,3,A1,Axle,2027-01-11 10:00:00.000+01:00,2027-01-11 09:00:00.000+01:00",
      "Sitzwerk,seats,cloth,2,2,A3,Seats,2027-01-11 10:40:00.000+01:00,2027-01-11 09:30:00.000+01:00",
      "Sitzwerk,mats,black,2,1,A4,Axle,2027-01-11 10:30:00.000+01:00,2027-01-11 09:30:00.000+01:00",
    ])
  })
}

test "a rack that keeps its mark hasn't changed" {
  with_input(half_hour_slots(), input => {
    expect input.run("changes plan cars --stop 2027-01-11T10:05 2027-01-11T10:15") == printed([
      changes_header,
      "Sitzwerk,seats,cloth,1,2,A1,Seats,2027-01-11 09:00:00.000+01:00,2027-01-11 09:30:00.000+01:00,{due_out}",
    ])
  })
}

// Without slots, the third truck would have been due out at 10:25, after the stoppage began.
test "the trucks that changed, and their notes, go by the rounded times" {
  with_input(one_supplier("2027-01-11 10:00", car_count: 12, lead_minutes: 35), input => {
    input.supplier("Sitzwerk").slot_minutes = 15
    input.supplier("Sitzwerk").truck = Truck { places: 2 }
    stop = "--stop 2027-01-11T10:18 2027-01-11T10:25"
    expect input.run("changes --trucks plan cars {stop}") == printed([
      truck_changes_header,
      "Sitzwerk,3,2,2,2027-01-11 10:15:00.000+01:00,2027-01-11 10:30:00.000+01:00,{due_out}",
      "Sitzwerk,6,2,2,2027-01-11 11:15:00.000+01:00,2027-01-11 11:30:00.000+01:00,",
    ])
  })
}

test "October's repeated hour has its marks twice" {
  with_input(one_supplier("2027-10-31 02:40+02:00", car_count: 5, lead_minutes: 15), input => {
    night = Shift { days: ["sat"], from: "22:00", to: "06:00" }
    input.line.shifts = [Shift { ..night, takt_seconds: 1200 }]
    input.part("seats").station = "Axle"
    input.supplier("Sitzwerk").hours = [night]
    input.supplier("Sitzwerk").slot_minutes = 20
    input.supplier("Sitzwerk").truck = Truck { places: 2 }
    expect input.run("loads plan cars") == printed([
      loads_header,
      "Sitzwerk,1,seats,cloth,1,1,A1,Axle,2027-10-31 02:40:00.000+02:00,2027-10-31 02:20:00.000+02:00",
      "Sitzwerk,1,seats,cloth,2,1,A2,Axle,2027-10-31 02:00:00.000+01:00,2027-10-31 02:20:00.000+02:00",
      "Sitzwerk,2,seats,cloth,3,1,A3,Axle,2027-10-31 02:20:00.000+01:00,2027-10-31 02:00:00.000+01:00",
      "Sitzwerk,2,seats,cloth,4,1,A4,Axle,2027-10-31 02:40:00.000+01:00,2027-10-31 02:00:00.000+01:00",
      "Sitzwerk,3,seats,cloth,5,1,A5,Axle,2027-10-31 03:00:00.000+01:00,2027-10-31 02:40:00.000+01:00",
    ])
  })
}

// Racks are needed at 07:42, 07:52 and 08:02 on Monday, from a supplier with these hours and slots
// of 15 minutes.
fn early_needs(hours: Shift) -> Input {
  var input = one_supplier("2027-01-11 07:22", car_count: 3, lead_minutes: 30)
  input.supplier("Sitzwerk").hours = [hours]
  input.supplier("Sitzwerk").slot_minutes = 15
  input
}

fn dispatch_minutes(input: Input) -> List<Text> {
  input.columns("trucks plan cars", ["dispatch"]).map(time => time.replace(":00.000+01:00", ""))
}

test "a mark before opening time gives way to the last one in the supplier's hours" {
  (closing, mark) = each(("15:59:59.999", "15:45"), ("16:00", "16:00"), ("16:10", "16:00"))
  with_input(early_needs(Shift { from: "07:10", to: closing }), input => {
    expect dispatch_minutes(input) == ["2027-01-08 {mark}", "2027-01-11 07:15", "2027-01-11 07:30"]
  })
}

test "marks inside breaks and shutdowns are passed over, one after another" {
  with_input(early_needs(Shift { from: "07:00", to: "16:00" }), input => {
    edit supplier = input.supplier("Sitzwerk")
    supplier.lead_minutes = 20
    supplier.hours[0].breaks = [Period { from: "07:14", to: "07:16" }]
    supplier.shutdowns = [Period { from: "2027-01-11 07:29", to: "2027-01-11 07:31" }]
    expect dispatch_minutes(input) == ["2027-01-11 07:00", "2027-01-11 07:00", "2027-01-11 07:00"]
  })
}

test "the loading time is kept before a truck that had to take an earlier mark" {
  with_input(early_needs(Shift { from: "07:10", to: "15:50" }), input => {
    input.supplier("Sitzwerk").truck = Truck { places: 1, loading_minutes: 16 }
    expect dispatch_minutes(input) == ["2027-01-08 15:15", "2027-01-08 15:45", "2027-01-11 07:30"]
  })
}

test "hours that miss every mark are refused, but only if a truck is timed" {
  hours = each(
    Shift { from: "07:00:00.001", to: "07:14:59.999" },
    Shift { from: "07:05", to: "07:25", breaks: [Period { from: "07:14", to: "07:16" }] },
  )
  with_input(early_needs(hours), input => {
    for command in commands[1..] {
      expect input.run("{command} plan cars") == no_mark("Sitzwerk")
      expect input.run("{command} plan cars --stop 2026-01-11T14:01 2026-01-11T14:21")
        == no_mark("Sitzwerk")
    }

    expect input.run("arrivals plan cars").exit_code == 0

    input.cars = "car,seats\nA1,\n"
    expect input.run("trucks plan cars") == printed([trucks_header])
  })
}

test "one mark a day is enough, at opening or at closing time" {
  hours = each(Shift { from: "07:00", to: "07:14" }, Shift { from: "06:46", to: "07:00" })
  with_input(early_needs(hours), input => {
    input.supplier("Sitzwerk").lead_minutes = 0
    input.supplier("Sitzwerk").truck = Truck { places: 1, loading_minutes: 1 }
    expect dispatch_minutes(input) == ["2027-01-07 07:00", "2027-01-08 07:00", "2027-01-11 07:00"]
  })
}

// Berlin's clocks were 53:28 minutes ahead of UTC then, so 07:08:28 is a mark.
test "a mark may be just as the supplier first ever opens, and no sooner" {
  with_input(one_supplier("0000-01-03 07:22", car_count: 1, lead_minutes: 30), input => {
    input.supplier("Sitzwerk").slot_minutes = 15
    input.supplier("Sitzwerk").hours[0].from = "07:08:28"
    expect input.columns("trucks plan cars", ["dispatch"]).map(time => time.first_bytes(23))
      == ["0000-01-03 07:08:28.000"]

    input.supplier("Sitzwerk").hours[0].from = "07:08:29"
    expect input.run("trucks plan cars") == out_of_dates()
  })
}

test "every command refuses a wrong slot, even of a supplier with no parts" {
  slip = each("0", "45", "-15", "7.5", "null", `"15"`, "true", "[15]", "99999999999999999999")
  with_input(trucks_example(), input => {
    input.part("axle").supplier = "Sitzwerk"
    input.part("axle").rack_places = none
    input.supplier("Achsen").slot_minutes = 15

    // Most of these aren't whole numbers, so they go straight into the file.
    write_file("plan", input.plan().replace(`"slot_minutes":15`, "\"slot_minutes\":{slip}"))
    for command in commands {
      answer = run_command("{command} plan cars")
      expect answer.exit_code == 1 and answer.stdout == ""
      expect answer.stderr.starts_with(`calltimes: plan: "suppliers[1].slot_minutes": `)
    }
  })
}

test "a truck that takes Friday's last mark is still needed on Monday" {
  with_input(early_needs(Shift { from: "07:10", to: "16:00" }), input => {
    expect input.run("trucks plan cars") == printed([
      trucks_header,
      "Sitzwerk,1,1,1,2027-01-11 07:42:00.000+01:00,2027-01-08 16:00:00.000+01:00",
      "Sitzwerk,2,1,1,2027-01-11 07:52:00.000+01:00,2027-01-11 07:15:00.000+01:00",
      "Sitzwerk,3,1,1,2027-01-11 08:02:00.000+01:00,2027-01-11 07:30:00.000+01:00",
    ])
  })
}

test "hours between two full hours have no mark for slots of 60" {
  with_input(one_supplier("2027-01-11 10:00", car_count: 2, lead_minutes: 30), input => {
    input.supplier("Sitzwerk").hours = [Shift { from: "07:10", to: "07:50" }]
    input.supplier("Sitzwerk").slot_minutes = 60
    expect input.run("loads plan cars") == no_mark("Sitzwerk")
  })
}
