// What `trucks` and `loads` list, and how trucks share their supplier's dock.

import server/scenarios
import ./answers { loads_header, out_of_dates, printed, racks_header, trucks_header }
import ./inputs { Input, Period, Truck, one_supplier, trucks_example, with_input }

with scenarios

const without_loading_time = Truck { places: 4 }

test "trucks are listed as they leave, and by supplier where they tie" {
  with_input(trucks_example(), input => {
    input.supplier("Sitzwerk").truck = without_loading_time
    expect input.run("trucks plan cars") == printed([
      trucks_header,
      "Sitzwerk,1,2,4,2027-01-11 10:00:00.000+01:00,2027-01-11 09:00:00.000+01:00",
      "Sitzwerk,2,2,4,2027-01-11 10:20:00.000+01:00,2027-01-11 09:20:00.000+01:00",
      "Sitzwerk,3,2,2,2027-01-11 10:30:00.000+01:00,2027-01-11 09:30:00.000+01:00",
      "Achsen,1,1,5,2027-01-11 10:50:00.000+01:00,2027-01-11 09:30:00.000+01:00",
      "Achsen,2,1,5,2027-01-11 11:00:00.000+01:00,2027-01-11 09:40:00.000+01:00",
      "Sitzwerk,4,2,4,2027-01-11 10:50:00.000+01:00,2027-01-11 09:50:00.000+01:00",
    ])
  })
}

test "loads lists each truck's racks in loading order, each with its own need" {
  with_input(trucks_example(), input => {
    input.supplier("Sitzwerk").truck = without_loading_time
    expect input.run("loads plan cars") == printed([
      loads_header,
      "Sitzwerk,1,mats,black,1,2,A1,Axle,2027-01-11 10:00:00.000+01:00,2027-01-11 09:00:00.000+01:00",
      "Sitzwerk,1,seats,cloth,1,2,A1,Seats,2027-01-11 10:20:00.000+01:00,2027-01-11 09:00:00.000+01:00",
      "Sitzwerk,2,mats,grey,1,1,A3,Axle,2027-01-11 10:20:00.000+01:00,2027-01-11 09:20:00.000+01:00",
      "Sitzwerk,2,seats,leather,1,1,A2,Seats,2027-01-11 10:30:00.000+01:00,2027-01-11 09:20:00.000+01:00",
      "Sitzwerk,3,mats,black,2,1,A4,Axle,2027-01-11 10:30:00.000+01:00,2027-01-11 09:30:00.000+01:00",
      "Sitzwerk,3,mats,red,1,1,A5,Axle,2027-01-11 10:40:00.000+01:00,2027-01-11 09:30:00.000+01:00",
      "Achsen,1,axle,sport,1,1,A6,Axle,2027-01-11 10:50:00.000+01:00,2027-01-11 09:30:00.000+01:00",
      "Achsen,2,axle,plain,1,1,A7,Axle,2027-01-11 11:00:00.000+01:00,2027-01-11 09:40:00.000+01:00",
      "Sitzwerk,4,seats,cloth,2,1,A4,Seats,2027-01-11 10:50:00.000+01:00,2027-01-11 09:50:00.000+01:00",
      "Sitzwerk,4,mats,blue,1,1,A7,Axle,2027-01-11 11:00:00.000+01:00,2027-01-11 09:50:00.000+01:00",
    ])
  })
}

test "with no lead or loading time, several trucks may leave at closing time" {
  with_input(trucks_example(), input => {
    input.supplier("Sitzwerk").truck = without_loading_time
    input.line.start = "2027-01-11 15:00"
    for edit supplier in input.suppliers { supplier.lead_minutes = 0 }
    expect input.run("trucks plan cars --stop 2027-01-11T15:05 2027-01-11T17:00") == printed([
      trucks_header,
      "Sitzwerk,1,2,4,2027-01-11 15:00:00.000+01:00,2027-01-11 15:00:00.000+01:00",
      "Sitzwerk,2,2,4,2027-01-11 17:15:00.000+01:00,2027-01-11 16:00:00.000+01:00",
      "Sitzwerk,3,2,2,2027-01-11 17:25:00.000+01:00,2027-01-11 16:00:00.000+01:00",
      "Sitzwerk,4,2,4,2027-01-11 17:45:00.000+01:00,2027-01-11 16:00:00.000+01:00",
      "Achsen,1,1,5,2027-01-11 17:45:00.000+01:00,2027-01-11 16:00:00.000+01:00",
      "Achsen,2,1,5,2027-01-11 17:55:00.000+01:00,2027-01-11 16:00:00.000+01:00",
    ])
  })
}

test "a rack leaves with its truck, and racks that tie are still listed by part" {
  with_input(trucks_example(), input => {
    expect input.run("racks plan cars") == printed([
      racks_header,
      "Sitzwerk,seats,cloth,1,2,A1,Seats,2027-01-11 10:20:00.000+01:00,2027-01-11 07:35:00.000+01:00",
      "Sitzwerk,mats,black,1,2,A1,Axle,2027-01-11 10:00:00.000+01:00,2027-01-11 07:35:00.000+01:00",
      "Sitzwerk,seats,leather,1,1,A2,Seats,2027-01-11 10:30:00.000+01:00,2027-01-11 08:20:00.000+01:00",
      "Sitzwerk,mats,grey,1,1,A3,Axle,2027-01-11 10:20:00.000+01:00,2027-01-11 08:20:00.000+01:00",
      "Sitzwerk,mats,black,2,1,A4,Axle,2027-01-11 10:30:00.000+01:00,2027-01-11 09:05:00.000+01:00",
      "Sitzwerk,mats,red,1,1,A5,Axle,2027-01-11 10:40:00.000+01:00,2027-01-11 09:05:00.000+01:00",
      "Achsen,axle,sport,1,1,A6,Axle,2027-01-11 10:50:00.000+01:00,2027-01-11 09:30:00.000+01:00",
      "Achsen,axle,plain,1,1,A7,Axle,2027-01-11 11:00:00.000+01:00,2027-01-11 09:40:00.000+01:00",
      "Sitzwerk,seats,cloth,2,1,A4,Seats,2027-01-11 10:50:00.000+01:00,2027-01-11 09:50:00.000+01:00",
      "Sitzwerk,mats,blue,1,1,A7,Axle,2027-01-11 11:00:00.000+01:00,2027-01-11 09:50:00.000+01:00",
    ])
  })
}

// Each car needs a rack of its own, from 08:00 on, and a truck takes two.
fn busy_dock(date: Str, loading_minutes: Int, car_count: Int) -> Input {
  var input = one_supplier("{date} 08:00", car_count, lead_minutes: 30)
  input.station("Seats").position = 0

  edit supplier = input.supplier("Sitzwerk")
  supplier.hours[0].breaks = [Period { from: "15:00", to: "15:30" }]
  supplier.shutdowns = [Period { from: "2027-01-08 00:00", to: "2027-01-09 00:00" }]
  supplier.truck = Truck { places: 2, loading_minutes }
  input
}

test "a busy dock reaches back across a weekend, a shutdown and a break" {
  with_input(busy_dock("2027-01-11", loading_minutes: 45, car_count: 7), input => {
    expect input.run("trucks plan cars") == printed([
      trucks_header,
      "Sitzwerk,1,2,2,2027-01-11 08:00:00.000+01:00,2027-01-07 14:45:00.000+01:00",
      "Sitzwerk,2,2,2,2027-01-11 08:20:00.000+01:00,2027-01-11 07:00:00.000+01:00",
      "Sitzwerk,3,2,2,2027-01-11 08:40:00.000+01:00,2027-01-11 07:45:00.000+01:00",
      "Sitzwerk,4,1,1,2027-01-11 09:00:00.000+01:00,2027-01-11 08:30:00.000+01:00",
    ])
  })
}

// The supplier first opens at 07:00 on 3 January, and the second truck leaves at 07:50 on the 4th.
test "a busy dock may reach back to the year 0, and no further" {
  with_input(busy_dock("0000-01-04", loading_minutes: 510 + 50, car_count: 3), input => {
    expect input.columns("trucks plan cars", ["dispatch"]).map(time => time.first_bytes(16))
      == ["0000-01-03 07:00", "0000-01-04 07:50"]

    input = busy_dock("0000-01-04", loading_minutes: each(510 + 51, Int.max_value()), car_count: 3)
    expect input.run("trucks plan cars") == out_of_dates()
  })
}

// No work before that opening is needed, and there's none to be found.
test "a truck may leave just as its supplier first ever opens" {
  with_input(busy_dock("0000-01-03", loading_minutes: 45, car_count: 1), input => {
    (start, lead_minutes) = each(("08:00", 60), ("07:00", 0))
    input.line.start = "0000-01-03 {start}"
    input.supplier("Sitzwerk").lead_minutes = lead_minutes
    expect input.columns("trucks plan cars", ["dispatch"]).map(time => time.first_bytes(16))
      == ["0000-01-03 07:00"]
  })
}

test "a supplier's only truck needs no loading time" {
  with_input(busy_dock("2027-01-11", loading_minutes: Int.max_value(), car_count: 2), input => {
    expect input.columns("trucks plan cars", ["dispatch"]) == ["2027-01-11 07:30:00.000+01:00"]
  })
}
