// Which racks and trucks `changes` lists, and in which order.

import server/scenarios
import ./answers { changes_header, due_out, printed, truck_changes_header }
import ./inputs { Input, Truck, example, trucks_example, with_input }

with scenarios

// A101 has passed the cockpit station by 14:01, so its harness rack isn't listed.
test "a stoppage lists just the dispatch times that it moves" {
  with_input(example(), input => {
    expect input.run("changes plan cars --stop 2027-01-11T14:01 2027-01-11T14:21") == printed([
      changes_header,
      "Kabel Nord,harness,standard,2,1,A104,Cockpit,2027-01-11 07:01:54.000+01:00,2027-01-11 07:21:54.000+01:00,{due_out}",
      "Kabel Nord,harness,towbar,1,1,A105,Cockpit,2027-01-11 07:03:06.000+01:00,2027-01-11 07:23:06.000+01:00,{due_out}",
      "Sitzwerk Süd,seats,cloth,1,2,A101,Seats,2027-01-11 17:07:54.000+01:00,2027-01-11 17:27:54.000+01:00,",
      "Sitzwerk Süd,seats,leather,1,1,A102,Seats,2027-01-11 17:09:06.000+01:00,2027-01-11 17:29:06.000+01:00,",
      "Sitzwerk Süd,seats,cloth,2,1,A105,Seats,2027-01-11 17:12:42.000+01:00,2027-01-11 17:32:42.000+01:00,",
    ])
  })
}

// With this lead time the seats leave among the harnesses. The second stoppage moves only the
// seats, so the new times are in another order than the old.
test "changes are listed as the racks were to leave" {
  with_input(example(), input => {
    input.supplier("Sitzwerk Süd").lead_minutes = 696
    stops = "--stop 2027-01-11T14:01 2027-01-11T14:21 --stop 2027-01-11T15:00 2027-01-11T15:20"
    expect input.columns("changes plan cars {stops}", ["part", "old_dispatch", "new_dispatch"]) == [
      "harness | 2027-01-11 07:01:54.000+01:00 | 2027-01-11 07:21:54.000+01:00",
      "seats | 2027-01-11 07:01:54.000+01:00 | 2027-01-11 07:41:54.000+01:00",
      "harness | 2027-01-11 07:03:06.000+01:00 | 2027-01-11 07:23:06.000+01:00",
      "seats | 2027-01-11 07:03:06.000+01:00 | 2027-01-11 07:43:06.000+01:00",
      "seats | 2027-01-11 07:06:42.000+01:00 | 2027-01-11 07:46:42.000+01:00",
    ]
  })
}

test "a rack that's needed later isn't listed if its supplier has closed by then" {
  with_input(example(), input => {
    input.supplier("Sitzwerk Süd").hours[0].to = "17:00"
    expect input.run("changes plan cars --stop 2027-01-11T15:00 2027-01-11T16:00")
      == printed([changes_header])
  })
}

fn quick_trucks() -> Input {
  var input = trucks_example()
  input.supplier("Sitzwerk").lead_minutes = 10
  input.supplier("Sitzwerk").truck = Truck { places: 4, loading_minutes: 25 }
  input
}

const two_hour_stop = "--stop 2027-01-11T10:25 2027-01-11T12:25"

// The first two trucks are needed before the stoppage, but no longer have to make way at the dock.
test "a stoppage lists the racks whose truck it moves" {
  with_input(quick_trucks(), input => {
    expect input.run("changes plan cars {two_hour_stop}") == printed([
      changes_header,
      "Sitzwerk,seats,cloth,1,2,A1,Seats,2027-01-11 09:25:00.000+01:00,2027-01-11 09:45:00.000+01:00,{due_out}",
      "Sitzwerk,mats,black,1,2,A1,Axle,2027-01-11 09:25:00.000+01:00,2027-01-11 09:45:00.000+01:00,{due_out}",
      "Achsen,axle,sport,1,1,A6,Axle,2027-01-11 09:30:00.000+01:00,2027-01-11 11:30:00.000+01:00,{due_out}",
      "Achsen,axle,plain,1,1,A7,Axle,2027-01-11 09:40:00.000+01:00,2027-01-11 11:40:00.000+01:00,{due_out}",
      "Sitzwerk,seats,leather,1,1,A2,Seats,2027-01-11 09:50:00.000+01:00,2027-01-11 10:10:00.000+01:00,{due_out}",
      "Sitzwerk,mats,grey,1,1,A3,Axle,2027-01-11 09:50:00.000+01:00,2027-01-11 10:10:00.000+01:00,{due_out}",
      "Sitzwerk,mats,black,2,1,A4,Axle,2027-01-11 10:15:00.000+01:00,2027-01-11 12:15:00.000+01:00,{due_out}",
      "Sitzwerk,mats,red,1,1,A5,Axle,2027-01-11 10:15:00.000+01:00,2027-01-11 12:15:00.000+01:00,{due_out}",
      "Sitzwerk,seats,cloth,2,1,A4,Seats,2027-01-11 10:40:00.000+01:00,2027-01-11 12:40:00.000+01:00,",
      "Sitzwerk,mats,blue,1,1,A7,Axle,2027-01-11 10:40:00.000+01:00,2027-01-11 12:40:00.000+01:00,",
    ])
  })
}

test "a stoppage lists the trucks that it moves, as they were to leave" {
  with_input(quick_trucks(), input => {
    expect input.run("changes plan cars --trucks {two_hour_stop}") == printed([
      truck_changes_header,
      "Sitzwerk,1,2,4,2027-01-11 09:25:00.000+01:00,2027-01-11 09:45:00.000+01:00,{due_out}",
      "Achsen,1,1,5,2027-01-11 09:30:00.000+01:00,2027-01-11 11:30:00.000+01:00,{due_out}",
      "Achsen,2,1,5,2027-01-11 09:40:00.000+01:00,2027-01-11 11:40:00.000+01:00,{due_out}",
      "Sitzwerk,2,2,4,2027-01-11 09:50:00.000+01:00,2027-01-11 10:10:00.000+01:00,{due_out}",
      "Sitzwerk,3,2,2,2027-01-11 10:15:00.000+01:00,2027-01-11 12:15:00.000+01:00,{due_out}",
      "Sitzwerk,4,2,4,2027-01-11 10:40:00.000+01:00,2027-01-11 12:40:00.000+01:00,",
    ])
  })
}
