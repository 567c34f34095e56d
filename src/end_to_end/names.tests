// How the names of cars, suppliers and variants are read and printed.

import csv
import server/scenarios { CommandResult }
import ../helpers { example_cars }
import ./answers { loads_header, printed, racks_header, refused }
import ./inputs { Truck, commands, example, one_supplier, with_input }

with scenarios

test "a name is quoted where CSV needs it, and can't run as a formula" {
  with_input(example(), input => {
    input.cars = "car;harness;seats\n=1+1;;\nA,1;;\n"
    output = input.run("arrivals plan cars").stdout
    expect csv.rows(output, ',').map(row => row[0]) == ["car", "'=1+1", "'=1+1", "A,1", "A,1"]
  })
}

// Text that's pasted into a spreadsheet brings no-break spaces, and umlauts in two characters.
test "a cell that looks empty orders no rack, and cells that look alike share one" {
  with_input(example(), input => {
    input.part("seats").variants = ["cloth", "grün"]
    input.cars = "car;harness;seats\nA;\u{a0};grün\nB;\u{200b};grün\u{a0}\nC;;gru\u{308}n\n"
    expect input.columns("racks plan cars", ["part", "variant", "rack", "quantity", "first_car"])
      == ["seats | grün | 1 | 2 | A", "seats | grün | 2 | 1 | C"]
  })
}

test "a pasted name's marks of direction are dropped, in both files" {
  with_input(example(), input => {
    expected = CommandResult { stdout: input.run("racks plan cars").stdout }
    input.cars = example_cars.replace("leather", "leather\u{200e}")
    expect input.run("racks plan cars") == expected

    input.supplier("Kabel Nord").name = "\u{202a}Kabel Nord\u{202c}"
    input.part("seats").variants = ["\u{200f}cloth", "leather"]
    input.cars = example_cars
      .replace("standard,leather", "\u{2066}standard\u{2069},leather\u{200e}")
      .replace("towbar", "\u{202d}towbar\u{202c}")
    expect input.run("racks plan cars") == expected
  })
}

test "the mark that reverses letters is refused, in both files" {
  with_input(example(), input => {
    input.cars = example_cars.replace("towbar", "\u{202e}towbar")
    expect input.run("racks plan cars") == refused("cars: line 6: a cell has a control character")

    input.part("harness").name = "harness\u{202e}"
    expect input.run("racks plan cars")
      == refused(`plan: "parts[0].name": can't be blank or hold a control character`)
  })
}

test "a listed variant needn't be used, and a part without a list takes any" {
  with_input(example(), input => {
    input.part("seats").variants = ["leather", " cloth", "sport"]
    input.cars = "car,harness,seats\nA101,standard,cloth\nA102,Standard,leather \nA103,standard,\nCar,standard,cloth\n"
    expect input.run("racks plan cars") == printed([
      racks_header,
      "Kabel Nord,harness,standard,1,3,A101,Cockpit,2027-01-11 13:58:38.400+01:00,2027-01-08 15:58:38.400+01:00",
      "Kabel Nord,harness,Standard,1,1,A102,Cockpit,2027-01-11 13:59:36.000+01:00,2027-01-08 15:59:36.000+01:00",
      "Sitzwerk Süd,seats,cloth,1,2,A101,Seats,2027-01-11 18:37:54.000+01:00,2027-01-11 17:07:54.000+01:00",
      "Sitzwerk Süd,seats,leather,1,1,A102,Seats,2027-01-11 18:39:06.000+01:00,2027-01-11 17:09:06.000+01:00",
    ])
  })
}

test "the first variant that its part doesn't list is refused" {
  with_input(example(), input => {
    slip = each("Cloth", "clth", "-")
    input.cars = "car,harness,seats\nA,standard,cloth\nB,standard,{slip}\nC,standard,wool\n"
    expect input.run("{each(commands)} plan cars")
      == refused("cars: line 3: part \"seats\" has no variant \"{slip}\" in the plan")
  })
}

test "a control character in an unlisted variant is shown as an escape" {
  with_input(example(), input => {
    input.cars = "car,harness,seats\nA,standard,\"cloth\u{1b}leather\"\n"
    expect input.run("racks plan cars")
      == refused(`cars: line 2: part "seats" has no variant "cloth\x1bleather" in the plan`)
  })
}

test "a German spreadsheet's file is read, and its formulas are defused in the loads" {
  with_input(one_supplier("2027-01-11 10:00", car_count: 0, lead_minutes: 60), input => {
    input.supplier("Sitzwerk").truck = Truck { places: 2 }
    input.part("seats").rack_size = 2
    input.cars = "\u{feff};\r\ncar;seats\r\n=1+1;grün, hell\r\n;\r\n"
      + "A2; gru\u{308}n,\u{a0}hell \r\nA3;\r\nA4;A,-B\r\n"
    expect input.run("loads plan cars") == printed([
      loads_header,
      `"Sitzwerk","1","seats","grün, hell","1","2","'=1+1","Seats","2027-01-11 10:20:00.000+01:00","2027-01-11 09:20:00.000+01:00"`,
      `"Sitzwerk","1","seats","A,'-B","1","1","A4","Seats","2027-01-11 10:50:00.000+01:00","2027-01-11 09:20:00.000+01:00"`,
    ])
  })
}
