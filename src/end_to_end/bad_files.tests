// Mistakes in the plan and the build order. The readers' own tests have many more.

import server/scenarios { CommandResult, run_command, write_file }
import ../helpers { example_cars, example_plan, trucks_cars, trucks_plan }
import ../main { with_files }
import ./answers { columns_of, refused }
import ./inputs { commands, example, trucks_example, with_input }

with scenarios

test "bad input prints a message and no results" {
  with_files(example_plan, example_cars, () => {
    write_file("short", "car,harness\n")
    expect run_command("arrivals plan short") == refused(`short: part "seats" has no column`)

    latin_1: List<u8> = [0x53, 0xfc, 0x64]
    write_file("latin", latin_1)
    expect run_command("arrivals plan latin") == refused("latin: has to be saved as UTF-8")
    expect run_command("arrivals latin cars") == refused("latin: has to be saved as UTF-8")

    utf_16: List<u8> = [0xff, 0xfe, 'c', 0, 'a', 0, 'r', 0, '\n', 0]
    write_file("wide", utf_16)
    expect run_command("arrivals plan wide") == refused("wide: has to be saved as UTF-8")

    expect run_command("arrivals plan none")
      == CommandResult { exit_code: 2, stderr: "calltimes: \"none\": no such file or folder\n" }
    expect run_command("arrivals plan").exit_code == 2
  })
}

test "a shift's hours aren't taken for a time with an offset" {
  with_input(example(), input => {
    problem = "has an offset with a minus sign, so write just one time, such as 2027-01-11 06:00"
    expect input.run("{each(commands)} plan cars --stop 2027-01-11T06:00-14:00 2027-01-12T06:00")
      == refused("--stop: \"2027-01-11T06:00-14:00\" {problem}")

    input.line.start = "2027-01-11 06:00-14:00"
    expect input.run("{each(commands)} plan cars")
      == refused("plan: line.start: \"2027-01-11 06:00-14:00\" {problem}")
  })
}

test "a rack that's too big for its truck is refused, even if no car needs it" {
  with_input(trucks_example(), input => {
    input.part("seats").rack_places = 5
    input.cars = "car,seats,mats,axle\nA1,,black,\n"
    expect input.run("{each(commands)} plan cars") == refused(
      `plan: part "seats": a rack takes 5 places, but a truck of supplier "Sitzwerk" has only 4`
    )
  })
}

test "two build orders that were joined with both headers are refused" {
  with_input(example(), input => {
    header = each("car,harness,seats", "\u{feff}car,seats,harness")
    input.cars = example_cars.replace("A103", "{header}\nA103")
    expect input.run("{each(commands)} plan cars")
      == refused(`cars: line 4: a second header, since its first cell is "car"`)
  })
}

test "two ditto marks don't swallow a car" {
  with_input(trucks_example(), input => {
    input.cars = trucks_cars.replace("sport", `"`).replace("plain", `"`)
    expect input.run("{each(commands)} plan cars")
      == refused("cars: line 7: a cell has a line break, perhaps from a stray quote")

    input.cars = "car;seats;mats;axle\r\nA1;cloth;black;plain\r\n\";cloth;grey;plain\r\n\";leather;red;sport\r\nA4;cloth;black;plain\r\n"
    expect input.run("{each(commands)} plan cars")
      == refused("cars: line 3: a cell has a line break, perhaps from a stray quote")
  })
}

fn cut_short(file: Str) -> CommandResult {
  refused(
    "{file}: may be cut short, since it has no final line ending. If it's whole, end the last line"
  )
}

test "a build order that's cut short calls no wrong part" {
  with_input(trucks_example(), input => {
    input.cars = trucks_cars.first_bytes(trucks_cars.size - each(1, 3, 6))
    expect input.run("{each(commands)} plan cars") == cut_short("cars")
  })
}

// Cuts fall in the mark at the start, in umlauts, in quotes, in listed variants and inside CR LF.
test "a build order that's cut at any byte is refused, unless that leaves whole lines" {
  ending = each("\n", "\r\n")
  lines: [Str] = ["\u{feff}car;harness;seats", `Prüf 1;"grün; hell";cloth`, "", ";;", "Ü;€;leather"]
  whole = lines.join(ending) + ending
  with_files(example_plan, whole, () => {
    for size in 0..=whole.size {
      left = whole.bytes[..size]
      write_file("cars", left)
      answer = run_command("arrivals plan cars")
      if left.ends_with("\n") {
        cars = ["Prüf 1", "Ü"].filter(car => left.contains("\n{car};"))
        expect answer.exit_code == 0
        expect columns_of(answer, ["car"]) == cars.flat_map(car => ["{car}", "{car}"])
      } else {
        expect answer == cut_short("cars")
      }
    }
  })
}

test "the plan needs no line ending" {
  with_files(trucks_plan, trucks_cars, () => {
    expected = run_command("racks plan cars").stdout
    write_file("plan", trucks_plan.trim_end())
    expect run_command("racks plan cars") == CommandResult { stdout: expected }
  })
}
