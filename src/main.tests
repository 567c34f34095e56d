// These tests run the real main on a simulated machine.
import csv
import server/scenarios { CommandResult, run_command, write_file }
import ./end_to_end/answers {
  changes_header, due_out, loads_header, no_mark, printed, racks_header, refused, too_long,
  trucks_header, warned,
}
import ./end_to_end/inputs { commands }
import ./helpers { example_cars, example_plan, trucks_cars, trucks_plan }
import ./model
import ./plants { Drawn }

// Runs the scene on a machine that has the files "plan" and "cars". Call this just once in a test,
// since `stet test --thorough` only damages the input of a test's first scene.
pub fn with_files(plan_file: [u8], cars_file: [u8], scene: fn()) {
  files: [(Str, [u8])] = [("plan", plan_file), ("cars", cars_file)]
  scenarios.run(main, autostart: false, files: files, scene)
}

fn with_example(scene: fn()) {
  files: [(Str, [u8])] = [("plan", example_plan), ("cars", example_cars)]
  scenarios.run(main, autostart: false, files: files, scene)
}

// Runs the command, and returns these columns of each row below the header.
fn columns(command: Str, wanted: [Int]) -> List<Text> {
  rows = csv.rows(run_command(command).stdout, ',')
  rows[1..].map(row => wanted.map(column => row[column]).join(" | "))
}

test "changes needs a stoppage that makes sense" with scenarios {
  with_example(() => {
    expect run_command("changes plan cars").exit_code == 2
    expect run_command("changes plan cars --stop 2027-01-11T14:01 2027-01-11T14:01")
      == refused("--stop: has to end after it begins")
    expect run_command("changes plan cars --stop 14:01 14:21")
      == refused(`--stop: "14:01" isn't a date and time such as 2027-01-11 06:00`)
  })
}

test "a name is quoted where CSV needs it, and can't run as a formula" with scenarios {
  with_example(() => {
    write_file("cars", "car;harness;seats\n=1+1;;\nA,1;;\n")
    output = run_command("arrivals plan cars").stdout
    expect csv.rows(output, ',').map(row => row[0]) == ["car", "'=1+1", "'=1+1", "A,1", "A,1"]
  })
}

// Text that's pasted into a spreadsheet brings no-break spaces, and umlauts in two characters.
test "a cell that looks empty orders no rack, and cells that look alike share one" with scenarios {
  with_example(() => {
    write_file("plan", example_plan.replace("leather", "grün"))
    write_file("cars", "car;harness;seats\nA;\u{a0};grün\nB;\u{200b};grün\u{a0}\nC;;gru\u{308}n\n")
    expect columns("racks plan cars", [1, 2, 3, 4, 5])
      == ["seats | grün | 1 | 2 | A", "seats | grün | 2 | 1 | C"]
  })
}

test "a pasted name's marks of direction are dropped, in both files" with scenarios {
  with_example(() => {
    expected = CommandResult { stdout: run_command("racks plan cars").stdout }
    write_file("cars", example_cars.replace("leather", "leather\u{200e}"))
    expect run_command("racks plan cars") == expected

    write_file(
      "plan",
      example_plan
        .replace(`"name": "Kabel Nord"`, "\"name\": \"\u{202a}Kabel Nord\u{202c}\"")
        .replace("cloth", "\u{200f}cloth"),
    )
    write_file(
      "cars",
      example_cars
        .replace("standard,leather", "\u{2066}standard\u{2069},leather\u{200e}")
        .replace("towbar", "\u{202d}towbar\u{202c}"),
    )
    expect run_command("racks plan cars") == expected
  })
}

test "the mark that reverses letters is refused, in both files" with scenarios {
  with_example(() => {
    write_file("cars", example_cars.replace("towbar", "\u{202e}towbar"))
    expect run_command("racks plan cars") == refused("cars: line 6: a cell has a control character")

    write_file("plan", example_plan.replace("harness", "harness\u{202e}"))
    expect run_command("racks plan cars")
      == refused(`plan: "parts[0].name": can't be blank or hold a control character`)
  })
}

test "two build orders that were joined with both headers are refused" with scenarios {
  with_example(() => {
    header = each("car,harness,seats", "\u{feff}car,seats,harness")
    write_file("cars", example_cars.replace("A103", "{header}\nA103"))
    expect run_command("{each(commands)} plan cars")
      == refused(`cars: line 4: a second header, since its first cell is "car"`)
  })
}

test "the first variant that its part doesn't list is refused" with scenarios {
  with_example(() => {
    slip = each("Cloth", "clth", "-")
    write_file("cars", "car,harness,seats\nA,standard,cloth\nB,standard,{slip}\nC,standard,wool\n")
    expect run_command("{each(commands)} plan cars")
      == refused("cars: line 3: part \"seats\" has no variant \"{slip}\" in the plan")
  })
}

test "a control character in an unlisted variant is shown as an escape" with scenarios {
  with_example(() => {
    write_file("cars", "car,harness,seats\nA,standard,\"cloth\u{1b}leather\"\n")
    expect run_command("racks plan cars")
      == refused(`cars: line 2: part "seats" has no variant "cloth\x1bleather" in the plan`)
  })
}

test "a listed variant needn't be used, and a part without a list takes any" with scenarios {
  with_example(() => {
    write_file("plan", example_plan.replace(`"cloth", "leather"`, `"leather", " cloth", "sport"`))
    write_file(
      "cars",
      "car,harness,seats\nA101,standard,cloth\nA102,Standard,leather \nA103,standard,\nCar,standard,cloth\n",
    )
    expect run_command("racks plan cars") == printed([
      racks_header,
      "Kabel Nord,harness,standard,1,3,A101,Cockpit,2027-01-11 13:58:38.400+01:00,2027-01-08 15:58:38.400+01:00",
      "Kabel Nord,harness,Standard,1,1,A102,Cockpit,2027-01-11 13:59:36.000+01:00,2027-01-08 15:59:36.000+01:00",
      "Sitzwerk Süd,seats,cloth,1,2,A101,Seats,2027-01-11 18:37:54.000+01:00,2027-01-11 17:07:54.000+01:00",
      "Sitzwerk Süd,seats,leather,1,1,A102,Seats,2027-01-11 18:39:06.000+01:00,2027-01-11 17:09:06.000+01:00",
    ])
  })
}

test "a shift's hours aren't taken for a time with an offset" with scenarios {
  with_example(() => {
    problem = "has an offset with a minus sign, so write just one time, such as 2027-01-11 06:00"
    expect run_command("{each(commands)} plan cars --stop 2027-01-11T06:00-14:00 2027-01-12T06:00")
      == refused("--stop: \"2027-01-11T06:00-14:00\" {problem}")

    write_file("plan", example_plan.replace("2027-01-11 13:50", "2027-01-11 06:00-14:00"))
    expect run_command("{each(commands)} plan cars")
      == refused("plan: line.start: \"2027-01-11 06:00-14:00\" {problem}")
  })
}

test "bad input prints a message and no results" with scenarios {
  with_example(() => {
    write_file("short", "car,harness\n")
    expect run_command("arrivals plan short") == refused(`short: part "seats" has no column`)

    latin_1: List<u8> = [0x53, 0xfc, 0x64]
    write_file("latin", latin_1)
    expect run_command("arrivals plan latin") == refused("latin: has to be saved as UTF-8")
    expect run_command("arrivals latin cars") == refused("latin: has to be saved as UTF-8")

    utf_16: List<u8> = [0xff, 0xfe, 'c', 0, 'a', 0, 'r', 0, '\n', 0]
    write_file("wide", utf_16)
    expect run_command("arrivals plan wide") == refused("wide: has to be saved as UTF-8")

    write_file("late", example_plan.replace("2027-01-11 13:50", "9999-12-31 21:00"))
    expect run_command("arrivals late cars")
      == refused("the work doesn't fit in the years 0 to 9999")

    expect run_command("arrivals plan none")
      == CommandResult { exit_code: 2, stderr: "calltimes: \"none\": no such file or folder\n" }
    expect run_command("arrivals plan").exit_code == 2
  })
}

// The harnesses can be timed, but the seats would have to leave before the year 0.
test "a rack that can't be timed stops the whole list" with scenarios {
  with_example(() => {
    early = example_plan.replace("2027-01-11 13:50", "0000-02-01 13:50")
    write_file("plan", early.replace(`"lead_minutes": 90`, `"lead_minutes": 90000`))
    expect run_command(
      "{each("racks", "changes")} plan cars --stop 0000-02-01T14:01 0000-02-01T14:21"
    ) == refused("the work doesn't fit in the years 0 to 9999")
  })
}

// In German time, this is already the year 10000. A car at position 0 needs no shift to get there.
test "a start beyond the last date is refused, even if the line needn't move" with scenarios {
  with_example(() => {
    late = example_plan.replace("2027-01-11 13:50", "9999-12-31 23:59Z")
    write_file("plan", late.replace(`"position": 9`, `"position": 0`).replace("217", "0"))
    write_file("cars", "car,harness,seats\nA101,standard,cloth\n")
    expect run_command("{each("arrivals", "racks")} plan cars")
      == refused("the work doesn't fit in the years 0 to 9999")
  })
}

test "a stoppage with a mistyped year is refused" with scenarios {
  with_example(() => {
    expect run_command("{each(commands)} plan cars --stop 2027-01-11T14:01 2072-01-11T14:21")
      == too_long("Seats")
  })
}

test "a position that's wrong by billions is refused, unless there are no cars" with scenarios {
  with_example(() => {
    write_file("plan", example_plan.replace("217", each("2170000000", "1000000000000000000")))
    expect run_command("{each(commands)} plan cars") == too_long("Seats")

    write_file("cars", "car,harness,seats\n")
    expect run_command("racks plan cars") == printed([racks_header])
  })
}

// The seats would have to leave before the year 0, with the stoppage or without it.
test "work that's too long is refused before any rack is timed" with scenarios {
  with_example(() => {
    early = example_plan.replace("2027-01-11 13:50", "0000-02-01 13:50")
    write_file("plan", early.replace(`"lead_minutes": 90`, `"lead_minutes": 90000`))
    expect run_command(
      "{each("racks", "changes")} plan cars --stop 0000-02-01T14:01 0020-02-01T14:21"
    ) == too_long("Seats")
  })
}

// A beat takes a whole day, and the work never reaches the shutdown.
const slow_plan = """
  \{
    "line": \{
      "start": "2027-01-11 06:00",
      "shifts": [\{
        "days": ["mon", "tue", "wed", "thu", "fri", "sat", "sun"], "from": "06:00", "to": "06:00",
        "takt_seconds": 86400
      }],
      "shutdowns": [\{"from": "2072-01-01 00:00", "to": "2072-01-02 00:00"}]
    },
    "stations": [\{"name": "Gate", "position": 3649}]
  }
  """

test "work may take exactly 3650 days, and not a millisecond more" with scenarios {
  with_example(() => {
    write_file("plan", slow_plan)
    write_file("cars", "car\nA1\nA2\n")
    expect run_command("arrivals plan cars") == printed([
      "car,station,position,arrival",
      "A1,Gate,3649,2037-01-07 06:00:00.000+01:00",
      "A2,Gate,3649,2037-01-08 06:00:00.000+01:00",
    ])

    stop = "--stop 2027-01-12T10:00:00.000 2027-01-12T10:00:00.001"
    expect run_command("{each("arrivals", "racks", "changes")} plan cars {stop}")
      == too_long("Gate")
  })
}

test "the limit is neither on dispatch times, nor on stoppages that aren't reached" with scenarios {
  with_example(() => {
    stops =
      "--stop 2027-01-11T13:01Z 2027-01-11T14:03+01:00 --stop 2027-01-11T17:30 2027-01-11T17:50"
    unreached = "2072-01-11T14:01 2072-01-11T14:21"
    expect run_command("changes plan cars {stops} --stop {unreached}")
      == warned(
        printed([
          changes_header,
          "Kabel Nord,harness,standard,2,1,A104,Cockpit,2027-01-11 07:01:54.000+01:00,2027-01-11 07:03:54.000+01:00,due out before the stoppage",
          "Kabel Nord,harness,towbar,1,1,A105,Cockpit,2027-01-11 07:03:06.000+01:00,2027-01-11 07:05:06.000+01:00,due out before the stoppage",
          "Sitzwerk Süd,seats,cloth,1,2,A101,Seats,2027-01-11 17:07:54.000+01:00,2027-01-11 17:29:54.000+01:00,",
          "Sitzwerk Süd,seats,leather,1,1,A102,Seats,2027-01-11 17:09:06.000+01:00,2027-01-11 17:31:06.000+01:00,",
          "Sitzwerk Süd,seats,cloth,2,1,A105,Seats,2027-01-11 17:12:42.000+01:00,2027-01-11 17:34:42.000+01:00,",
        ]),
        [unreached],
      )

    // That's 600 weeks of the supplier's 85 hours, less the 17 of its shutdown.
    write_file("plan", example_plan.replace(`"lead_minutes": 90`, `"lead_minutes": 3058980`))
    expect columns("racks plan cars", [8])[0] == "2015-07-13 18:37:54.000+02:00"
  })
}

// Its 3650 days would end after the last date that can be written.
test "work that starts in the year 9999 is still timed" with scenarios {
  with_example(() => {
    write_file("plan", example_plan.replace("2027-01-11 13:50", "9999-01-11 13:50"))
    expect columns("arrivals plan cars", [3]).last() == "9999-01-11 18:42:42.000+01:00"
  })
}

// The shift that begins on the last day would end in the year 10000, and isn't needed.
test "a stoppage is judged even if the work ends on the last day that can be written"
    with scenarios {
  with_example(() => {
    write_file(
      "plan",
      slow_plan.replace("2027-01-11 06:00", "9999-12-30 05:00").replace("3649", "1"),
    )
    write_file("cars", "car\nA1\n")
    late = "9999-12-31T05:30 9999-12-31T05:40"
    expect run_command("arrivals plan cars --stop 9999-12-30T12:00 9999-12-30T12:30 --stop {late}")
      == warned(
        printed(["car,station,position,arrival", "A1,Gate,1,9999-12-31 05:30:00.000+01:00"]),
        [late],
      )
  })
}

// Runs the scene on the example that has trucks, with each pair's first text replaced by its
// second.
fn with_trucks(edits: [(Text, Text)], scene: fn()) {
  var plan_text: Text = trucks_plan
  for (before, after) in edits { plan_text = plan_text.replace(before, after) }
  files: [(Str, [u8])] = [("plan", plan_text), ("cars", trucks_cars)]
  scenarios.run(main, autostart: false, files: files, scene)
}

const no_loading_time: (Text, Text) = (`, "loading_minutes": 45`, "")

test "a rack that's too big for its truck is refused, even if no car needs it" with scenarios {
  with_trucks([(`"rack_places": 3`, `"rack_places": 5`)], () => {
    write_file("cars", "car,seats,mats,axle\nA1,,black,\n")
    expect run_command("{each(commands)} plan cars") == refused(
      `plan: part "seats": a rack takes 5 places, but a truck of supplier "Sitzwerk" has only 4`
    )
  })
}

test "two ditto marks don't swallow a car" with scenarios {
  with_trucks([], () => {
    write_file("cars", trucks_cars.replace("sport", `"`).replace("plain", `"`))
    expect run_command("{each(commands)} plan cars")
      == refused("cars: line 7: a cell has a line break, perhaps from a stray quote")

    write_file(
      "cars",
      "car;seats;mats;axle\r\nA1;cloth;black;plain\r\n\";cloth;grey;plain\r\n\";leather;red;sport\r\nA4;cloth;black;plain\r\n",
    )
    expect run_command("{each(commands)} plan cars")
      == refused("cars: line 3: a cell has a line break, perhaps from a stray quote")
  })
}

fn cut_short(file: Str) -> CommandResult {
  refused(
    "{file}: may be cut short, since it has no final line ending. If it's whole, end the last line"
  )
}

test "a build order that's cut short calls no wrong part" with scenarios {
  with_trucks([], () => {
    write_file("cars", trucks_cars.first_bytes(trucks_cars.size - each(1, 3, 6)))
    expect run_command("{each(commands)} plan cars") == cut_short("cars")
  })
}

// Cuts fall in the mark at the start, in umlauts, in quotes, in listed variants and inside CR LF.
test "a build order that's cut at any byte is refused, unless that leaves whole lines"
    with scenarios {
  ending = each("\n", "\r\n")
  lines: [Str] = ["\u{feff}car;harness;seats", `Prüf 1;"grün; hell";cloth`, "", ";;", "Ü;€;leather"]
  whole = lines.join(ending) + ending
  with_example(() => {
    for size in 0..=whole.size {
      left = whole.bytes[..size]
      write_file("cars", left)
      if left.ends_with("\n") {
        cars = ["Prüf 1", "Ü"].filter(car => left.contains("\n{car};"))
        expect run_command("arrivals plan cars").exit_code == 0
        expect columns("arrivals plan cars", [0]) == cars.flat_map(car => ["{car}", "{car}"])
      } else {
        expect run_command("arrivals plan cars") == cut_short("cars")
      }
    }
  })
}

test "the plan needs no line ending" with scenarios {
  with_trucks([], () => {
    expected = run_command("racks plan cars").stdout
    write_file("plan", trucks_plan.trim_end())
    expect run_command("racks plan cars") == CommandResult { stdout: expected }
  })
}

test "trucks are listed as they leave, and by supplier where they tie" with scenarios {
  with_trucks([no_loading_time], () => {
    expect run_command("trucks plan cars") == printed([
      trucks_header,
      "Sitzwerk,1,2,4,2027-01-11 10:00:00.000+01:00,2027-01-11 09:00:00.000+01:00",
      "Sitzwerk,2,2,4,2027-01-11 10:20:00.000+01:00,2027-01-11 09:20:00.000+01:00",
      "Sitzwerk,3,2,2,2027-01-11 10:30:00.000+01:00,2027-01-11 09:30:00.000+01:00",
      "Achsen,1,1,5,2027-01-11 10:50:00.000+01:00,2027-01-11 09:30:00.000+01:00",
      "Achsen,2,1,5,2027-01-11 11:00:00.000+01:00,2027-01-11 09:40:00.000+01:00",
      "Sitzwerk,4,2,4,2027-01-11 10:50:00.000+01:00,2027-01-11 09:50:00.000+01:00",
    ])
  })
}

test "loads lists each truck's racks in loading order, each with its own need" with scenarios {
  with_trucks([no_loading_time], () => {
    expect run_command("loads plan cars") == printed([
      loads_header,
      "Sitzwerk,1,mats,black,1,2,A1,Axle,2027-01-11 10:00:00.000+01:00,2027-01-11 09:00:00.000+01:00",
      "Sitzwerk,1,seats,cloth,1,2,A1,Seats,2027-01-11 10:20:00.000+01:00,2027-01-11 09:00:00.000+01:00",
      "Sitzwerk,2,mats,grey,1,1,A3,Axle,2027-01-11 10:20:00.000+01:00,2027-01-11 09:20:00.000+01:00",
      "Sitzwerk,2,seats,leather,1,1,A2,Seats,2027-01-11 10:30:00.000+01:00,2027-01-11 09:20:00.000+01:00",
      "Sitzwerk,3,mats,black,2,1,A4,Axle,2027-01-11 10:30:00.000+01:00,2027-01-11 09:30:00.000+01:00",
      "Sitzwerk,3,mats,red,1,1,A5,Axle,2027-01-11 10:40:00.000+01:00,2027-01-11 09:30:00.000+01:00",
      "Achsen,1,axle,sport,1,1,A6,Axle,2027-01-11 10:50:00.000+01:00,2027-01-11 09:30:00.000+01:00",
      "Achsen,2,axle,plain,1,1,A7,Axle,2027-01-11 11:00:00.000+01:00,2027-01-11 09:40:00.000+01:00",
      "Sitzwerk,4,seats,cloth,2,1,A4,Seats,2027-01-11 10:50:00.000+01:00,2027-01-11 09:50:00.000+01:00",
      "Sitzwerk,4,mats,blue,1,1,A7,Axle,2027-01-11 11:00:00.000+01:00,2027-01-11 09:50:00.000+01:00",
    ])
  })
}

test "with no lead or loading time, several trucks may leave at closing time" with scenarios {
  no_lead = `"lead_minutes": 0`
  edits: [(Text, Text)] = [
    no_loading_time,
    ("10:00", "15:00"),
    (`"lead_minutes": 60`, no_lead),
    (`"lead_minutes": 80`, no_lead),
  ]
  with_trucks(edits, () => {
    expect run_command("trucks plan cars --stop 2027-01-11T15:05 2027-01-11T17:00") == printed([
      trucks_header,
      "Sitzwerk,1,2,4,2027-01-11 15:00:00.000+01:00,2027-01-11 15:00:00.000+01:00",
      "Sitzwerk,2,2,4,2027-01-11 17:15:00.000+01:00,2027-01-11 16:00:00.000+01:00",
      "Sitzwerk,3,2,2,2027-01-11 17:25:00.000+01:00,2027-01-11 16:00:00.000+01:00",
      "Sitzwerk,4,2,4,2027-01-11 17:45:00.000+01:00,2027-01-11 16:00:00.000+01:00",
      "Achsen,1,1,5,2027-01-11 17:45:00.000+01:00,2027-01-11 16:00:00.000+01:00",
      "Achsen,2,1,5,2027-01-11 17:55:00.000+01:00,2027-01-11 16:00:00.000+01:00",
    ])
  })
}

test "a rack leaves with its truck, and racks that tie are still listed by part" with scenarios {
  with_trucks([], () => {
    expect run_command("racks plan cars") == printed([
      racks_header,
      "Sitzwerk,seats,cloth,1,2,A1,Seats,2027-01-11 10:20:00.000+01:00,2027-01-11 07:35:00.000+01:00",
      "Sitzwerk,mats,black,1,2,A1,Axle,2027-01-11 10:00:00.000+01:00,2027-01-11 07:35:00.000+01:00",
      "Sitzwerk,seats,leather,1,1,A2,Seats,2027-01-11 10:30:00.000+01:00,2027-01-11 08:20:00.000+01:00",
      "Sitzwerk,mats,grey,1,1,A3,Axle,2027-01-11 10:20:00.000+01:00,2027-01-11 08:20:00.000+01:00",
      "Sitzwerk,mats,black,2,1,A4,Axle,2027-01-11 10:30:00.000+01:00,2027-01-11 09:05:00.000+01:00",
      "Sitzwerk,mats,red,1,1,A5,Axle,2027-01-11 10:40:00.000+01:00,2027-01-11 09:05:00.000+01:00",
      "Achsen,axle,sport,1,1,A6,Axle,2027-01-11 10:50:00.000+01:00,2027-01-11 09:30:00.000+01:00",
      "Achsen,axle,plain,1,1,A7,Axle,2027-01-11 11:00:00.000+01:00,2027-01-11 09:40:00.000+01:00",
      "Sitzwerk,seats,cloth,2,1,A4,Seats,2027-01-11 10:50:00.000+01:00,2027-01-11 09:50:00.000+01:00",
      "Sitzwerk,mats,blue,1,1,A7,Axle,2027-01-11 11:00:00.000+01:00,2027-01-11 09:50:00.000+01:00",
    ])
  })
}

const two_hour_stop = "--stop 2027-01-11T10:25 2027-01-11T12:25"

test "--trucks needs a stoppage, and goes with no other command" with scenarios {
  with_trucks([], () => {
    other = each("arrivals", "racks", "trucks", "loads")
    wrong =
      run_command(each("changes plan cars --trucks", "{other} plan cars --trucks {two_hour_stop}"))
    expect wrong.exit_code == 2 and wrong.stdout == ""
  })
}

const busy_dock_plan = """
  \{
    "line": \{
      "start": "2027-01-11 08:00",
      "shifts": [\{
        "days": ["mon", "tue", "wed", "thu", "fri"], "from": "06:00", "to": "22:00",
        "takt_seconds": 600
      }]
    },
    "stations": [\{"name": "Axle", "position": 0}],
    "suppliers": [\{
      "name": "Achsen",
      "lead_minutes": 30,
      "hours": [\{
        "days": ["mon", "tue", "wed", "thu", "fri"], "from": "07:00", "to": "16:00",
        "breaks": [\{"from": "15:00", "to": "15:30"}]
      }],
      "shutdowns": [\{"from": "2027-01-08 00:00", "to": "2027-01-09 00:00"}],
      "truck": \{"places": 2, "loading_minutes": 45}
    }],
    "parts": [\{"name": "axle", "station": "Axle", "supplier": "Achsen", "rack_size": 1}]
  }
  """

// Each car needs a rack of its own, and a truck takes two.
fn write_busy_dock(start: Str, loading_minutes: Int, car_count: Int) {
  write_file("plan", busy_dock_plan.replace("2027-01-11", start).replace("45", "{loading_minutes}"))
  write_file("cars", "car,axle\n" + List.filled_by(car_count, car => "B{car + 1},plain\n").join(""))
}

test "a busy dock reaches back across a weekend, a shutdown and a break" with scenarios {
  with_example(() => {
    write_busy_dock("2027-01-11", 45, 7)
    expect run_command("trucks plan cars") == printed([
      trucks_header,
      "Achsen,1,2,2,2027-01-11 08:00:00.000+01:00,2027-01-07 14:45:00.000+01:00",
      "Achsen,2,2,2,2027-01-11 08:20:00.000+01:00,2027-01-11 07:00:00.000+01:00",
      "Achsen,3,2,2,2027-01-11 08:40:00.000+01:00,2027-01-11 07:45:00.000+01:00",
      "Achsen,4,1,1,2027-01-11 09:00:00.000+01:00,2027-01-11 08:30:00.000+01:00",
    ])
  })
}

// The supplier first opens at 07:00 on 3 January, and the second truck leaves at 07:50 on the 4th.
test "a busy dock may reach back to the year 0, and no further" with scenarios {
  with_example(() => {
    write_busy_dock("0000-01-04", 510 + 50, 3)
    expect columns("trucks plan cars", [5]).map(time => time.first_bytes(16))
      == ["0000-01-03 07:00", "0000-01-04 07:50"]

    write_busy_dock("0000-01-04", each(510 + 51, Int.max_value()), 3)
    expect run_command("trucks plan cars") == refused("the work doesn't fit in the years 0 to 9999")
  })
}

// No work before that opening is needed, and there's none to be found.
test "a truck may leave just as its supplier first ever opens" with scenarios {
  with_example(() => {
    (start, lead_minutes) = each(("08:00", "60"), ("07:00", "0"))
    early = busy_dock_plan.replace("2027-01-11 08:00", "0000-01-03 {start}")
    write_file("plan", early.replace(`"lead_minutes": 30`, "\"lead_minutes\": {lead_minutes}"))
    write_file("cars", "car,axle\nB1,plain\n")
    expect columns("trucks plan cars", [5]).map(time => time.first_bytes(16))
      == ["0000-01-03 07:00"]
  })
}

test "a supplier's only truck needs no loading time" with scenarios {
  with_example(() => {
    write_busy_dock("2027-01-11", Int.max_value(), 2)
    expect columns("trucks plan cars", [5]) == ["2027-01-11 07:30:00.000+01:00"]
  })
}

test "every command refuses a wrong slot, even of a supplier with no parts" with scenarios {
  slip = each("0", "45", "-15", "7.5", "null", `"15"`, "true", "[15]", "99999999999999999999")
  wrong_slot = "\"lead_minutes\": 80, \"slot_minutes\": {slip}"
  no_parts = (
    `"supplier": "Achsen", "rack_size": 4, "rack_places": 5`,
    `"supplier": "Sitzwerk", "rack_size": 4`,
  )
  with_trucks([(`"lead_minutes": 80`, wrong_slot), no_parts], () => {
    for command in commands {
      answer = run_command("{command} plan cars")
      expect answer.exit_code == 1 and answer.stdout == ""
      expect answer.stderr.starts_with(`calltimes: plan: "suppliers[1].slot_minutes": `)
    }
  })
}

const on_weekdays = `"days": ["mon", "tue", "wed", "thu", "fri"]`

// A line that works from 06:00 to 22:00, and starts on a Monday.
fn day_line(start: Str, takt_seconds: Str = "600") -> Text {
  """
    "start": "2027-01-11 {start}",
    "shifts": [\{{on_weekdays}, "from": "06:00", "to": "22:00", "takt_seconds": {takt_seconds}}]
    """
}

fn day_supplier(name: Str, fields: Str, hours: Str = `"from": "07:00", "to": "16:00"`) -> Text {
  "\{\"name\": \"{name}\", \"hours\": [\{{on_weekdays}, {hours}}], {fields}}"
}

const single_seats = `{"name": "seats", "station": "Seats", "supplier": "Sitzwerk", "rack_size": 1}`

fn write_plan(line: Str, suppliers: [Text], parts: [Str]) {
  write_file(
    "plan",
    """
      \{
        "line": \{{line}},
        "stations": [\{"name": "Axle", "position": 0}, \{"name": "Seats", "position": 2}],
        "suppliers": [{suppliers.join(",")}],
        "parts": [{parts.join(",")}]
      }
      """,
  )
}

fn write_like_cars(count: Int, parts: Str = "seats", variants: Str = "cloth") {
  rows = List.filled_by(count, car => "A{car + 1},{variants}\n")
  write_file("cars", "car,{parts}\n" + rows.join(""))
}

test "only a supplier with slots has its times rounded, and ties go by those" with scenarios {
  with_example(() => {
    suppliers = [
      day_supplier("Sitzwerk", `"lead_minutes": 60, "slot_minutes": 15, "truck": {"places": 2}`),
      day_supplier("Achsen", `"lead_minutes": 60`),
    ]
    axles = `{"name": "axle", "station": "Axle", "supplier": "Achsen", "rack_size": 3}`
    write_plan(day_line("10:00", "449.9995"), suppliers, [single_seats, axles])
    write_like_cars(6, "seats,axle", "cloth,plain")
    expect run_command("trucks plan cars") == printed([
      trucks_header,
      "Sitzwerk,1,2,2,2027-01-11 10:14:59.999+01:00,2027-01-11 09:00:00.000+01:00",
      "Achsen,1,1,1,2027-01-11 10:00:00.000+01:00,2027-01-11 09:00:00.000+01:00",
      "Sitzwerk,2,2,2,2027-01-11 10:29:59.998+01:00,2027-01-11 09:15:00.000+01:00",
      "Achsen,2,1,1,2027-01-11 10:22:29.999+01:00,2027-01-11 09:22:29.999+01:00",
      "Sitzwerk,3,2,2,2027-01-11 10:44:59.997+01:00,2027-01-11 09:30:00.000+01:00",
    ])
  })
}

test "the loading time is kept before the next truck's rounded time" with scenarios {
  with_example(() => {
    fields = `"lead_minutes": 60, "slot_minutes": 15, "truck": {"places": 1, "loading_minutes": 20}`
    write_plan(day_line("08:00"), [day_supplier("Sitzwerk", fields)], [single_seats])
    write_like_cars(4)
    expect run_command("trucks plan cars") == printed([
      trucks_header,
      "Sitzwerk,1,1,1,2027-01-11 08:20:00.000+01:00,2027-01-08 15:15:00.000+01:00",
      "Sitzwerk,2,1,1,2027-01-11 08:30:00.000+01:00,2027-01-08 15:45:00.000+01:00",
      "Sitzwerk,3,1,1,2027-01-11 08:40:00.000+01:00,2027-01-11 07:15:00.000+01:00",
      "Sitzwerk,4,1,1,2027-01-11 08:50:00.000+01:00,2027-01-11 07:45:00.000+01:00",
    ])
  })
}

fn write_half_hour_slots() {
  write_plan(
    day_line("10:00"),
    [day_supplier("Sitzwerk", `"lead_minutes": 60, "slot_minutes": 30`)],
    [
      `{"name": "seats", "station": "Seats", "supplier": "Sitzwerk", "rack_size": 2}`,
      `{"name": "mats", "station": "Axle", "supplier": "Sitzwerk", "rack_size": 3}`,
    ],
  )
  write_like_cars(4, "seats,mats", "cloth,black")
}

test "racks without a truck may share a mark, and are then listed by part" with scenarios {
  with_example(() => {
    write_half_hour_slots()
    expect run_command("racks plan cars") == printed([
      racks_header,
      "Sitzwerk,seats,cloth,1,2,A1,Seats,2027-01-11 10:20:00.000+01:00,2027-01-11 09:00:00.000+01:00",
      "Sitzwerk,mats,black,1,3,A1,Axle,2027-01-11 10:00:00.000+01:00,2027-01-11 09:00:00.000+01:00",
      "Sitzwerk,seats,cloth,2,2,A3,Seats,2027-01-11 10:40:00.000+01:00,2027-01-11 09:30:00.000+01:00",
      "Sitzwerk,mats,black,2,1,A4,Axle,2027-01-11 10:30:00.000+01:00,2027-01-11 09:30:00.000+01:00",
    ])
  })
}

test "a rack that keeps its mark hasn't changed" with scenarios {
  with_example(() => {
    write_half_hour_slots()
    expect run_command("changes plan cars --stop 2027-01-11T10:05 2027-01-11T10:15") == printed([
      changes_header,
      "Sitzwerk,seats,cloth,1,2,A1,Seats,2027-01-11 09:00:00.000+01:00,2027-01-11 09:30:00.000+01:00,due out before the stoppage",
    ])
  })
}

// Without slots, the third truck would have been due out at 10:25, after the stoppage began.
test "the trucks that changed, and their notes, go by the rounded times" with scenarios {
  with_example(() => {
    fields = `"lead_minutes": 35, "slot_minutes": 15, "truck": {"places": 2}`
    write_plan(day_line("10:00"), [day_supplier("Sitzwerk", fields)], [single_seats])
    write_like_cars(12)
    stop = "--stop 2027-01-11T10:18 2027-01-11T10:25"
    expect run_command("changes --trucks plan cars {stop}") == printed([
      "supplier,truck,racks,places,old_dispatch,new_dispatch,note",
      "Sitzwerk,3,2,2,2027-01-11 10:15:00.000+01:00,2027-01-11 10:30:00.000+01:00,due out before the stoppage",
      "Sitzwerk,6,2,2,2027-01-11 11:15:00.000+01:00,2027-01-11 11:30:00.000+01:00,",
    ])
  })
}

test "October's repeated hour has its marks twice" with scenarios {
  with_example(() => {
    night = `"days": ["sat"], "from": "22:00", "to": "06:00"`
    line = """
      "start": "2027-10-31 02:40+02:00", "shifts": [\{{night}, "takt_seconds": 1200}]
      """
    supplier = """
      \{
        "name": "Achsen", "lead_minutes": 15, "hours": [\{{night}}],
        "slot_minutes": 20, "truck": \{"places": 2}
      }
      """
    axles = `{"name": "axle", "station": "Axle", "supplier": "Achsen", "rack_size": 1}`
    write_plan(line, [supplier], [axles])
    write_like_cars(5, "axle", "plain")
    expect run_command("loads plan cars") == printed([
      loads_header,
      "Achsen,1,axle,plain,1,1,A1,Axle,2027-10-31 02:40:00.000+02:00,2027-10-31 02:20:00.000+02:00",
      "Achsen,1,axle,plain,2,1,A2,Axle,2027-10-31 02:00:00.000+01:00,2027-10-31 02:20:00.000+02:00",
      "Achsen,2,axle,plain,3,1,A3,Axle,2027-10-31 02:20:00.000+01:00,2027-10-31 02:00:00.000+01:00",
      "Achsen,2,axle,plain,4,1,A4,Axle,2027-10-31 02:40:00.000+01:00,2027-10-31 02:00:00.000+01:00",
      "Achsen,3,axle,plain,5,1,A5,Axle,2027-10-31 03:00:00.000+01:00,2027-10-31 02:40:00.000+01:00",
    ])
  })
}

// Racks are needed at 07:42, 07:52 and 08:02 on Monday.
fn write_early_needs(fields: Str, hours: Str) {
  write_plan(day_line("07:22"), [day_supplier("Sitzwerk", fields, hours)], [single_seats])
  write_like_cars(3)
}

fn dispatch_minutes() -> List<Text> {
  columns("trucks plan cars", [5]).map(time => time.replace(":00.000+01:00", ""))
}

const quarter_hours = `"lead_minutes": 30, "slot_minutes": 15`

test "a mark before opening time gives way to the last one in the supplier's hours" with scenarios {
  with_example(() => {
    (closing, mark) = each(("15:59:59.999", "15:45"), ("16:00", "16:00"), ("16:10", "16:00"))
    write_early_needs(quarter_hours, "\"from\": \"07:10\", \"to\": \"{closing}\"")
    expect dispatch_minutes() == ["2027-01-08 {mark}", "2027-01-11 07:15", "2027-01-11 07:30"]
  })
}

test "marks inside breaks and shutdowns are passed over, one after another" with scenarios {
  with_example(() => {
    shutdown = `"shutdowns": [{"from": "2027-01-11 07:29", "to": "2027-01-11 07:31"}]`
    hours = `"from": "07:00", "to": "16:00", "breaks": [{"from": "07:14", "to": "07:16"}]`
    write_early_needs(`"lead_minutes": 20, "slot_minutes": 15, ` + shutdown, hours)
    expect dispatch_minutes() == ["2027-01-11 07:00", "2027-01-11 07:00", "2027-01-11 07:00"]
  })
}

test "the loading time is kept before a truck that had to take an earlier mark" with scenarios {
  with_example(() => {
    truck = `"truck": {"places": 1, "loading_minutes": 16}`
    write_early_needs("{quarter_hours}, {truck}", `"from": "07:10", "to": "15:50"`)
    expect dispatch_minutes() == ["2027-01-08 15:15", "2027-01-08 15:45", "2027-01-11 07:30"]
  })
}

test "hours that miss every mark are refused, but only if a truck is timed" with scenarios {
  with_example(() => {
    write_early_needs(
      quarter_hours,
      each(
        `"from": "07:00:00.001", "to": "07:14:59.999"`,
        `"from": "07:05", "to": "07:25", "breaks": [{"from": "07:14", "to": "07:16"}]`,
      ),
    )
    for command in commands[1..] {
      expect run_command("{command} plan cars") == no_mark("Sitzwerk")
      expect run_command("{command} plan cars --stop 2026-01-11T14:01 2026-01-11T14:21")
        == no_mark("Sitzwerk")
    }

    expect run_command("arrivals plan cars").exit_code == 0

    write_file("cars", "car,seats\nA1,\n")
    expect run_command("trucks plan cars") == printed([trucks_header])
  })
}

test "one mark a day is enough, at opening or at closing time" with scenarios {
  with_example(() => {
    hours = each(`"from": "07:00", "to": "07:14"`, `"from": "06:46", "to": "07:00"`)
    fields = `"lead_minutes": 0, "slot_minutes": 15, "truck": {"places": 1, "loading_minutes": 1}`
    write_early_needs(fields, hours)
    expect dispatch_minutes() == ["2027-01-07 07:00", "2027-01-08 07:00", "2027-01-11 07:00"]
  })
}

// Berlin's clocks were 53:28 minutes ahead of UTC then, so 07:08:28 is a mark.
test "a mark may be just as the supplier first ever opens, and no sooner" with scenarios {
  with_example(() => {
    line = day_line("07:22").replace("2027-01-11", "0000-01-03")
    supplier = day_supplier("Sitzwerk", quarter_hours, `"from": "07:08:28", "to": "16:00"`)
    write_plan(line, [supplier], [single_seats])
    write_like_cars(1)
    expect columns("trucks plan cars", [5]).map(time => time.first_bytes(23))
      == ["0000-01-03 07:08:28.000"]

    write_plan(line, [supplier.replace(":28", ":29")], [single_seats])
    expect run_command("trucks plan cars") == refused("the work doesn't fit in the years 0 to 9999")
  })
}

fn modeled(idle: [Text], lines: fn() -> List<Text> fails model.NoMark) -> CommandResult {
  warned(printed(lines()), idle) catch e { no_mark("supplier{e.supplier}") }
}

test "every command prints what the model does" (drawn: Drawn) with scenarios {
  (plant, stoppages) = drawn.plant_and_stoppages()
  stopped = plant.stopped(stoppages)
  stops = plants.stop_options(plant.season, stoppages)
  idle = plants.stop_times(plant.season, plant.idle(stoppages))
  with_example(() => {
    write_file("plan", plants.plan_json(plant))
    write_file("cars", plants.cars_csv(plant))
    expect run_command("arrivals plan cars {stops}")
      == warned(printed(stopped.arrivals_report()), idle)
    expect run_command("racks plan cars") == modeled([], () => plant.racks_report())
    expect run_command("racks plan cars {stops}") == modeled(idle, () => stopped.racks_report())
    expect run_command("trucks plan cars {stops}") == modeled(idle, () => stopped.trucks_report())
    expect run_command("loads plan cars {stops}") == modeled(idle, () => stopped.loads_report())
    expect run_command("changes plan cars {stops}")
      == modeled(idle, () => plant.changes_report(stoppages))
    expect run_command("changes plan cars --trucks {stops}")
      == modeled(idle, () => plant.truck_changes_report(stoppages))
  })
}

test "a stoppage before the start or in a shutdown only adds its warning" (drawn: Drawn)
    with scenarios {
  (plant, stoppages) = drawn.plant_and_stoppages()
  before_start = model.Period { from: plant.start - model.day_ms, to: plant.start }
  stops = plants.stop_options(plant.season, stoppages)
  idle = plant.line.shutdowns + [before_start]
  idle_stops = plants.stop_options(plant.season, idle)
  warnings = plants.stop_times(plant.season, idle + plant.idle(stoppages))
  with_example(() => {
    write_file("plan", plants.plan_json(plant))
    write_file("cars", plants.cars_csv(plant))
    for command in ["arrivals", "racks", "trucks", "loads", "changes", "changes --trucks"] {
      without = run_command("{command} plan cars {stops}")
      expect run_command("{command} plan cars {idle_stops} {stops}")
        == if without.exit_code == 0 { warned(without, warnings) } else { without }
    }
  })
}

type UpToADay = Int where 1 <= it <= model.day_ms

// Few trucks are due out in a drawn shutdown. So one more is added, which holds up the line's start
// and covers the first trucks' lead times, and one more stoppage extends it.
test "leaving the line's shutdowns out of a stoppage changes no list and no note" (
  drawn: Drawn,
  delay: UpToADay,
  extension: UpToADay,
) with scenarios {
  (unmoved, others) = drawn.plant_and_stoppages()
  past = model.Period { from: unmoved.start - model.day_ms, to: unmoved.start + delay }
  plant = unmoved.stopped([past])
  stoppages = others + [model.Period { ..past, to: past.to + extension }]
  if plant.pieces(stoppages).is_empty() { return }

  whole = plants.stop_options(plant.season, stoppages)
  pieces = plants.stop_options(plant.season, plant.pieces(stoppages))
  with_example(() => {
    write_file("plan", plants.plan_json(plant))
    write_file("cars", plants.cars_csv(plant))
    for command in ["arrivals", "racks", "trucks", "loads", "changes", "changes --trucks"] {
      answer = run_command("{command} plan cars {whole}")
      expected = run_command("{command} plan cars {pieces}")
      expect (answer.exit_code, answer.stdout) == (expected.exit_code, expected.stdout)
    }
  })
}

// One more stoppage is added, for the millisecond before the last arrival or the one after it.
test "a stoppage that gets a warning can be left out, and the last millisecond of work gets none" (
  drawn: Drawn,
) with scenarios {
  (plant, others) = drawn.plant_and_stoppages()
  end = plant.stopped(others).arrival(model.car_count - 1, plant.furthest_station())
  edges = [model.Period { from: end - 1, to: end }, model.Period { from: end, to: end + 1 }]
  with_example(() => {
    write_file("plan", plants.plan_json(plant))
    write_file("cars", plants.cars_csv(plant))
    for edge in edges {
      stops = plants.stop_times(plant.season, others + [edge])
      answer = run_command("arrivals plan cars --stop {stops.join(" --stop ")}")
      kept = stops.filter(stop => not answer.stderr.contains(stop))
      expect kept.has(stops[others.size]) == (edge.from < end)
      expect run_command("arrivals plan cars{kept.map(stop => " --stop {stop}").join("")}")
        == CommandResult { stdout: answer.stdout }
    }
  })
}

// How long before the limit the last car arrives, or if it's negative, how long after.
type Margin = Int where -2 * model.day_ms <= it <= 2 * model.day_ms

// The line is started some ten years early, and is shut down until the drawn start. With no station
// at position 0, that moves the limit and nothing else.
test "work is refused just if it ends more than 3650 days after the start" (
  drawn: Drawn,
  margin: Margin,
) with scenarios {
  (unmoved, stoppages) = drawn.plant_and_stoppages()
  plant = model.Plant { ..unmoved, positions: unmoved.positions.map(position => position + 1) }
  stopped = plant.stopped(stoppages)
  furthest = plant.furthest_station()
  end = stopped.arrival(model.car_count - 1, furthest)
  stops = plants.stop_options(plant.season, stoppages)
  idle = plants.stop_times(plant.season, plant.idle(stoppages))
  with_example(() => {
    write_file("cars", plants.cars_csv(plant))
    for to_spare in [margin, 0, -1] {
      closed = model.Period { from: end + to_spare - 3650 * model.day_ms, to: plant.start }
      write_file("plan", plants.plan_json(model.Plant {
        ..plant.stopped([closed]),
        start: closed.from,
      }))

      expect run_command("arrivals plan cars {stops}")
        == if to_spare >= 0 {
          warned(printed(stopped.arrivals_report()), idle)
        } else {
          too_long("station{furthest}")
        }
    }
  })
}
