// These tests run the real main on a simulated machine.
import csv
import server/scenarios { CommandResult, run_command, write_file }
import ./end_to_end/answers {
  changes_header, due_out, loads_header, no_mark, printed, racks_header, refused, too_long,
  trucks_header, warned,
}
import ./end_to_end/inputs { commands }
import ./helpers { example_cars, example_plan, trucks_cars, trucks_plan }
import ./model
import ./plants { Drawn }

// Runs the scene on a machine that has the files "plan" and "cars". Call this just once in a test,
// since `stet test --thorough` only damages the input of a test's first scene.
pub fn with_files(plan_file: [u8], cars_file: [u8], scene: fn()) {
  files: [(Str, [u8])] = [("plan", plan_file), ("cars", cars_file)]
  scenarios.run(main, autostart: false, files: files, scene)
}

fn with_example(scene: fn()) {
  files: [(Str, [u8])] = [("plan", example_plan), ("cars", example_cars)]
  scenarios.run(main, autostart: false, files: files, scene)
}

// Runs the command, and returns these columns of each row below the header.
fn columns(command: Str, wanted: [Int]) -> List<Text> {
  rows = csv.rows(run_command(command).stdout, ',')
  rows[1..].map(row => wanted.map(column => row[column]).join(" | "))
}

test "changes needs a stoppage that makes sense" with scenarios {
  with_example(() => {
    expect run_command("changes plan cars").exit_code == 2
    expect run_command("changes plan cars --stop 2027-01-11T14:01 2027-01-11T14:01")
      == refused("--stop: has to end after it begins")
    expect run_command("changes plan cars --stop 14:01 14:21")
      == refused(`--stop: "14:01" isn't a date and time such as 2027-01-11 06:00`)
  })
}

// Runs the scene on the example that has trucks, with each pair's first text replaced by its
// second.
fn with_trucks(edits: [(Text, Text)], scene: fn()) {
  var plan_text: Text = trucks_plan
  for (before, after) in edits { plan_text = plan_text.replace(before, after) }
  files: [(Str, [u8])] = [("plan", plan_text), ("cars", trucks_cars)]
  scenarios.run(main, autostart: false, files: files, scene)
}

const two_hour_stop = "--stop 2027-01-11T10:25 2027-01-11T12:25"

test "--trucks needs a stoppage, and goes with no other command" with scenarios {
  with_trucks([], () => {
    other = each("arrivals", "racks", "trucks", "loads")
    wrong =
      run_command(each("changes plan cars --trucks", "{other} plan cars --trucks {two_hour_stop}"))
    expect wrong.exit_code == 2 and wrong.stdout == ""
  })
}

test "every command refuses a wrong slot, even of a supplier with no parts" with scenarios {
  slip = each("0", "45", "-15", "7.5", "null", `"15"`, "true", "[15]", "99999999999999999999")
  wrong_slot = "\"lead_minutes\": 80, \"slot_minutes\": {slip}"
  no_parts = (
    `"supplier": "Achsen", "rack_size": 4, "rack_places": 5`,
    `"supplier": "Sitzwerk", "rack_size": 4`,
  )
  with_trucks([(`"lead_minutes": 80`, wrong_slot), no_parts], () => {
    for command in commands {
      answer = run_command("{command} plan cars")
      expect answer.exit_code == 1 and answer.stdout == ""
      expect answer.stderr.starts_with(`calltimes: plan: "suppliers[1].slot_minutes": `)
    }
  })
}

const on_weekdays = `"days": ["mon", "tue", "wed", "thu", "fri"]`

// A line that works from 06:00 to 22:00, and starts on a Monday.
fn day_line(start: Str, takt_seconds: Str = "600") -> Text {
  """
    "start": "2027-01-11 {start}",
    "shifts": [\{{on_weekdays}, "from": "06:00", "to": "22:00", "takt_seconds": {takt_seconds}}]
    """
}

fn day_supplier(name: Str, fields: Str, hours: Str = `"from": "07:00", "to": "16:00"`) -> Text {
  "\{\"name\": \"{name}\", \"hours\": [\{{on_weekdays}, {hours}}], {fields}}"
}

const single_seats = `{"name": "seats", "station": "Seats", "supplier": "Sitzwerk", "rack_size": 1}`

fn write_plan(line: Str, suppliers: [Text], parts: [Str]) {
  write_file(
    "plan",
    """
      \{
        "line": \{{line}},
        "stations": [\{"name": "Axle", "position": 0}, \{"name": "Seats", "position": 2}],
        "suppliers": [{suppliers.join(",")}],
        "parts": [{parts.join(",")}]
      }
      """,
  )
}

fn write_like_cars(count: Int, parts: Str = "seats", variants: Str = "cloth") {
  rows = List.filled_by(count, car => "A{car + 1},{variants}\n")
  write_file("cars", "car,{parts}\n" + rows.join(""))
}

test "only a supplier with slots has its times rounded, and ties go by those" with scenarios {
  with_example(() => {
    suppliers = [
      day_supplier("Sitzwerk", `"lead_minutes": 60, "slot_minutes": 15, "truck": {"places": 2}`),
      day_supplier("Achsen", `"lead_minutes": 60`),
    ]
    axles = `{"name": "axle", "station": "Axle", "supplier": "Achsen", "rack_size": 3}`
    write_plan(day_line("10:00", "449.9995"), suppliers, [single_seats, axles])
    write_like_cars(6, "seats,axle", "cloth,plain")
    expect run_command("trucks plan cars") == printed([
      trucks_header,
      "Sitzwerk,1,2,2,2027-01-11 10:14:59.999+01:00,2027-01-11 09:00:00.000+01:00",
      "Achsen,1,1,1,2027-01-11 10:00:00.000+01:00,2027-01-11 09:00:00.000+01:00",
      "Sitzwerk,2,2,2,2027-01-11 10:29:59.998+01:00,2027-01-11 09:15:00.000+01:00",
      "Achsen,2,1,1,2027-01-11 10:22:29.999+01:00,2027-01-11 09:22:29.999+01:00",
      "Sitzwerk,3,2,2,2027-01-11 10:44:59.997+01:00,2027-01-11 09:30:00.000+01:00",
    ])
  })
}

test "the loading time is kept before the next truck's rounded time" with scenarios {
  with_example(() => {
    fields = `"lead_minutes": 60, "slot_minutes": 15, "truck": {"places": 1, "loading_minutes": 20}`
    write_plan(day_line("08:00"), [day_supplier("Sitzwerk", fields)], [single_seats])
    write_like_cars(4)
    expect run_command("trucks plan cars") == printed([
      trucks_header,
      "Sitzwerk,1,1,1,2027-01-11 08:20:00.000+01:00,2027-01-08 15:15:00.000+01:00",
      "Sitzwerk,2,1,1,2027-01-11 08:30:00.000+01:00,2027-01-08 15:45:00.000+01:00",
      "Sitzwerk,3,1,1,2027-01-11 08:40:00.000+01:00,2027-01-11 07:15:00.000+01:00",
      "Sitzwerk,4,1,1,2027-01-11 08:50:00.000+01:00,2027-01-11 07:45:00.000+01:00",
    ])
  })
}

fn write_half_hour_slots() {
  write_plan(
    day_line("10:00"),
    [day_supplier("Sitzwerk", `"lead_minutes": 60, "slot_minutes": 30`)],
    [
      `{"name": "seats", "station": "Seats", "supplier": "Sitzwerk", "rack_size": 2}`,
      `{"name": "mats", "station": "Axle", "supplier": "Sitzwerk", "rack_size": 3}`,
    ],
  )
  write_like_cars(4, "seats,mats", "cloth,black")
}

test "racks without a truck may share a mark, and are then listed by part" with scenarios {
  with_example(() => {
    write_half_hour_slots()
    expect run_command("racks plan cars") == printed([
      racks_header,
      "Sitzwerk,seats,cloth,1,2,A1,Seats,2027-01-11 10:20:00.000+01:00,2027-01-11 09:00:00.000+01:00",
      "Sitzwerk,mats,black,1,3,A1,Axle,2027-01-11 10:00:00.000+01:00,2027-01-11 09:00:00.000+01:00",
      "Sitzwerk,seats,cloth,2,2,A3,Seats,2027-01-11 10:40:00.000+01:00,2027-01-11 09:30:00.000+01:00",
      "Sitzwerk,mats,black,2,1,A4,Axle,2027-01-11 10:30:00.000+01:00,2027-01-11 09:30:00.000+01:00",
    ])
  })
}

test "a rack that keeps its mark hasn't changed" with scenarios {
  with_example(() => {
    write_half_hour_slots()
    expect run_command("changes plan cars --stop 2027-01-11T10:05 2027-01-11T10:15") == printed([
      changes_header,
      "Sitzwerk,seats,cloth,1,2,A1,Seats,2027-01-11 09:00:00.000+01:00,2027-01-11 09:30:00.000+01:00,due out before the stoppage",
    ])
  })
}

// Without slots, the third truck would have been due out at 10:25, after the stoppage began.
test "the trucks that changed, and their notes, go by the rounded times" with scenarios {
  with_example(() => {
    fields = `"lead_minutes": 35, "slot_minutes": 15, "truck": {"places": 2}`
    write_plan(day_line("10:00"), [day_supplier("Sitzwerk", fields)], [single_seats])
    write_like_cars(12)
    stop = "--stop 2027-01-11T10:18 2027-01-11T10:25"
    expect run_command("changes --trucks plan cars {stop}") == printed([
      "supplier,truck,racks,places,old_dispatch,new_dispatch,note",
      "Sitzwerk,3,2,2,2027-01-11 10:15:00.000+01:00,2027-01-11 10:30:00.000+01:00,due out before the stoppage",
      "Sitzwerk,6,2,2,2027-01-11 11:15:00.000+01:00,2027-01-11 11:30:00.000+01:00,",
    ])
  })
}

test "October's repeated hour has its marks twice" with scenarios {
  with_example(() => {
    night = `"days": ["sat"], "from": "22:00", "to": "06:00"`
    line = """
      "start": "2027-10-31 02:40+02:00", "shifts": [\{{night}, "takt_seconds": 1200}]
      """
    supplier = """
      \{
        "name": "Achsen", "lead_minutes": 15, "hours": [\{{night}}],
        "slot_minutes": 20, "truck": \{"places": 2}
      }
      """
    axles = `{"name": "axle", "station": "Axle", "supplier": "Achsen", "rack_size": 1}`
    write_plan(line, [supplier], [axles])
    write_like_cars(5, "axle", "plain")
    expect run_command("loads plan cars") == printed([
      loads_header,
      "Achsen,1,axle,plain,1,1,A1,Axle,2027-10-31 02:40:00.000+02:00,2027-10-31 02:20:00.000+02:00",
      "Achsen,1,axle,plain,2,1,A2,Axle,2027-10-31 02:00:00.000+01:00,2027-10-31 02:20:00.000+02:00",
      "Achsen,2,axle,plain,3,1,A3,Axle,2027-10-31 02:20:00.000+01:00,2027-10-31 02:00:00.000+01:00",
      "Achsen,2,axle,plain,4,1,A4,Axle,2027-10-31 02:40:00.000+01:00,2027-10-31 02:00:00.000+01:00",
      "Achsen,3,axle,plain,5,1,A5,Axle,2027-10-31 03:00:00.000+01:00,2027-10-31 02:40:00.000+01:00",
    ])
  })
}

// Racks are needed at 07:42, 07:52 and 08:02 on Monday.
fn write_early_needs(fields: Str, hours: Str) {
  write_plan(day_line("07:22"), [day_supplier("Sitzwerk", fields, hours)], [single_seats])
  write_like_cars(3)
}

fn dispatch_minutes() -> List<Text> {
  columns("trucks plan cars", [5]).map(time => time.replace(":00.000+01:00", ""))
}

const quarter_hours = `"lead_minutes": 30, "slot_minutes": 15`

test "a mark before opening time gives way to the last one in the supplier's hours" with scenarios {
  with_example(() => {
    (closing, mark) = each(("15:59:59.999", "15:45"), ("16:00", "16:00"), ("16:10", "16:00"))
    write_early_needs(quarter_hours, "\"from\": \"07:10\", \"to\": \"{closing}\"")
    expect dispatch_minutes() == ["2027-01-08 {mark}", "2027-01-11 07:15", "2027-01-11 07:30"]
  })
}

test "marks inside breaks and shutdowns are passed over, one after another" with scenarios {
  with_example(() => {
    shutdown = `"shutdowns": [{"from": "2027-01-11 07:29", "to": "2027-01-11 07:31"}]`
    hours = `"from": "07:00", "to": "16:00", "breaks": [{"from": "07:14", "to": "07:16"}]`
    write_early_needs(`"lead_minutes": 20, "slot_minutes": 15, ` + shutdown, hours)
    expect dispatch_minutes() == ["2027-01-11 07:00", "2027-01-11 07:00", "2027-01-11 07:00"]
  })
}

test "the loading time is kept before a truck that had to take an earlier mark" with scenarios {
  with_example(() => {
    truck = `"truck": {"places": 1, "loading_minutes": 16}`
    write_early_needs("{quarter_hours}, {truck}", `"from": "07:10", "to": "15:50"`)
    expect dispatch_minutes() == ["2027-01-08 15:15", "2027-01-08 15:45", "2027-01-11 07:30"]
  })
}

test "hours that miss every mark are refused, but only if a truck is timed" with scenarios {
  with_example(() => {
    write_early_needs(
      quarter_hours,
      each(
        `"from": "07:00:00.001", "to": "07:14:59.999"`,
        `"from": "07:05", "to": "07:25", "breaks": [{"from": "07:14", "to": "07:16"}]`,
      ),
    )
    for command in commands[1..] {
      expect run_command("{command} plan cars") == no_mark("Sitzwerk")
      expect run_command("{command} plan cars --stop 2026-01-11T14:01 2026-01-11T14:21")
        == no_mark("Sitzwerk")
    }

    expect run_command("arrivals plan cars").exit_code == 0

    write_file("cars", "car,seats\nA1,\n")
    expect run_command("trucks plan cars") == printed([trucks_header])
  })
}

test "one mark a day is enough, at opening or at closing time" with scenarios {
  with_example(() => {
    hours = each(`"from": "07:00", "to": "07:14"`, `"from": "06:46", "to": "07:00"`)
    fields = `"lead_minutes": 0, "slot_minutes": 15, "truck": {"places": 1, "loading_minutes": 1}`
    write_early_needs(fields, hours)
    expect dispatch_minutes() == ["2027-01-07 07:00", "2027-01-08 07:00", "2027-01-11 07:00"]
  })
}

// Berlin's clocks were 53:28 minutes ahead of UTC then, so 07:08:28 is a mark.
test "a mark may be just as the supplier first ever opens, and no sooner" with scenarios {
  with_example(() => {
    line = day_line("07:22").replace("2027-01-11", "0000-01-03")
    supplier = day_supplier("Sitzwerk", quarter_hours, `"from": "07:08:28", "to": "16:00"`)
    write_plan(line, [supplier], [single_seats])
    write_like_cars(1)
    expect columns("trucks plan cars", [5]).map(time => time.first_bytes(23))
      == ["0000-01-03 07:08:28.000"]

    write_plan(line, [supplier.replace(":28", ":29")], [single_seats])
    expect run_command("trucks plan cars") == refused("the work doesn't fit in the years 0 to 9999")
  })
}

fn modeled(idle: [Text], lines: fn() -> List<Text> fails model.NoMark) -> CommandResult {
  warned(printed(lines()), idle) catch e { no_mark("supplier{e.supplier}") }
}

test "every command prints what the model does" (drawn: Drawn) with scenarios {
  (plant, stoppages) = drawn.plant_and_stoppages()
  stopped = plant.stopped(stoppages)
  stops = plants.stop_options(plant.season, stoppages)
  idle = plants.stop_times(plant.season, plant.idle(stoppages))
  with_example(() => {
    write_file("plan", plants.plan_json(plant))
    write_file("cars", plants.cars_csv(plant))
    expect run_command("arrivals plan cars {stops}")
      == warned(printed(stopped.arrivals_report()), idle)
    expect run_command("racks plan cars") == modeled([], () => plant.racks_report())
    expect run_command("racks plan cars {stops}") == modeled(idle, () => stopped.racks_report())
    expect run_command("trucks plan cars {stops}") == modeled(idle, () => stopped.trucks_report())
    expect run_command("loads plan cars {stops}") == modeled(idle, () => stopped.loads_report())
    expect run_command("changes plan cars {stops}")
      == modeled(idle, () => plant.changes_report(stoppages))
    expect run_command("changes plan cars --trucks {stops}")
      == modeled(idle, () => plant.truck_changes_report(stoppages))
  })
}

test "a stoppage before the start or in a shutdown only adds its warning" (drawn: Drawn)
    with scenarios {
  (plant, stoppages) = drawn.plant_and_stoppages()
  before_start = model.Period { from: plant.start - model.day_ms, to: plant.start }
  stops = plants.stop_options(plant.season, stoppages)
  idle = plant.line.shutdowns + [before_start]
  idle_stops = plants.stop_options(plant.season, idle)
  warnings = plants.stop_times(plant.season, idle + plant.idle(stoppages))
  with_example(() => {
    write_file("plan", plants.plan_json(plant))
    write_file("cars", plants.cars_csv(plant))
    for command in ["arrivals", "racks", "trucks", "loads", "changes", "changes --trucks"] {
      without = run_command("{command} plan cars {stops}")
      expect run_command("{command} plan cars {idle_stops} {stops}")
        == if without.exit_code == 0 { warned(without, warnings) } else { without }
    }
  })
}

type UpToADay = Int where 1 <= it <= model.day_ms

// Few trucks are due out in a drawn shutdown. So one more is added, which holds up the line's start
// and covers the first trucks' lead times, and one more stoppage extends it.
test "leaving the line's shutdowns out of a stoppage changes no list and no note" (
  drawn: Drawn,
  delay: UpToADay,
  extension: UpToADay,
) with scenarios {
  (unmoved, others) = drawn.plant_and_stoppages()
  past = model.Period { from: unmoved.start - model.day_ms, to: unmoved.start + delay }
  plant = unmoved.stopped([past])
  stoppages = others + [model.Period { ..past, to: past.to + extension }]
  if plant.pieces(stoppages).is_empty() { return }

  whole = plants.stop_options(plant.season, stoppages)
  pieces = plants.stop_options(plant.season, plant.pieces(stoppages))
  with_example(() => {
    write_file("plan", plants.plan_json(plant))
    write_file("cars", plants.cars_csv(plant))
    for command in ["arrivals", "racks", "trucks", "loads", "changes", "changes --trucks"] {
      answer = run_command("{command} plan cars {whole}")
      expected = run_command("{command} plan cars {pieces}")
      expect (answer.exit_code, answer.stdout) == (expected.exit_code, expected.stdout)
    }
  })
}

// One more stoppage is added, for the millisecond before the last arrival or the one after it.
test "a stoppage that gets a warning can be left out, and the last millisecond of work gets none" (
  drawn: Drawn,
) with scenarios {
  (plant, others) = drawn.plant_and_stoppages()
  end = plant.stopped(others).arrival(model.car_count - 1, plant.furthest_station())
  edges = [model.Period { from: end - 1, to: end }, model.Period { from: end, to: end + 1 }]
  with_example(() => {
    write_file("plan", plants.plan_json(plant))
    write_file("cars", plants.cars_csv(plant))
    for edge in edges {
      stops = plants.stop_times(plant.season, others + [edge])
      answer = run_command("arrivals plan cars --stop {stops.join(" --stop ")}")
      kept = stops.filter(stop => not answer.stderr.contains(stop))
      expect kept.has(stops[others.size]) == (edge.from < end)
      expect run_command("arrivals plan cars{kept.map(stop => " --stop {stop}").join("")}")
        == CommandResult { stdout: answer.stdout }
    }
  })
}

// How long before the limit the last car arrives, or if it's negative, how long after.
type Margin = Int where -2 * model.day_ms <= it <= 2 * model.day_ms

// The line is started some ten years early, and is shut down until the drawn start. With no station
// at position 0, that moves the limit and nothing else.
test "work is refused just if it ends more than 3650 days after the start" (
  drawn: Drawn,
  margin: Margin,
) with scenarios {
  (unmoved, stoppages) = drawn.plant_and_stoppages()
  plant = model.Plant { ..unmoved, positions: unmoved.positions.map(position => position + 1) }
  stopped = plant.stopped(stoppages)
  furthest = plant.furthest_station()
  end = stopped.arrival(model.car_count - 1, furthest)
  stops = plants.stop_options(plant.season, stoppages)
  idle = plants.stop_times(plant.season, plant.idle(stoppages))
  with_example(() => {
    write_file("cars", plants.cars_csv(plant))
    for to_spare in [margin, 0, -1] {
      closed = model.Period { from: end + to_spare - 3650 * model.day_ms, to: plant.start }
      write_file("plan", plants.plan_json(model.Plant {
        ..plant.stopped([closed]),
        start: closed.from,
      }))

      expect run_command("arrivals plan cars {stops}")
        == if to_spare >= 0 {
          warned(printed(stopped.arrivals_report()), idle)
        } else {
          too_long("station{furthest}")
        }
    }
  })
}
