// These tests run the real main on a simulated machine.
import server/scenarios { CommandResult, run_command, write_file }
import ./end_to_end/answers {
  changes_header, due_out, loads_header, no_mark, printed, racks_header, refused, too_long,
  trucks_header, warned,
}
import ./helpers { example_cars, example_plan, trucks_cars, trucks_plan }
import ./model
import ./plants { Drawn }

// Runs the scene on a machine that has the files "plan" and "cars". Call this just once in a test,
// since `stet test --thorough` only damages the input of a test's first scene.
pub fn with_files(plan_file: [u8], cars_file: [u8], scene: fn()) {
  files: [(Str, [u8])] = [("plan", plan_file), ("cars", cars_file)]
  scenarios.run(main, autostart: false, files: files, scene)
}

fn with_example(scene: fn()) {
  files: [(Str, [u8])] = [("plan", example_plan), ("cars", example_cars)]
  scenarios.run(main, autostart: false, files: files, scene)
}

test "changes needs a stoppage that makes sense" with scenarios {
  with_example(() => {
    expect run_command("changes plan cars").exit_code == 2
    expect run_command("changes plan cars --stop 2027-01-11T14:01 2027-01-11T14:01")
      == refused("--stop: has to end after it begins")
    expect run_command("changes plan cars --stop 14:01 14:21")
      == refused(`--stop: "14:01" isn't a date and time such as 2027-01-11 06:00`)
  })
}

const two_hour_stop = "--stop 2027-01-11T10:25 2027-01-11T12:25"

test "--trucks needs a stoppage, and goes with no other command" with scenarios {
  with_files(trucks_plan, trucks_cars, () => {
    other = each("arrivals", "racks", "trucks", "loads")
    wrong =
      run_command(each("changes plan cars --trucks", "{other} plan cars --trucks {two_hour_stop}"))
    expect wrong.exit_code == 2 and wrong.stdout == ""
  })
}

fn modeled(idle: [Text], lines: fn() -> List<Text> fails model.NoMark) -> CommandResult {
  warned(printed(lines()), idle) catch e { no_mark("supplier{e.supplier}") }
}

test "every command prints what the model does" (drawn: Drawn) with scenarios {
  (plant, stoppages) = drawn.plant_and_stoppages()
  stopped = plant.stopped(stoppages)
  stops = plants.stop_options(plant.season, stoppages)
  idle = plants.stop_times(plant.season, plant.idle(stoppages))
  with_example(() => {
    write_file("plan", plants.plan_json(plant))
    write_file("cars", plants.cars_csv(plant))
    expect run_command("arrivals plan cars {stops}")
      == warned(printed(stopped.arrivals_report()), idle)
    expect run_command("racks plan cars") == modeled([], () => plant.racks_report())
    expect run_command("racks plan cars {stops}") == modeled(idle, () => stopped.racks_report())
    expect run_command("trucks plan cars {stops}") == modeled(idle, () => stopped.trucks_report())
    expect run_command("loads plan cars {stops}") == modeled(idle, () => stopped.loads_report())
    expect run_command("changes plan cars {stops}")
      == modeled(idle, () => plant.changes_report(stoppages))
    expect run_command("changes plan cars --trucks {stops}")
      == modeled(idle, () => plant.truck_changes_report(stoppages))
  })
}

test "a stoppage before the start or in a shutdown only adds its warning" (drawn: Drawn)
    with scenarios {
  (plant, stoppages) = drawn.plant_and_stoppages()
  before_start = model.Period { from: plant.start - model.day_ms, to: plant.start }
  stops = plants.stop_options(plant.season, stoppages)
  idle = plant.line.shutdowns + [before_start]
  idle_stops = plants.stop_options(plant.season, idle)
  warnings = plants.stop_times(plant.season, idle + plant.idle(stoppages))
  with_example(() => {
    write_file("plan", plants.plan_json(plant))
    write_file("cars", plants.cars_csv(plant))
    for command in ["arrivals", "racks", "trucks", "loads", "changes", "changes --trucks"] {
      without = run_command("{command} plan cars {stops}")
      expect run_command("{command} plan cars {idle_stops} {stops}")
        == if without.exit_code == 0 { warned(without, warnings) } else { without }
    }
  })
}

type UpToADay = Int where 1 <= it <= model.day_ms

// Few trucks are due out in a drawn shutdown. So one more is added, which holds up the line's start
// and covers the first trucks' lead times, and one more stoppage extends it.
test "leaving the line's shutdowns out of a stoppage changes no list and no note" (
  drawn: Drawn,
  delay: UpToADay,
  extension: UpToADay,
) with scenarios {
  (unmoved, others) = drawn.plant_and_stoppages()
  past = model.Period { from: unmoved.start - model.day_ms, to: unmoved.start + delay }
  plant = unmoved.stopped([past])
  stoppages = others + [model.Period { ..past, to: past.to + extension }]
  if plant.pieces(stoppages).is_empty() { return }

  whole = plants.stop_options(plant.season, stoppages)
  pieces = plants.stop_options(plant.season, plant.pieces(stoppages))
  with_example(() => {
    write_file("plan", plants.plan_json(plant))
    write_file("cars", plants.cars_csv(plant))
    for command in ["arrivals", "racks", "trucks", "loads", "changes", "changes --trucks"] {
      answer = run_command("{command} plan cars {whole}")
      expected = run_command("{command} plan cars {pieces}")
      expect (answer.exit_code, answer.stdout) == (expected.exit_code, expected.stdout)
    }
  })
}

// One more stoppage is added, for the millisecond before the last arrival or the one after it.
test "a stoppage that gets a warning can be left out, and the last millisecond of work gets none" (
  drawn: Drawn,
) with scenarios {
  (plant, others) = drawn.plant_and_stoppages()
  end = plant.stopped(others).arrival(model.car_count - 1, plant.furthest_station())
  edges = [model.Period { from: end - 1, to: end }, model.Period { from: end, to: end + 1 }]
  with_example(() => {
    write_file("plan", plants.plan_json(plant))
    write_file("cars", plants.cars_csv(plant))
    for edge in edges {
      stops = plants.stop_times(plant.season, others + [edge])
      answer = run_command("arrivals plan cars --stop {stops.join(" --stop ")}")
      kept = stops.filter(stop => not answer.stderr.contains(stop))
      expect kept.has(stops[others.size]) == (edge.from < end)
      expect run_command("arrivals plan cars{kept.map(stop => " --stop {stop}").join("")}")
        == CommandResult { stdout: answer.stdout }
    }
  })
}

// How long before the limit the last car arrives, or if it's negative, how long after.
type Margin = Int where -2 * model.day_ms <= it <= 2 * model.day_ms

// The line is started some ten years early, and is shut down until the drawn start. With no station
// at position 0, that moves the limit and nothing else.
test "work is refused just if it ends more than 3650 days after the start" (
  drawn: Drawn,
  margin: Margin,
) with scenarios {
  (unmoved, stoppages) = drawn.plant_and_stoppages()
  plant = model.Plant { ..unmoved, positions: unmoved.positions.map(position => position + 1) }
  stopped = plant.stopped(stoppages)
  furthest = plant.furthest_station()
  end = stopped.arrival(model.car_count - 1, furthest)
  stops = plants.stop_options(plant.season, stoppages)
  idle = plants.stop_times(plant.season, plant.idle(stoppages))
  with_example(() => {
    write_file("cars", plants.cars_csv(plant))
    for to_spare in [margin, 0, -1] {
      closed = model.Period { from: end + to_spare - 3650 * model.day_ms, to: plant.start }
      write_file("plan", plants.plan_json(model.Plant {
        ..plant.stopped([closed]),
        start: closed.from,
      }))

      expect run_command("arrivals plan cars {stops}")
        == if to_spare >= 0 {
          warned(printed(stopped.arrivals_report()), idle)
        } else {
          too_long("station{furthest}")
        }
    }
  })
}
