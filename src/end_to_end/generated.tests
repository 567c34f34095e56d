// Runs the commands on generated plants, and compares them with the model and with each other.

import server/scenarios { CommandResult, run_command, write_file }
import ../main { with_files }
import ../model
import ../plants { Drawn }
import ./answers { no_mark, printed, too_long, warned }

with scenarios

const lists: List<Text> = ["arrivals", "racks", "trucks", "loads", "changes", "changes --trucks"]

fn with_plant(plant: model.Plant, scene: fn()) {
  with_files(plants.plan_json(plant), plants.cars_csv(plant), scene)
}

fn run(command: Str, plant: model.Plant, stoppages: [model.Period]) -> CommandResult {
  run_command("{command} plan cars {plants.stop_options(plant.season, stoppages)}")
}

fn modeled(idle: [Text], lines: fn() -> List<Text> fails model.NoMark) -> CommandResult {
  warned(printed(lines()), idle) catch e { no_mark("supplier{e.supplier}") }
}

test "every command prints what the model does" (drawn: Drawn) {
  (plant, stoppages) = drawn.plant_and_stoppages()
  stopped = plant.stopped(stoppages)
  idle = plants.stop_times(plant.season, plant.idle(stoppages))
  with_plant(plant, () => {
    expect run("arrivals", plant, stoppages) == warned(printed(stopped.arrivals_report()), idle)
    expect run("racks", plant, []) == modeled([], () => plant.racks_report())
    expect run("racks", plant, stoppages) == modeled(idle, () => stopped.racks_report())
    expect run("trucks", plant, stoppages) == modeled(idle, () => stopped.trucks_report())
    expect run("loads", plant, stoppages) == modeled(idle, () => stopped.loads_report())
    expect run("changes", plant, stoppages) == modeled(idle, () => plant.changes_report(stoppages))
    expect run("changes --trucks", plant, stoppages)
      == modeled(idle, () => plant.truck_changes_report(stoppages))
  })
}

test "a stoppage before the start or in a shutdown only adds its warning" (drawn: Drawn) {
  (plant, stoppages) = drawn.plant_and_stoppages()
  before_start = model.Period { from: plant.start - model.day_ms, to: plant.start }
  idle = plant.line.shutdowns + [before_start]
  warnings = plants.stop_times(plant.season, idle + plant.idle(stoppages))
  with_plant(plant, () => {
    for command in lists {
      without = run(command, plant, stoppages)
      expect run(command, plant, idle + stoppages)
        == if without.exit_code == 0 { warned(without, warnings) } else { without }
    }
  })
}

type UpToADay = Int where 1 <= it <= model.day_ms

// Few trucks are due out in a drawn shutdown. So one more is added, which holds up the line's start
// and covers the first trucks' lead times, and one more stoppage extends it.
test "leaving the line's shutdowns out of a stoppage changes no list and no note" (
  drawn: Drawn,
  delay: UpToADay,
  extension: UpToADay,
) {
  (unmoved, others) = drawn.plant_and_stoppages()
  past = model.Period { from: unmoved.start - model.day_ms, to: unmoved.start + delay }
  plant = unmoved.stopped([past])
  stoppages = others + [model.Period { ..past, to: past.to + extension }]
  pieces = plant.pieces(stoppages)
  if pieces.is_empty() { return }

  with_plant(plant, () => {
    for command in lists {
      answer = run(command, plant, stoppages)
      expected = run(command, plant, pieces)
      expect (answer.exit_code, answer.stdout) == (expected.exit_code, expected.stdout)
    }
  })
}

// One more stoppage is added, for the millisecond before the last arrival or the one after it.
test "a stoppage that gets a warning can be left out, and the last millisecond of work gets none" (
  drawn: Drawn,
) {
  (plant, others) = drawn.plant_and_stoppages()
  end = plant.stopped(others).arrival(model.car_count - 1, plant.furthest_station())
  edges = [model.Period { from: end - 1, to: end }, model.Period { from: end, to: end + 1 }]
  with_plant(plant, () => {
    for edge in edges {
      stops = plants.stop_times(plant.season, others + [edge])
      answer = run_command("arrivals plan cars --stop {stops.join(" --stop ")}")
      kept = stops.filter(stop => not answer.stderr.contains(stop))
      expect kept.has(stops[others.size]) == (edge.from < end)
      expect run_command("arrivals plan cars{kept.map(stop => " --stop {stop}").join("")}")
        == CommandResult { stdout: answer.stdout }
    }
  })
}

// How long before the limit the last car arrives, or if it's negative, how long after.
type Margin = Int where -2 * model.day_ms <= it <= 2 * model.day_ms

// The line is started some ten years early, and is shut down until the drawn start. With no station
// at position 0, that moves the limit and nothing else.
test "work is refused just if it ends more than 3650 days after the start" (
  drawn: Drawn,
  margin: Margin,
) {
  (unmoved, stoppages) = drawn.plant_and_stoppages()
  plant = model.Plant { ..unmoved, positions: unmoved.positions.map(position => position + 1) }
  stopped = plant.stopped(stoppages)
  furthest = plant.furthest_station()
  end = stopped.arrival(model.car_count - 1, furthest)
  idle = plants.stop_times(plant.season, plant.idle(stoppages))
  with_plant(plant, () => {
    for to_spare in [margin, 0, -1] {
      closed = model.Period { from: end + to_spare - 3650 * model.day_ms, to: plant.start }
      write_file("plan", plants.plan_json(model.Plant {
        ..plant.stopped([closed]),
        start: closed.from,
      }))

      expect run("arrivals", plant, stoppages)
        == if to_spare >= 0 {
          warned(printed(stopped.arrivals_report()), idle)
        } else {
          too_long("station{furthest}")
        }
    }
  })
}
