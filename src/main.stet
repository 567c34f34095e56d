// The command line. Only this module reads files and prints.

import cli
import io
import system
import ./build_order { BuildOrder }
import ./changes
import ./dispatch
import ./plan { Plan }
import ./refusal { Mistake, NoMark, OutOfDates, TooLong, mistake }
import ./report { Report }
import ./spans { Instant }
import ./stops { Stop }
import ./timetable { Timetable }

// Works out when cars reach each station of the line, and when suppliers have to dispatch parts.
type Command =
  | arrivals(Inputs)          // list when every car reaches every station
  | racks(Inputs)             // list when each rack has to leave its supplier
  | trucks(Inputs)            // list when each truck has to leave its supplier
  | loads(Inputs)             // list the racks on each truck
  | changes(Inputs, Listing)  // list the dispatch times that --stop changes

data Inputs {
  plan: cli.File,             // JSON with the line, its stations, the suppliers and their parts
  cars: cli.File,             // CSV with the build order
  stops: List<(Text, Text)>,  // the line stood still between these times, such as 2027-01-11T09:30
}

data Listing {
  trucks: Bool,  // list trucks, and not racks
}

Command is cli.Cli
Inputs is cli.Cli { plan as "PLAN", cars as "CARS", stops as "--stop FROM TO" }

// Reads a file with `parse`, and adds the file's name to any mistake.
fn load<T: Owned>(file: cli.File, parse: fn([u8]) -> T fails Mistake) -> T {
  bytes = io.read(file.path())
  parse(bytes) catch e { fail mistake("{file.text()}: {e.message}") }
}

fn Command.inputs(self) -> Inputs {
  match self {
    :arrivals(inputs) | :racks(inputs) | :trucks(inputs) | :loads(inputs) | :changes(inputs, _) =>
      inputs
  }
}

fn work_out(
  command: Command,
  the_plan: Plan,
  order: BuildOrder,
  the_stops: [Stop],
  note_before: Instant?,
) -> Report {
  proved require order.keeps_to(the_plan.parts)

  stoppages = the_stops.map(stop => stop.span)
  match command {
    :arrivals(_) => :arrivals(Timetable.new(the_plan, order.cars.size, stoppages))
    :racks(_) => :racks(dispatch.trucks(the_plan, order, stoppages))
    :trucks(_) => :trucks(dispatch.trucks(the_plan, order, stoppages))
    :loads(_) => :loads(dispatch.trucks(the_plan, order, stoppages))
    :changes(_, listing) if listing.trucks =>
      :truck_changes(changes.by_truck(the_plan, order, stoppages), note_before)
    :changes(_, _) => :rack_changes(changes.by_rack(the_plan, order, stoppages), note_before)
  }
}

fn warn_of(idle: [Stop]) {
  for stop in idle {
    Log.line("calltimes: warning: --stop {system.unquoted_line(stop.typed)} halts no work")
  }
}

fn run(command: Command) -> u8 {
  inputs = command.inputs()
  if command is :changes(_, _) and inputs.stops.is_empty() {
    return cli.report(cli.invalid("calltimes", "changes needs --stop FROM TO"))
  }

  the_stops = inputs.stops.map(((from, to)) => stops.read(from, to))
  the_plan = load(inputs.plan, plan.read)
  order = load(inputs.cars, bytes => build_order.read(bytes, the_plan.parts))
  verdict = stops.judge(the_stops, the_plan, order.cars.size)
  found = work_out(command, the_plan, order, the_stops, verdict.note_before)

  // By now nothing can be refused, and a reader such as `head` hasn't yet had the chance to end the
  // program.
  warn_of(verdict.idle)
  io.with_stdout(add => found.write(the_plan, order, add)) catch io.Error(e) {
    return io.report(3, "calltimes: the output is incomplete: {e}")
  }

  0
}

fn main() -> u8 {
  command = cli.read<Command>("calltimes") catch e { return cli.report(e) }
  run(command) catch e {
    match e {
      Mistake(_) | OutOfDates(_) | TooLong(_) | NoMark(_) => io.report(1, "calltimes: {e}")
      io.Error(cause) => io.report(2, "calltimes: {cause}")
    }
  }
}
