// The command line. Only this module reads files and prints.

import cli
import io
import system
import ./build_order { BuildOrder }
import ./dispatch
import ./plan { Plan }
import ./refusal { Mistake, NoMark, OutOfDates, TooLong, mistake }
import ./report
import ./spans { Instant, Span }
import ./stops { Stop }
import ./timetable { Timetable }

// Works out when cars reach each station of the line, and when suppliers have to dispatch parts.
type Command =
  | arrivals(Inputs)          // list when every car reaches every station
  | racks(Inputs)             // list when each rack has to leave its supplier
  | trucks(Inputs)            // list when each truck has to leave its supplier
  | loads(Inputs)             // list the racks on each truck
  | changes(Inputs, Listing)  // list the dispatch times that --stop changes

data Inputs {
  plan: cli.File,             // JSON with the line, its stations, the suppliers and their parts
  cars: cli.File,             // CSV with the build order
  stops: List<(Text, Text)>,  // the line stood still between these times, such as 2027-01-11T09:30
}

data Listing {
  trucks: Bool,  // list trucks, and not racks
}

Command is cli.Cli
Inputs is cli.Cli { plan as "PLAN", cars as "CARS", stops as "--stop FROM TO" }

// Reads a file with `parse`, and adds the file's name to any mistake.
fn load<T: Owned>(file: cli.File, parse: fn([u8]) -> T fails Mistake) -> T {
  bytes = io.read(file.path())
  parse(bytes) catch e { fail mistake("{file.text()}: {e.message}") }
}

fn Command.inputs(self) -> Inputs {
  match self {
    :arrivals(inputs) | :racks(inputs) | :trucks(inputs) | :loads(inputs) | :changes(inputs, _) =>
      inputs
  }
}

// Each report works out all that can fail before it prints anything.
fn print_report(
  command: Command,
  the_plan: Plan,
  order: BuildOrder,
  stoppages: [Span],
  note_before: Instant?,
  add: fn([u8]) fails io.Error,
) {
  proved require order.keeps_to(the_plan.parts)

  match command {
    :arrivals(_) =>
      report.arrivals(the_plan, order, Timetable.new(the_plan, order.cars.size, stoppages), add)
    :racks(_) => report.racks(the_plan, order, dispatch.trucks(the_plan, order, stoppages), add)
    :trucks(_) => report.trucks(the_plan, dispatch.trucks(the_plan, order, stoppages), add)
    :loads(_) => report.loads(the_plan, order, dispatch.trucks(the_plan, order, stoppages), add)
    :changes(_, listing) if listing.trucks => {
      changed = dispatch.changes(the_plan, order, stoppages)
      report.truck_changes(the_plan, changed, note_before, add)
    }
    :changes(_, _) => {
      changed = dispatch.rack_changes(the_plan, order, stoppages)
      report.changes(the_plan, order, changed, note_before, add)
    }
  }
}

fn warn_of(idle: [Stop]) {
  for stop in idle {
    Log.line("calltimes: warning: --stop {system.unquoted_line(stop.typed)} halts no work")
  }
}

fn run(command: Command) -> u8 {
  inputs = command.inputs()
  if command is :changes(_, _) and inputs.stops.is_empty() {
    return cli.report(cli.invalid("calltimes", "changes needs --stop FROM TO"))
  }

  the_stops = inputs.stops.map(((from, to)) => stops.read(from, to))
  the_plan = load(inputs.plan, plan.read)
  order = load(inputs.cars, bytes => build_order.read(bytes, the_plan.parts))
  verdict = stops.judge(the_stops, the_plan, order.cars.size)
  stoppages = the_stops.map(stop => stop.span)

  // The warnings go just before the first row. By then nothing can be refused, and a reader such as
  // `head` hasn't yet had the chance to end the program.
  var has_warned = false
  io.with_stdout(
    add => print_report(command, the_plan, order, stoppages, verdict.note_before, row => {
      if not has_warned { warn_of(verdict.idle) }
      has_warned = true
      add(row)
    })
  ) catch io.Error(e) {
    return io.report(3, "calltimes: the output is incomplete: {e}")
  }

  0
}

fn main() -> u8 {
  command = cli.read<Command>("calltimes") catch e { return cli.report(e) }
  run(command) catch e {
    match e {
      Mistake(_) | OutOfDates(_) | TooLong(_) | NoMark(_) => io.report(1, "calltimes: {e}")
      io.Error(cause) => io.report(2, "calltimes: {cause}")
    }
  }
}
