// What these tests expect a command to answer.

import csv
import server/scenarios { CommandResult }

pub const arrivals_header = "car,station,position,arrival"
pub const racks_header = "supplier,part,variant,rack,quantity,first_car,station,needed,dispatch"
pub const trucks_header = "supplier,truck,racks,places,needed,dispatch"

pub const loads_header =
  "supplier,truck,part,variant,rack,quantity,first_car,station,needed,dispatch"

pub const changes_header =
  "supplier,part,variant,rack,quantity,first_car,station,old_dispatch,new_dispatch,note"

pub const truck_changes_header = "supplier,truck,racks,places,old_dispatch,new_dispatch,note"

pub const due_out = "due out before the stoppage"

pub fn printed(lines: [Text]) -> CommandResult { CommandResult { stdout: lines.join("\n") + "\n" } }

// The same answer, with a warning for each of these stops, which are written as "FROM TO".
pub fn warned(answer: CommandResult, stops: [Text]) -> CommandResult {
  warnings = stops.map(stop => "calltimes: warning: --stop {stop} halts no work\n")
  CommandResult { ..answer, stderr: warnings.join("") }
}

pub fn refused(message: Str) -> CommandResult {
  CommandResult { exit_code: 1, stderr: "calltimes: {message}\n" }
}

pub fn out_of_dates() -> CommandResult { refused("the work doesn't fit in the years 0 to 9999") }

pub fn too_long(station: Str) -> CommandResult {
  refused("the last car doesn't reach station \"{station}\" within 3650 days of line.start")
}

pub fn no_mark(supplier: Str) -> CommandResult {
  refused("supplier \"{supplier}\": none of the marks of its slot_minutes is in its hours")
}

// Returns the cells under these headings for each row.
pub fn columns_of(answer: CommandResult, headings: [Str]) -> List<Text> {
  rows = csv.rows(answer.stdout, ',')
  wanted = headings.map(heading => rows[0].find(heading) else panic("there's no such column"))
  rows[1..].map(row => wanted.map(column => row[column]).join(" | "))
}
