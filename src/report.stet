// Writes the results as CSV.

import csv
import io
import ./build_order { BuildOrder }
import ./german_time
import ./plan { Plan }
import ./timetable { Timetable }

pub fn arrivals(plan: Plan, order: BuildOrder, times: Timetable, add: fn([u8]) fails io.Error) {
  add(row(["car", "station", "position", "arrival"]))
  for car, name in order.cars {
    for station in plan.stations {
      arrival = german_time.format(times.arrival(car, station))
      add(row([name, station.name, "{station.position}", arrival]))
    }
  }
}

fn row(cells: [Text]) -> Text {
  var writer = csv.Writer.for_people(',', line_ending: :lf)
  writer.write_row(cells)
  writer.take_text()
}
