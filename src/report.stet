// Writes the results as CSV.

import csv
import io
import ./build_order { BuildOrder }
import ./dispatch { Call, Change, Truck }
import ./german_time
import ./loading { Load }
import ./plan { Plan }
import ./spans { Instant }
import ./timetable { Timetable }

pub fn arrivals(plan: Plan, order: BuildOrder, times: Timetable, add: fn([u8]) fails io.Error) {
  add(row(["car", "station", "position", "arrival"]))
  for car, name in order.cars {
    for station in plan.stations {
      arrival = german_time.format(times.arrival(car, station))
      add(row([name.text(), station.name.text(), "{station.position}", arrival]))
    }
  }
}

// Lists the racks in the order in which they leave.
pub fn racks(plan: Plan, order: BuildOrder, calls: [Call], add: fn([u8]) fails io.Error) {
  add(row(rack_headings + ["needed", "dispatch"]))
  for call in calls.sorted_by(call => call.dispatch) {
    times: List<Text> = [german_time.format(call.needed), german_time.format(call.dispatch)]
    add(row(rack_cells(plan, order, call) + times))
  }
}

// Lists the trucks in the order in which they leave.
pub fn trucks(plan: Plan, by_supplier: [List<Truck>], add: fn([u8]) fails io.Error) {
  add(row(truck_headings + ["needed", "dispatch"]))
  for truck in as_they_leave(by_supplier) {
    times: List<Text> = [german_time.format(truck.needed[0]), german_time.format(truck.dispatch)]
    add(row(truck_cells(plan, truck.load) + times))
  }
}

// The sort is stable, so trucks that tie stay in the order of their suppliers and numbers.
fn as_they_leave(by_supplier: [List<Truck>]) -> List<read Truck> {
  var found = List<read Truck>()
  for sent in by_supplier {
    for truck in sent { found.push(truck) }
  }

  found.sort_by_int(truck => truck.dispatch)
  found
}

// Lists the changes in the order in which the racks were to leave. `stopped_at` is none if no
// stoppage halted the line.
pub fn changes(
  plan: Plan,
  order: BuildOrder,
  changed: [Change],
  stopped_at: Instant?,
  add: fn([u8]) fails io.Error,
) {
  add(row(rack_headings + ["old_dispatch", "new_dispatch", "note"]))
  for change in changed.sorted_by(change => change.old_dispatch) {
    was_due = change.old_dispatch < (stopped_at else panic("only a halt changes a dispatch"))
    cells: List<Text> = [
      german_time.format(change.old_dispatch),
      german_time.format(change.call.dispatch),
      if was_due { "due out before the stoppage" } else { "" },
    ]
    add(row(rack_cells(plan, order, change.call) + cells))
  }
}

const rack_headings: List<Text> = [
  "supplier", "part", "variant", "rack", "quantity", "first_car", "station",
]

fn rack_cells(plan: Plan, order: BuildOrder, call: Call) -> List<Text> {
  part = plan.parts[call.part]
  [
    plan.suppliers[part.supplier].name.text(),
    part.name.text(),
    call.rack.variant,
    "{call.rack.number}",
    "{call.rack.cars.size}",
    order.cars[call.rack.cars[0]].text(),
    part.station.name.text(),
  ]
}

const truck_headings: List<Text> = ["supplier", "truck", "racks", "places"]

fn truck_cells(plan: Plan, load: Load) -> List<Text> {
  [plan.suppliers[load.supplier].name.text(), "{load.number}", "{load.calls.size}", "{load.places}"]
}

fn row(cells: [Text]) -> Text {
  var writer = csv.Writer.for_people(',', line_ending: :lf)
  writer.write_row(cells)
  writer.take_text()
}
