// Writes the results as CSV.

import csv
import io
import ./build_order { BuildOrder }
import ./changes { RackChange, TruckChange }
import ./dispatch { Truck }
import ./german_time
import ./loading { Call, Load }
import ./plan { Plan }
import ./spans { Instant }
import ./timetable { Timetable }

// All that a command has worked out. Writing it can only fail if the output is lost.
pub type Report =
  | arrivals(Timetable)
  | racks(List<List<Truck>>)
  | trucks(List<List<Truck>>)
  | loads(List<List<Truck>>)
  | rack_changes(List<RackChange>, note_before: Instant?)
  | truck_changes(List<TruckChange>, note_before: Instant?)

pub fn Report.write(self, plan: Plan, order: BuildOrder, add: fn([u8]) fails io.Error) {
  match self {
    :arrivals(times) => arrivals(plan, order, times, add)
    :racks(by_supplier) => racks(plan, order, by_supplier, add)
    :trucks(by_supplier) => trucks(plan, by_supplier, add)
    :loads(by_supplier) => loads(plan, order, by_supplier, add)
    :rack_changes(changed, note_before) => rack_changes(plan, order, changed, note_before, add)
    :truck_changes(changed, note_before) => truck_changes(plan, changed, note_before, add)
  }
}

fn arrivals(plan: Plan, order: BuildOrder, times: Timetable, add: fn([u8]) fails io.Error) {
  add(row(["car", "station", "position", "arrival"]))
  for car, name in order.cars {
    for station in plan.stations {
      arrival = german_time.format(times.arrival(car, station))
      add(row([name.text(), station.name.text(), "{station.position}", arrival]))
    }
  }
}

// Lists the racks in the order in which they leave.
fn racks(plan: Plan, order: BuildOrder, by_supplier: [List<Truck>], add: fn([u8]) fails io.Error) {
  var aboard = List<Aboard>()
  for sent in by_supplier {
    for truck in sent {
      for index, call in truck.load.calls {
        aboard.push(Aboard { truck, index, rank: rack_rank(call, truck.dispatch) })
      }
    }
  }

  aboard.sort_by(rack => rack.rank)
  add(row(["supplier"] + rack_headings + time_headings))
  for Aboard { truck, index, .. } in aboard {
    supplier = supplier_cell(plan, truck.load.supplier)
    call = truck.load.calls[index]
    add(row([supplier] + rack_cells(plan, order, call) + time_cells(truck, index)))
  }
}

// The rack with this index in a truck's load.
data Aboard { truck: read Truck, index: Int, rank: (Instant, Int, Int) }

// Racks are listed by dispatch, then by part, then by first car.
fn rack_rank(call: Call, dispatch: Instant) -> (Instant, Int, Int) {
  (dispatch, call.part, call.rack.cars[0])
}

// Lists the trucks in the order in which they leave.
fn trucks(plan: Plan, by_supplier: [List<Truck>], add: fn([u8]) fails io.Error) {
  add(row(truck_headings + time_headings))
  for truck in as_they_leave(by_supplier) {
    add(row(truck_cells(plan, truck.load) + time_cells(truck, 0)))
  }
}

// Lists each truck's racks in loading order, and the trucks in the order in which they leave.
fn loads(plan: Plan, order: BuildOrder, by_supplier: [List<Truck>], add: fn([u8]) fails io.Error) {
  add(row(["supplier", "truck"] + rack_headings + time_headings))
  for truck in as_they_leave(by_supplier) {
    for index, call in truck.load.calls {
      supplier = supplier_cell(plan, truck.load.supplier)
      number = "{truck.load.number}"
      add(row([supplier, number] + rack_cells(plan, order, call) + time_cells(truck, index)))
    }
  }
}

// The sort is stable, so trucks that tie stay in the order of their suppliers and numbers.
fn as_they_leave(by_supplier: [List<Truck>]) -> List<read Truck> {
  var found = List<read Truck>()
  for sent in by_supplier {
    for truck in sent { found.push(truck) }
  }

  found.sort_by_int(truck => truck.dispatch)
  found
}

// Lists the racks that changed, in the order in which they were to leave.
fn rack_changes(
  plan: Plan,
  order: BuildOrder,
  changed: [RackChange],
  note_before: Instant?,
  add: fn([u8]) fails io.Error,
) {
  var sorted = List<read RackChange>()
  for change in changed { sorted.push(change) }
  sorted.sort_by(change => rack_rank(change.call, change.old_dispatch))
  add(row(["supplier"] + rack_headings + change_headings))
  for change in sorted {
    supplier = supplier_cell(plan, plan.parts[change.call.part].supplier)
    times = change_cells(change.old_dispatch, change.new_dispatch, note_before)
    add(row([supplier] + rack_cells(plan, order, change.call) + times))
  }
}

// Lists the trucks that changed, in the order in which they were to leave.
fn truck_changes(
  plan: Plan,
  changed: [TruckChange],
  note_before: Instant?,
  add: fn([u8]) fails io.Error,
) {
  add(row(truck_headings + change_headings))
  for change in changed.sorted_by(change => change.old_dispatch) {
    times = change_cells(change.old_dispatch, change.truck.dispatch, note_before)
    add(row(truck_cells(plan, change.truck.load) + times))
  }
}

fn supplier_cell(plan: Plan, supplier: Int) -> Text { plan.suppliers[supplier].name.text() }

// Each group of columns has its headings here, just above its cells.
const rack_headings: List<Text> = ["part", "variant", "rack", "quantity", "first_car", "station"]

fn rack_cells(plan: Plan, order: BuildOrder, call: Call) -> List<Text> {
  part = plan.parts[call.part]
  [
    part.name.text(),
    call.rack.variant,
    "{call.rack.number}",
    "{call.rack.cars.size}",
    order.cars[call.rack.cars[0]].text(),
    part.station.name.text(),
  ]
}

const truck_headings: List<Text> = ["supplier", "truck", "racks", "places"]

fn truck_cells(plan: Plan, load: Load) -> List<Text> {
  [supplier_cell(plan, load.supplier), "{load.number}", "{load.calls.size}", "{load.places}"]
}

const time_headings: List<Text> = ["needed", "dispatch"]

// When the rack with this index in the truck's load is needed, and when it leaves.
fn time_cells(truck: Truck, index: Int) -> List<Text> {
  [german_time.format(truck.needed[index]), german_time.format(truck.dispatch)]
}

const change_headings: List<Text> = ["old_dispatch", "new_dispatch", "note"]

fn change_cells(old_dispatch: Instant, new_dispatch: Instant, note_before: Instant?) -> List<Text> {
  was_due = old_dispatch < (note_before else panic("idle stops change no dispatch"))
  [
    german_time.format(old_dispatch),
    german_time.format(new_dispatch),
    if was_due { "due out before the stoppage" } else { "" },
  ]
}

fn row(cells: [Text]) -> Text {
  var writer = csv.Writer.for_people(',', line_ending: :lf)
  writer.write_row(cells)
  writer.take_text()
}
