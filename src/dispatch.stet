// When each rack has to leave its supplier.

import ./build_order { BuildOrder }
import ./hours { Hours }
import ./plan { Plan, Station }
import ./racks { Rack }
import ./spans { Instant }
import ./timetable { Timetable }

// `part` is an index into the plan's parts.
pub data Call { part: Int, rack: Rack, needed: Instant, dispatch: Instant }

// Returns a call for every rack, by part and then by first car. That order doesn't depend on time.
pub fn calls(plan: Plan, order: BuildOrder, times: Timetable) -> List<Call> {
  var found = List<Call>()
  for index, part in plan.parts {
    packed = racks.pack(order.variants[index], part.rack_size)
    if packed.is_empty() { continue }

    supplier = plan.suppliers[part.supplier]
    first = times.arrival(packed[0].cars[0], part.station)
    last = times.arrival(packed[packed.size - 1].cars[0], part.station)
    open = Hours.covering(supplier.calendar, first, last, supplier.lead_ms)
    for rack in take packed {
      (needed, dispatch) = time_rack(rack, part.station, times, open, supplier.lead_ms)
      found.push(Call { part: index, rack, needed, dispatch })
    }
  }

  found
}

// Returns when the rack is needed at the station, and when it has to be dispatched.
fn time_rack(
  rack: Rack,
  station: Station,
  times: Timetable,
  open: Hours,
  lead_ms: Int,
) -> (Instant, Instant) {
  proved require rack.cars.size > 0 and every car in rack.cars { car >= rack.cars[0] }
  claim times.arrives(rack.cars[0], station, result.0) and open.is_open(result.1)

  // The rack leaves no earlier than it has to.
  claim every later: Int {
    if later <= result.0
        and open.is_open(later)
        and open.worked_between(later, result.0) >= lead_ms {
      later <= result.1
    }
  }

  // No car ever waits for its part, whichever place it has in the rack.
  claim every car in rack.cars {
    every at: Int {
      if times.arrives(car, station, at) {
        result.1 <= at and open.worked_between(result.1, at) >= lead_ms
      }
    }
  }

  needed = times.arrival(rack.cars[0], station)
  dispatch = open.latest_dispatch(needed, lead_ms) else panic("the hours cover every rack")

  prove every car in rack.cars {
    every at: Int {
      if times.arrives(car, station, at) { needed <= at }
    }
  } by {
    timetable.cars_keep_their_order(times, rack.cars[0], car, station, station, needed, at)
  }

  (needed, dispatch)
}

// `call` has the new times.
pub data Change { call: Call, old_dispatch: Instant }

// Compares two lists from `calls`, for the same plan and cars. A rack that's needed later but still
// has to leave at the same time hasn't changed.
pub fn changes(before: [Call], after: [Call]) -> List<Change> {
  require before.size == after.size
  claim every index, call in after {
    if call.dispatch != before[index].dispatch {
      result.has(Change { call, old_dispatch: before[index].dispatch })
    }
  }

  claim every change in result { change.call.dispatch != change.old_dispatch }
  claim every change in result {
    any index, call in after {
      change == Change { call, old_dispatch: before[index].dispatch }
    }
  }

  var found = List<Change>()
  for index, call in after {
    old_dispatch = before[index].dispatch
    if call.dispatch != old_dispatch { found.push(Change { call, old_dispatch }) }
  }

  found
}
