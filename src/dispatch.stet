// When each rack has to leave its supplier.

part proofs/dispatch

import ./build_order { BuildOrder }
import ./calendar { Calendar }
import ./german_time { OutOfDates }
import ./hours { Hours }
import ./loading { Load }
import ./plan { Plan, Station, Supplier }
import ./racks { Rack }
import ./spans { Instant, Span }
import ./timetable { Timetable }

// `part` is an index into the plan's parts.
pub data Call { part: Int, rack: Rack, needed: Instant, dispatch: Instant }

// The rack is properly packed. It's needed when its first car is due at the part's station, and it
// leaves at the last moment that gives the part's supplier its lead time.
spec fn Call.is_right(self, plan: Plan, order: BuildOrder, stoppages: [Span]) -> Bool {
  part = plan.parts.get(@part) else return false
  supplier = plan.suppliers.get(part.supplier) else return false
  variants = order.variants.get(@part) else return false
  racks.is_packed(@rack, variants, part.rack_size)
    and timetable.is_due(plan, stoppages, @rack.cars[0] + part.station.position, @needed)
    and hours.is_last_in_time(supplier.calendar, supplier.lead_ms, @needed, @dispatch)
}

// The rack is in time for each of its cars, and not just for the first.
spec fn Call.keeps_no_car_waiting(self, plan: Plan, stoppages: [Span]) -> Bool {
  part = plan.parts.get(@part) else return false
  supplier = plan.suppliers.get(part.supplier) else return false
  every car in @rack.cars {
    every at: Int {
      if timetable.is_due(plan, stoppages, car + part.station.position, at) {
        hours.is_in_time(supplier.calendar, supplier.lead_ms, at, @dispatch)
      }
    }
  }
}

// The part and the first car of every rack that the first `count` parts need.
spec fn rack_starts(plan: Plan, order: BuildOrder, count: Int) -> [(Int, Int)] {
  range_list(0, count).flat_map(index => starts_for_part(plan, order, index))
}

spec fn starts_for_part(plan: Plan, order: BuildOrder, index: Int) -> [(Int, Int)] {
  part = plan.parts.get(index) else return []
  variants = order.variants.get(index) else return []
  racks.first_cars(variants, part.rack_size, variants.size).map(car => (index, car))
}

spec fn starts_of(found: [Call]) -> [(Int, Int)] {
  found.map(call => (call.part, call.rack.cars.first() else -1))
}

// `found` has every rack once, in the order of `calls`, and each is right.
spec fn is_schedule(found: [Call], plan: Plan, order: BuildOrder, stoppages: [Span]) -> Bool {
  starts_of(found) == rack_starts(plan, order, plan.parts.size)
    and every call in found { call.is_right(plan, order, stoppages) }
}

// Returns a call for every rack, by part and then by first car. That order doesn't depend on time.
pub fn calls(plan: Plan, order: BuildOrder, stoppages: [Span]) -> List<Call> {
  proved require order.keeps_to(plan.parts)
  claim if succeeds {
    every call in result { call.is_right(plan, order, stoppages) }
  }

  claim if succeeds {
    starts_of(result) == rack_starts(plan, order, plan.parts.size)
  }

  // No car is left without a part that it needs, or is sent two.
  claim if succeeds {
    every part in 0..plan.parts.size {
      every car, variant in order.variants[part] {
        result.count(call => call.part == part and call.rack.cars.has(car))
          == if variant is none { 0 } else { 1 }
      }
    }
  }

  claim if succeeds {
    every call in result { call.keeps_no_car_waiting(plan, stoppages) }
  }

  // No supplier is asked for a variant that its part's list leaves out.
  claim if succeeds {
    every call in result { plan.parts[call.part].has_variant(call.rack.variant) }
  }

  times = Timetable.new(plan, order.cars.size, stoppages)
  var found = List<Call>()
  for index in 0..plan.parts.size {
    invariant every call in found { call.part < index and call.is_right(plan, order, stoppages) }

    found.append(calls_for_part(plan, order, index, times))
  }

  prove every call in found { call.keeps_no_car_waiting(plan, stoppages) } by {
    right_call_is_in_time(call, plan, order, stoppages)
  }

  found
}

fn calls_for_part(plan: Plan, order: BuildOrder, index: Int, times: Timetable) -> List<Call> {
  claim 0 <= index < order.variants.size
  claim if succeeds {
    every call in result { call.part == index }
  }

  claim if succeeds { starts_of(result) == starts_for_part(plan, order, index) }
  claim if succeeds {
    every car, variant in order.variants[index] {
      result.count(call => call.rack.cars.has(car)) == if variant is none { 0 } else { 1 }
    }
  }

  claim if succeeds {
    every stoppages: List<Span> {
      if times.follows(plan, stoppages) {
        every call in result { call.is_right(plan, order, stoppages) }
      }
    }
  }

  part = plan.parts[index]
  packed = racks.pack(order.variants[index], part.rack_size)
  if packed.is_empty() { return [] }

  supplier = plan.suppliers[part.supplier]
  first = times.arrival(packed[0].cars[0], part.station)
  last_car = packed[packed.size - 1].cars[0]
  last = times.arrival(last_car, part.station)
  open = Hours.covering(supplier.calendar, first, last, supplier.lead_ms)

  spec all_racks = packed
  var found = List<Call>()
  for done, rack in take packed {
    invariant found.map(call => call.rack) == all_racks[..done]
    invariant every call in found {
      call.part == index
        and call.rack.cars.size > 0
        and times.arrives(call.rack.cars[0], part.station, call.needed)
        and hours.is_last_in_time(supplier.calendar, supplier.lead_ms, call.needed, call.dispatch)
    }

    (needed, dispatch) = time_rack(rack, part.station, times, open, supplier.lead_ms)
    proof timetable.cars_keep_their_order(
      times,
      rack.cars[0],
      last_car,
      part.station,
      part.station,
      needed,
      last,
    )
    proof open.finds_last_in_time(supplier.calendar, last, supplier.lead_ms, needed, dispatch)
    found.push(Call { part: index, rack, needed, dispatch })
  }

  found
}

// Returns when the rack is needed at the station, and when it has to be dispatched.
fn time_rack(
  rack: Rack,
  station: Station,
  times: Timetable,
  open: Hours,
  lead_ms: Int,
) -> (Instant, Instant) {
  proved require rack.cars.size > 0 and every car in rack.cars { car >= rack.cars[0] }
  claim times.arrives(rack.cars[0], station, result.0) and open.is_open(result.1)

  // The rack leaves no earlier than it has to.
  claim every later: Int {
    if later <= result.0
        and open.is_open(later)
        and open.worked_between(later, result.0) >= lead_ms {
      later <= result.1
    }
  }

  // No car ever waits for its part, whichever place it has in the rack.
  claim every car in rack.cars {
    every at: Int {
      if times.arrives(car, station, at) {
        result.1 <= at and open.worked_between(result.1, at) >= lead_ms
      }
    }
  }

  needed = times.arrival(rack.cars[0], station)
  dispatch = open.latest_dispatch(needed, lead_ms) else panic("the hours cover every rack")

  prove every car in rack.cars {
    every at: Int {
      if times.arrives(car, station, at) { needed <= at }
    }
  } by {
    timetable.cars_keep_their_order(times, rack.cars[0], car, station, station, needed, at)
  }

  (needed, dispatch)
}

// `needed` has a time for each of the load's racks. The truck is needed when the first of them is.
pub data Truck { load: Load, needed: List<Instant>, dispatch: Instant }

// Returns a list for each supplier, with its trucks by number.
pub fn trucks(plan: Plan, order: BuildOrder, stoppages: [Span]) -> List<List<Truck>> {
  times = Timetable.new(plan, order.cars.size, stoppages)
  var found = List<List<Truck>>()
  for index, supplier in plan.suppliers {
    found.push(time_trucks(plan, supplier, loading.loads(plan, order, index), times))
  }

  found
}

fn time_trucks(
  plan: Plan,
  supplier: Supplier,
  take loads: List<Load>,
  times: Timetable,
) -> List<Truck> {
  if loads.is_empty() { return [] }

  first = time_needed(plan, loads[0].calls[0], times)
  last = time_needed(plan, loads[loads.size - 1].calls[0], times)
  open = Hours.covering(supplier.calendar, first, last, supplier.lead_ms)

  var found = List<Truck>()
  for load in take loads {
    needed = load.calls.map(call => time_needed(plan, call, times))
    dispatch =
      open.latest_dispatch(needed[0], supplier.lead_ms) else panic("the hours cover every rack")
    found.push(Truck { load, needed, dispatch })
  }

  if supplier.truck is some(kind) {
    share_dock(edit found, supplier.calendar, open, kind.loading_minutes)
  }

  found
}

fn time_needed(plan: Plan, call: loading.Call, times: Timetable) -> Instant {
  times.arrival(call.rack.cars[0], plan.parts[call.part].station)
}

// Working back from the last truck, has each one leave in time for the next to be loaded.
fn share_dock(edit trucks: List<Truck>, week: Calendar, take open: Hours, loading_minutes: Int) {
  for next in reverse 1..trucks.size {
    // A time that's too long to count is far more than 10,000 years.
    loading_ms = loading_minutes.checked_mul(60_000) else fail OutOfDates {}
    dock_needed = open.count_back(week, trucks[next].dispatch, loading_ms)
    trucks[next - 1].dispatch = min(trucks[next - 1].dispatch, dock_needed)
  }
}

// `call` has the new times.
pub data Change { call: Call, old_dispatch: Instant }

// Returns the racks whose dispatch time the stoppages move, in the order of `calls`.
pub fn changes(plan: Plan, order: BuildOrder, stoppages: [Span]) -> List<Change> {
  proved require order.keeps_to(plan.parts)
  claim if succeeds {
    calls(plan, order, []) returns before
      and calls(plan, order, stoppages) returns after
      and is_delay_of(after, before)
      and result == differences(before, after, after.size)
  }

  // No supplier is told to send a rack sooner.
  claim if succeeds {
    every change in result { change.old_dispatch < change.call.dispatch }
  }

  // This comes first, so that a stoppage that's too long is refused before any rack is timed.
  after = calls(plan, order, stoppages)
  before = calls(plan, order, [])
  proof stoppages_only_delay(plan, order, [], stoppages, before, after)
  compare(before, after)
}

// The two lists have the same racks in the same order, and none is needed or leaves sooner in
// `after`.
spec fn is_delay_of(after: [Call], before: [Call]) -> Bool {
  after.size == before.size and every index, call in after { call.is_delay_of(before[index]) }
}

spec fn Call.is_delay_of(self, before: Call) -> Bool {
  @part == before.part
    and @rack == before.rack
    and @needed >= before.needed
    and @dispatch >= before.dispatch
}

// One change for each of the first `count` racks whose dispatch time differs.
spec fn differences(before: [Call], after: [Call], count: Int) -> [Change] {
  range_list(0, min(count, min(before.size, after.size)))
    .filter(index => after[index].dispatch != before[index].dispatch)
    .map(index => Change { call: after[index], old_dispatch: before[index].dispatch })
}

// Compares two lists from `calls`, for the same plan and cars. A rack that's needed later but still
// has to leave at the same time hasn't changed.
fn compare(before: [Call], after: [Call]) -> List<Change> {
  require before.size == after.size
  claim result == differences(before, after, after.size)
  claim every index, call in after {
    if call.dispatch != before[index].dispatch {
      result.has(Change { call, old_dispatch: before[index].dispatch })
    }
  }

  claim every change in result { change.call.dispatch != change.old_dispatch }
  claim every change in result {
    any index, call in after {
      change == Change { call, old_dispatch: before[index].dispatch }
    }
  }

  var found = List<Change>()
  for index, call in after {
    invariant found == differences(before, after, index)

    old_dispatch = before[index].dispatch
    if call.dispatch != old_dispatch { found.push(Change { call, old_dispatch }) }
  }

  found
}
