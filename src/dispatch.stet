// When each truck has to leave its supplier.

part proofs/dispatch

import ./build_order { BuildOrder }
import ./calendar { Calendar }
import ./german_time { OutOfDates }
import ./hours { Hours }
import ./loading { Call, Load }
import ./plan { Plan, Supplier }
import ./spans { Instant, Span }
import ./timetable { Timetable }

// `needed` has a time for each of the load's racks. The truck is needed when the first of them is.
pub data Truck { load: Load, needed: List<Instant>, dispatch: Instant }

// Each rack is needed when its first car is due at its part's station.
spec fn Truck.has_right_needs(self, plan: Plan, stoppages: [Span]) -> Bool {
  @needed.size == @load.calls.size and every slot, call in @load.calls {
    timetable.is_due(plan, stoppages, call.beats(plan), @needed[slot])
  }
}

// Whether the truck could leave at `at`. That has to be in its supplier's hours, with the whole
// lead time left for every rack, and the whole loading time left before the `next` truck leaves, if
// there's one.
spec fn Truck.may_leave(self, supplier: Supplier, next: Instant?, at: Int) -> Bool {
  (every needed in @needed {
    hours.is_in_time(supplier.calendar, supplier.lead_ms, needed, at)
  })
    and (next is not some(leaves)
      or hours.is_in_time(supplier.calendar, supplier.loading_ms(), leaves, at))
}

// The rule for a truck's dispatch: it may leave then, and at no later time.
spec fn Truck.leaves_last(self, supplier: Supplier, next: Instant?) -> Bool {
  @may_leave(supplier, next, @dispatch)
    and every later: Int { later <= @dispatch or not @may_leave(supplier, next, later) }
}

// These trucks, which are one supplier's, all have the right times.
spec fn is_schedule(sent: [Truck], plan: Plan, supplier: Supplier, stoppages: [Span]) -> Bool {
  every index, truck in sent {
    truck.has_right_needs(plan, stoppages)
      and truck.leaves_last(supplier, sent.get(index + 1)?.dispatch)
  }
}

// The truck is in time for every car in each of its racks, and not just for the first.
spec fn Truck.keeps_no_car_waiting(self, plan: Plan, stoppages: [Span]) -> Bool {
  every call in @load.calls {
    plan.parts.get(call.part) is some(part)
      and plan.suppliers.get(part.supplier) is some(supplier)
      and every car in call.rack.cars {
        every at: Int {
          if timetable.is_due(plan, stoppages, car + part.station.position, at) {
            hours.is_in_time(supplier.calendar, supplier.lead_ms, at, @dispatch)
          }
        }
      }
  }
}

// Returns a list for each supplier, with its trucks by number.
pub fn trucks(plan: Plan, order: BuildOrder, stoppages: [Span]) -> List<List<Truck>> {
  proved require order.keeps_to(plan.parts)
  claim if succeeds { result.size == plan.suppliers.size }
  claim if succeeds {
    every supplier, sent in result {
      sent.map(truck => truck.load) == loading.loads(plan, order, supplier)
    }
  }

  claim if succeeds {
    every supplier, sent in result { is_schedule(sent, plan, plan.suppliers[supplier], stoppages) }
  }

  claim if succeeds {
    every sent in result {
      every truck in sent { truck.keeps_no_car_waiting(plan, stoppages) }
    }
  }

  times = Timetable.new(plan, order.cars.size, stoppages)
  var found = List<List<Truck>>()
  for index, supplier in plan.suppliers {
    found.push(time_trucks(plan, supplier, loading.loads(plan, order, index), times))
  }

  found
}

fn time_trucks(
  plan: Plan,
  supplier: Supplier,
  take loads: List<Load>,
  times: Timetable,
) -> List<Truck> {
  if loads.is_empty() { return [] }

  first = time_needed(plan, loads[0].calls[0], times)
  last = time_needed(plan, loads[loads.size - 1].calls[0], times)
  open = Hours.covering(supplier.calendar, first, last, supplier.lead_ms)

  var found = List<Truck>()
  for load in take loads {
    needed = load.calls.map(call => time_needed(plan, call, times))
    dispatch =
      open.latest_dispatch(needed[0], supplier.lead_ms) else panic("the hours cover every rack")
    found.push(Truck { load, needed, dispatch })
  }

  if supplier.truck is some(kind) {
    share_dock(edit found, supplier.calendar, open, kind.loading_minutes)
  }

  found
}

fn time_needed(plan: Plan, call: Call, times: Timetable) -> Instant {
  times.arrival(call.rack.cars[0], plan.parts[call.part].station)
}

// Working back from the last truck, has each one leave in time for the next to be loaded.
fn share_dock(edit trucks: List<Truck>, week: Calendar, take open: Hours, loading_minutes: Int) {
  for next in reverse 1..trucks.size {
    // A time that's too long to count is far more than 10,000 years.
    loading_ms = loading_minutes.checked_mul(60_000) else fail OutOfDates {}
    dock_needed = open.count_back(week, trucks[next].dispatch, loading_ms)
    trucks[next - 1].dispatch = min(trucks[next - 1].dispatch, dock_needed)
  }
}

// `truck` has the new times.
pub data Change { truck: Truck, old_dispatch: Instant }

// Returns the trucks whose dispatch time the stoppages move, by supplier and then by number.
pub fn changes(plan: Plan, order: BuildOrder, stoppages: [Span]) -> List<Change> {
  proved require order.keeps_to(plan.parts)
  claim if succeeds {
    trucks(plan, order, []) returns before
      and trucks(plan, order, stoppages) returns after
      and (every supplier, sent in after { is_delay_of(sent, before[supplier]) })
      and result == all_differences(before, after, after.size)
  }

  // No supplier is told to send a truck sooner.
  claim if succeeds {
    every change in result { change.old_dispatch < change.truck.dispatch }
  }

  // This comes first, so that a stoppage that's too long is refused before any rack is timed.
  after = trucks(plan, order, stoppages)
  before = trucks(plan, order, [])

  var found = List<Change>()
  for supplier, sent in take after {
    proof stoppages_only_delay(
      plan,
      plan.suppliers[supplier],
      [],
      stoppages,
      before[supplier],
      sent,
    )
    found.append(compare(before[supplier], sent))
  }

  found
}

// The two lists have the same loads in the same order, and no rack is needed or leaves sooner in
// `after`.
spec fn is_delay_of(after: [Truck], before: [Truck]) -> Bool {
  after.size == before.size and every index, truck in after { truck.is_delay_of(before[index]) }
}

spec fn Truck.is_delay_of(self, before: Truck) -> Bool {
  @load == before.load
    and @needed.size == before.needed.size
    and (every slot, needed in @needed { needed >= before.needed[slot] })
    and @dispatch >= before.dispatch
}

// The differences for each of the first `count` suppliers.
spec fn all_differences(before: [List<Truck>], after: [List<Truck>], count: Int) -> [Change] {
  range_list(0, min(count, min(before.size, after.size)))
    .flat_map(supplier => differences(before[supplier], after[supplier], after[supplier].size))
}

// One change for each of the first `count` trucks whose dispatch time differs.
spec fn differences(before: [Truck], after: [Truck], count: Int) -> [Change] {
  range_list(0, min(count, min(before.size, after.size)))
    .filter(index => after[index].dispatch != before[index].dispatch)
    .map(index => Change { truck: after[index], old_dispatch: before[index].dispatch })
}

// Compares two lists of one supplier's trucks, for the same plan and cars. A truck that's needed
// later but still has to leave at the same time hasn't changed.
fn compare(before: [Truck], take after: List<Truck>) -> List<Change> {
  require before.size == after.size
  claim result == differences(before, after, after.size)
  claim every index, truck in after {
    if truck.dispatch != before[index].dispatch {
      result.has(Change { truck, old_dispatch: before[index].dispatch })
    }
  }

  claim every change in result { change.truck.dispatch != change.old_dispatch }
  claim every change in result {
    any index, truck in after {
      change == Change { truck, old_dispatch: before[index].dispatch }
    }
  }

  var found = List<Change>()
  for index, truck in take after {
    invariant found == differences(before, old after, index)

    old_dispatch = before[index].dispatch
    if truck.dispatch != old_dispatch { found.push(Change { truck, old_dispatch }) }
  }

  found
}
