// Compares the schedule that has the stoppages with the one that hasn't.

part proofs/changes

import ./build_order { BuildOrder }
import ./dispatch { Truck, is_delay_of, stoppages_only_delay, trucks }
import ./loading { Call }
import ./plan { Plan }
import ./spans { Instant, Span }

// `truck` has the new times.
pub data TruckChange { truck: Truck, old_dispatch: Instant }

// Returns the trucks whose dispatch time the stoppages move, by supplier and then by number.
pub fn by_truck(plan: Plan, order: BuildOrder, stoppages: [Span]) -> List<TruckChange> {
  proved require order.keeps_to(plan.parts)

  // Promise: the stoppages only delay trucks, and the list has just those that they move.
  claim if succeeds {
    trucks(plan, order, []) returns before
      and trucks(plan, order, stoppages) returns after
      and (every supplier, sent in after { is_delay_of(sent, before[supplier]) })
      and result == all_differences(before, after, after.size)
  }

  // Promise: no supplier is told to send a truck sooner.
  claim if succeeds {
    every change in result { change.old_dispatch < change.truck.dispatch }
  }

  // This comes first, so that a stoppage that's too long is refused before any rack is timed.
  after = trucks(plan, order, stoppages)
  before = trucks(plan, order, [])

  var found = List<TruckChange>()
  for supplier, sent in take after {
    proof stoppages_only_delay(
      plan,
      plan.suppliers[supplier],
      [],
      stoppages,
      before[supplier],
      sent,
    )
    found.append(compare(before[supplier], sent))
  }

  found
}

// The differences for each of the first `count` suppliers.
spec fn all_differences(before: [List<Truck>], after: [List<Truck>], count: Int) -> [TruckChange] {
  range_list(0, min(count, min(before.size, after.size)))
    .flat_map(supplier => differences(before[supplier], after[supplier], after[supplier].size))
}

// One change for each of the first `count` trucks whose dispatch time differs.
spec fn differences(before: [Truck], after: [Truck], count: Int) -> [TruckChange] {
  range_list(0, min(count, min(before.size, after.size)))
    .filter(index => after[index].dispatch != before[index].dispatch)
    .map(index => TruckChange { truck: after[index], old_dispatch: before[index].dispatch })
}

// Compares two lists of one supplier's trucks, for the same plan and cars. A truck that's needed
// later but still has to leave at the same time hasn't changed.
fn compare(before: [Truck], take after: List<Truck>) -> List<TruckChange> {
  require before.size == after.size
  claim result == differences(before, after, after.size)
  claim every index, truck in after {
    if truck.dispatch != before[index].dispatch {
      result.has(TruckChange { truck, old_dispatch: before[index].dispatch })
    }
  }

  claim every change in result { change.truck.dispatch != change.old_dispatch }
  claim every change in result {
    any index, truck in after {
      change == TruckChange { truck, old_dispatch: before[index].dispatch }
    }
  }

  var found = List<TruckChange>()
  for index, truck in take after {
    invariant found == differences(before, old after, index)

    old_dispatch = before[index].dispatch
    if truck.dispatch != old_dispatch { found.push(TruckChange { truck, old_dispatch }) }
  }

  found
}

pub data RackChange { call: Call, old_dispatch: Instant, new_dispatch: Instant }

// Returns the racks whose dispatch time the stoppages move, by supplier and then in loading order.
pub fn by_rack(plan: Plan, order: BuildOrder, stoppages: [Span]) -> List<RackChange> {
  proved require order.keeps_to(plan.parts)

  // Promise: the list has just the racks that the stoppages move.
  claim if succeeds {
    trucks(plan, order, []) returns before
      and trucks(plan, order, stoppages) returns after
      and lists_moved_racks(result, all_racks(before), all_racks(after))
  } by {
    if trucks(plan, order, []) returns before and trucks(plan, order, stoppages) returns after {
      all_racks_move_with_trucks(before, after, after.size)
    }
  }

  // Promise: no supplier is told to send a rack sooner.
  claim if succeeds {
    every change in result { change.old_dispatch < change.new_dispatch }
  }

  unload(by_truck(plan, order, stoppages))
}

data TimedRack { call: Call, dispatch: Instant }

spec fn racks_of(truck: Truck) -> [TimedRack] {
  truck.load.calls.map(call => TimedRack { call, dispatch: truck.dispatch })
}

spec fn racks_on(sent: [Truck]) -> [TimedRack] { sent.flat_map(truck => racks_of(truck)) }

spec fn all_racks(by_supplier: [List<Truck>]) -> [TimedRack] {
  by_supplier.flat_map(sent => racks_on(sent))
}

// `before` and `after` have the same racks, and `listed` has one change for each whose dispatch
// time differs, and nothing else.
spec fn lists_moved_racks(listed: [RackChange], before: [TimedRack], after: [TimedRack]) -> Bool {
  before.map(rack => rack.call) == after.map(rack => rack.call)
    and listed == rack_differences(before, after, after.size)
}

// One change for each of the first `count` racks whose dispatch time differs.
spec fn rack_differences(before: [TimedRack], after: [TimedRack], count: Int) -> [RackChange] {
  range_list(0, min(count, min(before.size, after.size)))
    .filter(index => after[index].dispatch != before[index].dispatch)
    .map(index => RackChange {
      call: after[index].call,
      old_dispatch: before[index].dispatch,
      new_dispatch: after[index].dispatch,
    })
}

// Gives each rack on these trucks its truck's old and new time.
fn unload(take changed: List<TruckChange>) -> List<RackChange> {
  claim result == unloaded(changed)

  var found = List<RackChange>()
  for change in take changed {
    spec earlier = found
    spec aboard = change.racks()
    (old_dispatch, new_dispatch) = (change.old_dispatch, change.truck.dispatch)
    for done, call in take change.truck.load.calls {
      invariant found == earlier + aboard[..done]

      found.push(RackChange { call, old_dispatch, new_dispatch })
    }
  }

  found
}
