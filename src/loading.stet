// Which racks go on which truck. That doesn't depend on time, so no stoppage can change it.

part proofs/loading

import ./build_order { BuildOrder }
import ./plan { Plan, TruckKind }
import ./racks { Rack }

// `part` is an index into the plan's parts.
pub data Call { part: Int, rack: Rack }

// What one truck carries, in loading order. `supplier` is an index into the plan's suppliers, and
// each supplier's trucks are numbered from 1.
pub data Load { supplier: Int, number: Int, calls: List<Call>, places: Int }

// How many beats the line has done when the rack's first car reaches its part's station.
pub spec fn Call.beats(self, plan: Plan) -> Int {
  (@rack.cars.first() else 0) + (plan.parts.get(@part)?.station.position else 0)
}

// The rack is properly packed, and is of one of this supplier's parts.
pub spec fn Call.is_right(self, plan: Plan, order: BuildOrder, supplier: Int) -> Bool {
  part = plan.parts.get(@part) else return false
  variants = order.variants.get(@part) else return false
  part.supplier == supplier and racks.is_packed(@rack, variants, part.rack_size)
}

// The line needs this rack before the other, or in the same beat and for an earlier part.
spec fn Call.comes_before(self, other: Call, plan: Plan) -> Bool {
  @beats(plan) < other.beats(plan) or (@beats(plan) == other.beats(plan) and @part < other.part)
}

spec fn is_in_loading_order(queue: [Call], plan: Plan) -> Bool {
  every later in 0..queue.size {
    every earlier in 0..later { queue[earlier].comes_before(queue[later], plan) }
  }
}

spec fn Call.places(self, plan: Plan) -> Int { plan.parts.get(@part)?.rack_places else 0 }

// The truck isn't empty, and isn't overloaded. A supplier without trucks sends one rack at a time.
pub spec fn Load.fits(self, plan: Plan, truck: TruckKind?) -> Bool {
  @calls.size >= 1
    and @places == @calls.sum(call => call.places(plan))
    and if truck is some(kind) { @places <= kind.places } else { @calls.size == 1 }
}

// No truck was begun for a rack that would have fitted on the one before it.
spec fn wastes_no_truck(loads: [Load], plan: Plan, truck: TruckKind?) -> Bool {
  truck is not some(kind) or every next in 1..loads.size {
    loads[next].calls.first() is some(call)
      and loads[next - 1].places + call.places(plan) > kind.places
  }
}

// No rack is needed before the first rack of its own truck, or of an earlier one.
pub spec fn are_led_by_first_racks(loads: [Load], plan: Plan) -> Bool {
  every later, load in loads {
    every earlier in 0..=later {
      loads[earlier].calls.size > 0
        and every call in load.calls { loads[earlier].calls[0].beats(plan) <= call.beats(plan) }
    }
  }
}

spec fn calls_on(loads: [Load]) -> [Call] { loads.flat_map(load => load.calls) }

// Returns the loads of this supplier's trucks, in order. Its `truck` is all that's read of the
// supplier, which is why its slots can't change a load.
pub fn loads(plan: Plan, order: BuildOrder, supplier: Int, truck: TruckKind?) -> List<Load> {
  proved require order.keeps_to(plan.parts), 0 <= supplier < plan.suppliers.size
  proved require truck == plan.suppliers[supplier].truck

  // Promise: each rack comes from its own supplier, and is filled in build order with one variant.
  claim every load in result {
    every call in load.calls { call.is_right(plan, order, supplier) }
  }

  // Promise: no car is left without a part that it needs, or is sent two.
  claim every part in 0..plan.parts.size {
    every car, variant in order.variants[part] {
      calls_on(result).count(call => call.part == part and call.rack.cars.has(car))
        == if variant is none or plan.parts[part].supplier != supplier { 0 } else { 1 }
    }
  }

  // Promise: no supplier is asked for a variant that its part's list leaves out.
  claim every load in result {
    every call in load.calls { plan.parts[call.part].has_variant(call.rack.variant) }
  }

  // Promise: trucks are numbered from 1, are loaded in the order in which the line needs their
  // racks, and take all that fit in that order but no more.
  claim every index, load in result { load.supplier == supplier and load.number == index + 1 }
  claim every load in result { load.fits(plan, plan.suppliers[supplier].truck) }
  claim wastes_no_truck(result, plan, plan.suppliers[supplier].truck)
  claim is_in_loading_order(calls_on(result), plan) and are_led_by_first_racks(result, plan)

  var queue = calls(plan, order, supplier)
  queue.sort_by(call => (call.rack.cars[0] + plan.parts[call.part].station.position, call.part))
  found = fill(plan, supplier, truck, queue)
  proof first_racks_lead(found, plan)
  found
}

// Returns a call for each of the supplier's racks, by part and then by first car.
fn calls(plan: Plan, order: BuildOrder, supplier: Int) -> List<Call> {
  proved require order.keeps_to(plan.parts)
  claim every call in result { call.is_right(plan, order, supplier) }
  claim every part in 0..plan.parts.size {
    every car, variant in order.variants[part] {
      result.count(call => call.part == part and call.rack.cars.has(car))
        == if variant is none or plan.parts[part].supplier != supplier { 0 } else { 1 }
    }
  }

  claim every later in 0..result.size {
    every earlier in 0..later {
      result[earlier].part != result[later].part
        or result[earlier].rack.cars[0] != result[later].rack.cars[0]
    }
  }

  var found = List<Call>()
  for index, part in plan.parts {
    invariant every call in found { call.part < index and call.is_right(plan, order, supplier) }

    if part.supplier == supplier { found.append(calls_for_part(plan, order, index)) }
  }

  found
}

fn calls_for_part(plan: Plan, order: BuildOrder, index: Int) -> List<Call> {
  claim every call in result {
    call.part == index and call.is_right(plan, order, plan.parts[index].supplier)
  }

  claim every car, variant in order.variants[index] {
    result.count(call => call.rack.cars.has(car)) == if variant is none { 0 } else { 1 }
  }

  claim every later in 0..result.size {
    every earlier in 0..later { result[earlier].rack.cars[0] < result[later].rack.cars[0] }
  }

  packed = racks.pack(order.variants[index], plan.parts[index].rack_size)
  spec all_racks = packed
  var found = List<Call>()
  for done, rack in take packed {
    invariant found.map(call => call.rack) == all_racks[..done]

    found.push(Call { part: index, rack })
  }

  found
}

// Puts each rack on the newest truck, or begins another if it doesn't fit.
fn fill(plan: Plan, supplier: Int, truck: TruckKind?, take queue: List<Call>) -> List<Load> {
  proved require 0 <= supplier < plan.suppliers.size, truck == plan.suppliers[supplier].truck
  proved require every call in queue { plan.parts.get(call.part)?.supplier == supplier }
  claim calls_on(result) == queue
  claim every index, load in result { load.supplier == supplier and load.number == index + 1 }
  claim every load in result { load.fits(plan, plan.suppliers[supplier].truck) }
  claim wastes_no_truck(result, plan, plan.suppliers[supplier].truck)

  var found = List<Load>()
  for done, call in take queue {
    invariant calls_on(found) == (old queue)[..done]
    invariant every index, load in found { load.supplier == supplier and load.number == index + 1 }
    invariant every load in found { load.fits(plan, truck) }
    invariant wastes_no_truck(found, plan, truck)

    places = plan.parts[call.part].rack_places
    if found.last() is some(newest) and has_room(truck, newest.places, places) {
      edit load = found[found.size - 1]
      load.calls.push(call)
      load.places += places
    } else {
      found.push(Load { supplier, number: found.size + 1, calls: [call], places })
    }
  }

  found
}

// Whether a truck that already has a rack can take another.
fn has_room(truck: TruckKind?, taken: Int, wanted: Int) -> Bool {
  truck is some(kind) and wanted <= kind.places - taken
}
