// Which racks go on which truck. That doesn't depend on time, so no stoppage can change it.

import ./build_order { BuildOrder }
import ./plan { Plan, TruckKind }
import ./racks { Rack }

// `part` is an index into the plan's parts.
pub data Call { part: Int, rack: Rack }

// What one truck carries, in loading order. `supplier` is an index into the plan's suppliers, and
// each supplier's trucks are numbered from 1.
pub data Load { supplier: Int, number: Int, calls: List<Call>, places: Int }

// How many beats the line has done when the rack's first car reaches its part's station.
pub spec fn Call.beats(self, plan: Plan) -> Int {
  (@rack.cars.first() else 0) + (plan.parts.get(@part)?.station.position else 0)
}

// The rack is properly packed, and is of one of this supplier's parts.
pub spec fn Call.is_right(self, plan: Plan, order: BuildOrder, supplier: Int) -> Bool {
  part = plan.parts.get(@part) else return false
  variants = order.variants.get(@part) else return false
  part.supplier == supplier and racks.is_packed(@rack, variants, part.rack_size)
}

spec fn calls_on(loads: [Load]) -> [Call] { loads.flat_map(load => load.calls) }

// Returns the loads of this supplier's trucks, in order.
pub fn loads(plan: Plan, order: BuildOrder, supplier: Int) -> List<Load> {
  proved require order.keeps_to(plan.parts)
  claim every load in result {
    every call in load.calls { call.is_right(plan, order, supplier) }
  }

  // No car is left without a part that it needs, or is sent two.
  claim every part in 0..plan.parts.size {
    every car, variant in order.variants[part] {
      calls_on(result).count(call => call.part == part and call.rack.cars.has(car))
        == if variant is none or plan.parts[part].supplier != supplier { 0 } else { 1 }
    }
  }

  // No supplier is asked for a variant that its part's list leaves out.
  claim every load in result {
    every call in load.calls { plan.parts[call.part].has_variant(call.rack.variant) }
  }

  var queue = calls(plan, order, supplier)
  queue.sort_by(call => (call.rack.cars[0] + plan.parts[call.part].station.position, call.part))
  fill(plan, supplier, queue)
}

// Returns a call for each of the supplier's racks, by part and then by first car.
fn calls(plan: Plan, order: BuildOrder, supplier: Int) -> List<Call> {
  var found = List<Call>()
  for index, part in plan.parts {
    if part.supplier != supplier { continue }
    for rack in take racks.pack(order.variants[index], part.rack_size) {
      found.push(Call { part: index, rack })
    }
  }

  found
}

// Puts each rack on the newest truck, or begins another if it doesn't fit.
fn fill(plan: Plan, supplier: Int, take queue: List<Call>) -> List<Load> {
  truck = plan.suppliers[supplier].truck
  var found = List<Load>()
  for call in take queue {
    places = plan.parts[call.part].rack_places
    if found.last() is some(newest) and has_room(truck, newest.places, places) {
      edit load = found[found.size - 1]
      load.calls.push(call)
      load.places += places
    } else {
      found.push(Load { supplier, number: found.size + 1, calls: [call], places })
    }
  }

  found
}

// Whether a truck that already has a rack can take another.
fn has_room(truck: TruckKind?, taken: Int, wanted: Int) -> Bool {
  truck is some(kind) and wanted <= kind.places - taken
}
