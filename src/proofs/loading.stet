// Why a truck is needed when its first rack is.
part of loading

proof fn first_racks_lead(loads: [Load], plan: Plan) {
  require is_in_loading_order(calls_on(loads), plan), every load in loads { load.calls.size > 0 }
  decreases loads.size
  claim are_led_by_first_racks(loads, plan)

  last = loads.last() else return
  others = loads[..loads.size - 1]
  ahead = calls_on(others)
  prove calls_on(loads) == ahead + last.calls
  prove is_in_loading_order(ahead, plan)
  first_racks_lead(others, plan)
  prove every load in others { ahead.has(load.calls[0]) }
  prove every index, call in last.calls { calls_on(loads)[ahead.size + index] == call }
  prove every call in last.calls { last.calls[0].beats(plan) <= call.beats(plan) }
  prove every call in last.calls {
    every other in ahead { other.beats(plan) <= call.beats(plan) }
  }
}

pub proof fn slots_change_no_load(plan: Plan, other: Plan, order: BuildOrder, supplier: Size) {
  require plan.differs_only_in_slots(other),
    order.keeps_to(plan.parts),
    supplier < plan.suppliers.size
  claim loads(plan, order, supplier, plan.suppliers[supplier].truck)
    == loads(other, order, supplier, other.suppliers[supplier].truck)
}
