// Why slots only ever make their own supplier's trucks leave sooner.
part of dispatch

proof fn schedules_differ_by_slots(
  plan: Plan,
  other: Plan,
  supplier: Size,
  stoppages: [Span],
  sent: [Truck],
  others: [Truck],
) {
  require plan.differs_only_in_slots(other), supplier < plan.suppliers.size
  require sent.map(truck => truck.load) == others.map(truck => truck.load)
  require is_schedule(sent, plan, plan.suppliers[supplier], stoppages)
  require is_schedule(others, other, other.suppliers[supplier], stoppages)
  decreases sent.size
  claim differ_by_slots(sent, others, plan.suppliers[supplier], other.suppliers[supplier])

  if sent.is_empty() { return }
  schedules_differ_by_slots(plan, other, supplier, stoppages, sent[1..], others[1..])
  slots_move_no_need(plan, other, stoppages, sent[0], others[0])
  truck_is_moved_by_slots(
    plan.suppliers[supplier],
    other.suppliers[supplier],
    sent[0],
    others[0],
    sent.get(1)?.dispatch,
    others.get(1)?.dispatch,
  )
}

proof fn slots_move_no_need(plan: Plan, other: Plan, stoppages: [Span], truck: Truck, twin: Truck) {
  require plan.differs_only_in_slots(other), truck.load == twin.load
  require truck.has_right_needs(plan, stoppages), twin.has_right_needs(other, stoppages)
  claim truck.needed == twin.needed

  prove every rack, needed in truck.needed { needed == twin.needed[rack] } by {
    timetable.slots_move_no_arrival(
      plan,
      other,
      stoppages,
      truck.load.calls[rack].beats(plan),
      needed,
      twin.needed[rack],
    )
  }
}

proof fn truck_is_moved_by_slots(
  supplier: Supplier,
  other: Supplier,
  truck: Truck,
  twin: Truck,
  next: Instant?,
  twins_next: Instant?,
) {
  require identical(supplier, Supplier { ..other, slot_ms: supplier.slot_ms })
  require truck.needed == twin.needed
  require truck.leaves_last(supplier, next), twin.leaves_last(other, twins_next)
  require if next is some(at) and twins_next is some(other_at) {
    is_moved_by_slots(at, other_at, supplier, other)
  } else {
    next == twins_next
  }

  claim is_moved_by_slots(truck.dispatch, twin.dispatch, supplier, other)

  // Without slots the next truck leaves no sooner, so the twin could leave on this truck's mark
  // too.
  if other.slot_ms is none and next is some(at) and twins_next is some(later) {
    hours.later_need_is_met(supplier.calendar, supplier.loading_ms(), at, later, truck.dispatch)
  }
}
