// What slots may change, between two plans that are otherwise the same.
part of dispatch

// Slots change no truck's load, number or need. If the supplier has none in `other`, no truck
// leaves later than it does there. If its own slots are the same in both, or it has none in either,
// so are its times.
pub proof fn slots_only_hasten(
  plan: Plan,
  other: Plan,
  order: BuildOrder,
  stoppages: [Span],
  supplier: Size,
) {
  require plan.differs_only_in_slots(other),
    order.keeps_to(plan.parts),
    supplier < plan.suppliers.size
  claim if trucks(plan, order, stoppages) returns sent
      and trucks(other, order, stoppages) returns others {
    differ_by_slots(
      sent[supplier],
      others[supplier],
      plan.suppliers[supplier],
      other.suppliers[supplier],
    )
  }

  if trucks(plan, order, stoppages) returns sent
      and trucks(other, order, stoppages) returns others {
    // The two schedules are for the same loads.
    loading.slots_change_no_load(plan, other, order, supplier)
    schedules_differ_by_slots(plan, other, supplier, stoppages, sent[supplier], others[supplier])
  }
}

spec fn differ_by_slots(
  sent: [Truck],
  others: [Truck],
  supplier: Supplier,
  other: Supplier,
) -> Bool {
  sent.size == others.size and every index, truck in sent {
    truck.load == others[index].load
      and truck.needed == others[index].needed
      and is_moved_by_slots(truck.dispatch, others[index].dispatch, supplier, other)
  }
}

spec fn is_moved_by_slots(at: Int, other_at: Int, supplier: Supplier, other: Supplier) -> Bool {
  (other.slot_ms is not none or at <= other_at)
    and (other.slot_ms != supplier.slot_ms or at == other_at)
}

proof fn schedules_differ_by_slots(
  plan: Plan,
  other: Plan,
  supplier: Size,
  stoppages: [Span],
  sent: [Truck],
  others: [Truck],
) {
  require plan.differs_only_in_slots(other), supplier < plan.suppliers.size
  require sent.map(truck => truck.load) == others.map(truck => truck.load)
  require is_schedule(sent, plan, plan.suppliers[supplier], stoppages)
  require is_schedule(others, other, other.suppliers[supplier], stoppages)
  decreases sent.size
  claim differ_by_slots(sent, others, plan.suppliers[supplier], other.suppliers[supplier])

  if sent.is_empty() { return }
  schedules_differ_by_slots(plan, other, supplier, stoppages, sent[1..], others[1..])
  slots_move_no_need(plan, other, stoppages, sent[0], others[0])
  truck_is_moved_by_slots(
    plan.suppliers[supplier],
    other.suppliers[supplier],
    sent[0],
    others[0],
    sent.get(1)?.dispatch,
    others.get(1)?.dispatch,
  )
}

proof fn slots_move_no_need(plan: Plan, other: Plan, stoppages: [Span], truck: Truck, twin: Truck) {
  require plan.differs_only_in_slots(other), truck.load == twin.load
  require truck.has_right_needs(plan, stoppages), twin.has_right_needs(other, stoppages)
  claim truck.needed == twin.needed

  prove every slot, needed in truck.needed { needed == twin.needed[slot] } by {
    timetable.slots_move_no_arrival(
      plan,
      other,
      stoppages,
      truck.load.calls[slot].beats(plan),
      needed,
      twin.needed[slot],
    )
  }
}

proof fn truck_is_moved_by_slots(
  supplier: Supplier,
  other: Supplier,
  truck: Truck,
  twin: Truck,
  next: Instant?,
  twins_next: Instant?,
) {
  require identical(supplier, Supplier { ..other, slot_ms: supplier.slot_ms })
  require truck.needed == twin.needed
  require truck.leaves_last(supplier, next), twin.leaves_last(other, twins_next)
  require if next is some(at) and twins_next is some(other_at) {
    is_moved_by_slots(at, other_at, supplier, other)
  } else {
    next == twins_next
  }

  claim is_moved_by_slots(truck.dispatch, twin.dispatch, supplier, other)

  // Without slots the next truck leaves no sooner, so the twin could leave on this truck's mark
  // too.
  if other.slot_ms is none and next is some(at) and twins_next is some(later) {
    hours.later_need_is_met(supplier.calendar, supplier.loading_ms(), at, later, truck.dispatch)
  }
}
