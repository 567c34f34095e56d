// Why no rack is late, and why a stoppage only delays the racks.
part of dispatch

proof fn right_call_is_in_time(call: Call, plan: Plan, order: BuildOrder, stoppages: [Span]) {
  require call.is_right(plan, order, stoppages)
  claim call.keeps_no_car_waiting(plan, stoppages)
}

// Adding stoppages to any that there already are changes no rack, and makes none earlier.
proof fn stoppages_only_delay(
  plan: Plan,
  order: BuildOrder,
  fewer: [Span],
  more: [Span],
  before: [Call],
  after: [Call],
) {
  require every stoppage in fewer { more.has(stoppage) }
  require is_schedule(before, plan, order, fewer), is_schedule(after, plan, order, more)
  claim is_delay_of(after, before)

  prove every index, call in after { call.is_delay_of(before[index]) } by {
    call_is_delayed(plan, order, fewer, more, before[index], call)
  }
}

proof fn call_is_delayed(
  plan: Plan,
  order: BuildOrder,
  fewer: [Span],
  more: [Span],
  before: Call,
  after: Call,
) {
  require every stoppage in fewer { more.has(stoppage) }
  require before.is_right(plan, order, fewer), after.is_right(plan, order, more)
  require before.part == after.part, before.rack.cars[0] == after.rack.cars[0]
  claim after.is_delay_of(before)

  part = plan.parts[after.part]
  supplier = plan.suppliers[part.supplier]
  beats = after.rack.cars[0] + part.station.position
  racks.first_car_fixes_rack(before.rack, after.rack, order.variants[after.part], part.rack_size)
  timetable.stoppages_never_hasten(plan, fewer, more, beats, before.needed, after.needed)
  hours.later_need_is_met(
    supplier.calendar, supplier.lead_ms, before.needed, after.needed, before.dispatch,
  )
}
