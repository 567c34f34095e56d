// Why no rack is late, and why a stoppage only delays the trucks.
part of dispatch

spec fn Truck.is_needed_by(self, plan: Plan, times: Timetable) -> Bool {
  @needed.size == @load.calls.size > 0
    and every rack, call in @load.calls { times.completes(call.beats(plan), @needed[rack]) }
}

// The truck may leave at `at`, and at no later time, on a mark or not.
spec fn Truck.is_last_chance(self, supplier: Supplier, next: Instant?, at: Int) -> Bool {
  @may_leave(supplier, next, at)
    and every later: Int { later <= at or not @may_leave(supplier, next, later) }
}

// The last time that suits both the racks and the dock is the sooner of the last for each.
proof fn sooner_time_keeps_both_rules(
  alone: Truck,
  supplier: Supplier,
  next: Instant,
  dock_needed: Int,
) {
  require alone.needed.size > 0, alone.is_last_chance(supplier, none, alone.dispatch)
  require hours.is_last_in_time(supplier.calendar, supplier.loading_ms(), next, dock_needed)
  claim alone.is_last_chance(supplier, next, min(alone.dispatch, dock_needed))
}

// Any earlier time in the supplier's hours leaves at least as much lead time and loading time.
proof fn earlier_mark_keeps_the_rules(
  alone: Truck,
  truck: Truck,
  supplier: Supplier,
  next: Instant?,
  latest: Int,
) {
  require alone.needed.size > 0, alone.is_last_chance(supplier, next, latest)
  require truck.needed == alone.needed, marks.is_last_mark(supplier, latest, truck.dispatch)
  claim truck.leaves_last(supplier, next)
}

proof fn timetable_gives_schedule(sent: [Truck], plan: Plan, supplier: Supplier, times: Timetable) {
  require every truck in sent { truck.is_needed_by(plan, times) }
  require every index, truck in sent { truck.leaves_last(supplier, sent.get(index + 1)?.dispatch) }
  claim every stoppages: List<Span> {
    if times.follows(plan, stoppages) { is_schedule(sent, plan, supplier, stoppages) }
  }
}

proof fn first_car_is_enough(
  call: Call,
  plan: Plan,
  order: BuildOrder,
  supplier: Int,
  stoppages: [Span],
  needed: Int,
  dispatch: Int,
) {
  require 0 <= supplier < plan.suppliers.size, call.is_right(plan, order, supplier)
  require timetable.is_due(plan, stoppages, call.beats(plan), needed)
  require hours.is_in_time(
    plan.suppliers[supplier].calendar,
    plan.suppliers[supplier].lead_ms,
    needed,
    dispatch,
  )
  claim keeps_no_car_waiting(call, dispatch, plan, stoppages)

  sender = plan.suppliers[supplier]
  position = plan.parts[call.part].station.position
  prove every car in call.rack.cars {
    every at: Int {
      if timetable.is_due(plan, stoppages, car + position, at) {
        hours.is_in_time(sender.calendar, sender.lead_ms, at, dispatch)
      }
    }
  } by {
    timetable.more_beats_are_due_later(
      plan,
      stoppages,
      call.beats(plan),
      car + position,
      needed,
      at,
    )
  }
}

proof fn schedule_is_in_time(
  sent: [Truck],
  plan: Plan,
  order: BuildOrder,
  supplier: Int,
  stoppages: [Span],
) {
  require 0 <= supplier < plan.suppliers.size,
    is_schedule(sent, plan, plan.suppliers[supplier], stoppages)
  require every truck in sent {
    every call in truck.load.calls { call.is_right(plan, order, supplier) }
  }

  claim every truck in sent { truck.has_no_late_rack(plan, stoppages) }

  prove every truck in sent {
    every rack, call in truck.load.calls {
      keeps_no_car_waiting(call, truck.dispatch, plan, stoppages)
    }
  } by {
    first_car_is_enough(call, plan, order, supplier, stoppages, truck.needed[rack], truck.dispatch)
  }
}

// Adding stoppages to any that there already are makes no need and no truck earlier.
pub proof fn stoppages_only_delay(
  plan: Plan,
  supplier: Supplier,
  fewer: [Span],
  more: [Span],
  before: [Truck],
  after: [Truck],
) {
  require every stoppage in fewer { more.has(stoppage) }
  require before.map(truck => truck.load) == after.map(truck => truck.load)
  require is_schedule(before, plan, supplier, fewer), is_schedule(after, plan, supplier, more)
  decreases after.size
  claim is_delay_of(after, before)

  if after.is_empty() { return }
  stoppages_only_delay(plan, supplier, fewer, more, before[1..], after[1..])
  truck_is_delayed(
    plan,
    supplier,
    fewer,
    more,
    before[0],
    after[0],
    before.get(1)?.dispatch,
    after.get(1)?.dispatch,
  )
}

proof fn truck_is_delayed(
  plan: Plan,
  supplier: Supplier,
  fewer: [Span],
  more: [Span],
  before: Truck,
  after: Truck,
  next_before: Instant?,
  next_after: Instant?,
) {
  require every stoppage in fewer { more.has(stoppage) }
  require before.load == after.load
  require before.has_right_needs(plan, fewer), after.has_right_needs(plan, more)
  require before.leaves_last(supplier, next_before), after.leaves_last(supplier, next_after)
  require next_after is not some(later) or (next_before is some(sooner) and sooner <= later)
  claim after.is_delay_of(before)

  prove every rack, needed in after.needed { needed >= before.needed[rack] } by {
    timetable.stoppages_never_hasten(
      plan,
      fewer,
      more,
      after.load.calls[rack].beats(plan),
      before.needed[rack],
      needed,
    )
  }

  prove every rack, needed in after.needed {
    hours.is_in_time(supplier.calendar, supplier.lead_ms, needed, before.dispatch)
  } by {
    hours.later_need_is_met(
      supplier.calendar,
      supplier.lead_ms,
      before.needed[rack],
      needed,
      before.dispatch,
    )
  }
}
