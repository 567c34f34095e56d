// When each truck has to leave its supplier.

part proofs/dispatch, proofs/slots

import ./build_order { BuildOrder }
import ./hours { Hours }
import ./loading { Call, Load }
import ./marks
import ./plan { Plan, Supplier }
import ./refusal { NoMark, OutOfDates }
import ./spans { Instant, Span }
import ./timetable { Timetable }

// `needed` has a time for each of the load's racks. The truck is needed when the first of them is.
pub data Truck { load: Load, needed: List<Instant>, dispatch: Instant }

// Each rack is needed when its first car is due at its part's station.
spec fn Truck.has_right_needs(self, plan: Plan, stoppages: [Span]) -> Bool {
  @needed.size == @load.calls.size and every rack, call in @load.calls {
    timetable.is_due(plan, stoppages, call.beats(plan), @needed[rack])
  }
}

// Whether the truck could leave at `at`. That has to be in its supplier's hours, with the whole
// lead time left for every rack, and the whole loading time left before the `next` truck leaves, if
// there's one.
spec fn Truck.may_leave(self, supplier: Supplier, next: Instant?, at: Int) -> Bool {
  (every needed in @needed {
    hours.is_in_time(supplier.calendar, supplier.lead_ms, needed, at)
  })
    and (next is not some(leaves)
      or hours.is_in_time(supplier.calendar, supplier.loading_ms(), leaves, at))
}

// The rule for a truck's dispatch: it may leave on that mark, and on no later one.
spec fn Truck.leaves_last(self, supplier: Supplier, next: Instant?) -> Bool {
  supplier.is_mark(@dispatch) and @may_leave(supplier, next, @dispatch) and every later: Int {
    if supplier.is_mark(later) and @may_leave(supplier, next, later) { later <= @dispatch }
  }
}

// These trucks, which are one supplier's, all have the right times.
spec fn is_schedule(sent: [Truck], plan: Plan, supplier: Supplier, stoppages: [Span]) -> Bool {
  every index, truck in sent {
    truck.has_right_needs(plan, stoppages)
      and truck.leaves_last(supplier, sent.get(index + 1)?.dispatch)
  }
}

// A rack that leaves at `dispatch` is in time for each of its cars, and not just for the first.
spec fn keeps_no_car_waiting(call: Call, dispatch: Int, plan: Plan, stoppages: [Span]) -> Bool {
  part = plan.parts.get(call.part) else return false
  supplier = plan.suppliers.get(part.supplier) else return false
  every car in call.rack.cars {
    every at: Int {
      if timetable.is_due(plan, stoppages, car + part.station.position, at) {
        hours.is_in_time(supplier.calendar, supplier.lead_ms, at, dispatch)
      }
    }
  }
}

spec fn Truck.has_no_late_rack(self, plan: Plan, stoppages: [Span]) -> Bool {
  every call in @load.calls { keeps_no_car_waiting(call, @dispatch, plan, stoppages) }
}

// Returns a list for each supplier, with its trucks by number.
pub fn trucks(plan: Plan, order: BuildOrder, stoppages: [Span]) -> List<List<Truck>> {
  proved require order.keeps_to(plan.parts)

  // Promise: each supplier's trucks carry just its loads.
  claim if succeeds { result.size == plan.suppliers.size }
  claim if succeeds {
    every supplier, sent in result {
      sent.map(truck => truck.load)
        == loading.loads(plan, order, supplier, plan.suppliers[supplier].truck)
    }
  }

  // Promise: a rack is needed when its first car arrives, and its truck leaves as late as it can.
  claim if succeeds {
    every supplier, sent in result { is_schedule(sent, plan, plan.suppliers[supplier], stoppages) }
  }

  // Promise: no rack is late for any of its cars.
  claim if succeeds {
    every sent in result {
      every truck in sent { truck.has_no_late_rack(plan, stoppages) }
    }
  }

  times = Timetable.new(plan, order.cars.size, stoppages)
  var found = List<List<Truck>>()
  for index, supplier in plan.suppliers {
    invariant found.size == index

    sent = time_trucks(plan, supplier, loading.loads(plan, order, index, supplier.truck), times)
    proof schedule_is_in_time(sent, plan, order, index, stoppages)
    found.push(sent)
  }

  found
}

fn time_trucks(
  plan: Plan,
  supplier: Supplier,
  take loads: List<Load>,
  times: Timetable,
) -> List<Truck> {
  proved require loading.are_led_by_first_racks(loads, plan)
  claim if succeeds { result.map(truck => truck.load) == loads }
  claim if succeeds {
    every stoppages: List<Span> {
      if times.follows(plan, stoppages) { is_schedule(result, plan, supplier, stoppages) }
    }
  }

  if loads.is_empty() { return [] }

  first = time_needed(plan, loads[0].calls[0], times)
  last = time_needed(plan, loads[loads.size - 1].calls[0], times)
  open = Hours.covering(supplier.calendar, first, last, supplier.lead_ms)

  var found = List<Truck>()
  for load in take loads {
    found.push(time_alone(plan, supplier, load, times, open, last))
  }

  fit_dock_and_marks(edit found, supplier, open, last)
  proof timetable_gives_schedule(found, plan, supplier, times)
  found
}

// Times a truck as if it had the dock to itself, and no slots. `open` has the supplier's hours
// until `last`.
fn time_alone(
  plan: Plan,
  supplier: Supplier,
  take load: Load,
  times: Timetable,
  open: Hours,
  last: Instant,
) -> Truck {
  proved require open.follows(supplier.calendar, last), load.calls.size > 0
  proved require every call in load.calls { load.calls[0].beats(plan) <= call.beats(plan) }
  proved require every at: Int {
    not times.completes(load.calls[0].beats(plan), at) or at <= last
  }

  claim result.load == load and result.is_needed_by(plan, times) and result.dispatch <= last
  claim result.is_last_chance(supplier, none, result.dispatch)

  needed = load.calls.map(call => time_needed(plan, call, times))
  dispatch =
    open.latest_dispatch(needed[0], supplier.lead_ms) else panic("the hours cover every rack")

  proof open.finds_last_in_time(supplier.calendar, last, supplier.lead_ms, needed[0], dispatch)

  Truck { load, needed, dispatch }
}

fn time_needed(plan: Plan, call: Call, times: Timetable) -> Instant {
  claim times.completes(call.beats(plan), result)

  times.arrival(call.rack.cars[0], plan.parts[call.part].station)
}

// Working back from the last truck, has each one leave on a mark, in time for the next to be
// loaded. That takes a single pass, since the loading time counts back from the next truck's mark.
fn fit_dock_and_marks(edit sent: List<Truck>, supplier: Supplier, take open: Hours, last: Instant) {
  proved require open.follows(supplier.calendar, last)
  proved require every truck in sent {
    truck.needed.size > 0
      and truck.is_last_chance(supplier, none, truck.dispatch)
      and truck.dispatch <= last
  }

  claim sent.size == (old sent).size
  claim every index, truck in sent {
    truck.load == (old sent)[index].load and truck.needed == (old sent)[index].needed
  }

  claim if succeeds {
    every index, truck in sent { truck.leaves_last(supplier, sent.get(index + 1)?.dispatch) }
  }

  for index in reverse 0..sent.size {
    invariant open.follows(supplier.calendar, sent.get(index)?.dispatch else last)

    spec alone = sent[index]
    var latest = sent[index].dispatch
    if sent.get(index + 1) is some(next) {
      // A time that's too long to count is far more than 10,000 years.
      loading_ms = Int.of(supplier.truck?.loading_ms else 0) else fail OutOfDates {}
      dock_needed = open.count_back(supplier.calendar, next.dispatch, loading_ms)
      latest = min(latest, dock_needed)
      proof sooner_time_keeps_both_rules(alone, supplier, next.dispatch, dock_needed)
    }

    sent[index].dispatch = marks.round_down(supplier, edit open, latest)
    proof earlier_mark_keeps_the_rules(
      alone,
      sent[index],
      supplier,
      sent.get(index + 1)?.dispatch,
      latest,
    )
  }
}

// The two lists have the same loads in the same order, and no rack is needed or leaves sooner in
// `after`.
pub spec fn is_delay_of(after: [Truck], before: [Truck]) -> Bool {
  after.size == before.size and every index, truck in after { truck.is_delay_of(before[index]) }
}

spec fn Truck.is_delay_of(self, before: Truck) -> Bool {
  @load == before.load
    and @needed.size == before.needed.size
    and (every rack, needed in @needed { needed >= before.needed[rack] })
    and @dispatch >= before.dispatch
}

// Promise: slots change no truck's load, number or need. If the supplier has none in `other`, no
// truck leaves later than it does there. If its own slots are the same in both, or it has none in
// either, so are its times.
pub proof fn slots_only_hasten(
  plan: Plan,
  other: Plan,
  order: BuildOrder,
  stoppages: [Span],
  supplier: Size,
) {
  require plan.differs_only_in_slots(other),
    order.keeps_to(plan.parts),
    supplier < plan.suppliers.size
  claim if trucks(plan, order, stoppages) returns sent
      and trucks(other, order, stoppages) returns others {
    differ_by_slots(
      sent[supplier],
      others[supplier],
      plan.suppliers[supplier],
      other.suppliers[supplier],
    )
  }

  if trucks(plan, order, stoppages) returns sent
      and trucks(other, order, stoppages) returns others {
    // The two schedules are for the same loads.
    loading.slots_change_no_load(plan, other, order, supplier)
    schedules_differ_by_slots(plan, other, supplier, stoppages, sent[supplier], others[supplier])
  }
}

spec fn differ_by_slots(
  sent: [Truck],
  others: [Truck],
  supplier: Supplier,
  other: Supplier,
) -> Bool {
  sent.size == others.size and every index, truck in sent {
    truck.load == others[index].load
      and truck.needed == others[index].needed
      and is_moved_by_slots(truck.dispatch, others[index].dispatch, supplier, other)
  }
}

spec fn is_moved_by_slots(at: Int, other_at: Int, supplier: Supplier, other: Supplier) -> Bool {
  (other.slot_ms is not none or at <= other_at)
    and (other.slot_ms != supplier.slot_ms or at == other_at)
}
