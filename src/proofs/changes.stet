// Why the racks on the trucks that moved are exactly the racks that moved.
part of changes

spec fn TruckChange.racks(self) -> [RackChange] {
  @truck.load.calls.map(call => RackChange {
    call,
    old_dispatch: @old_dispatch,
    new_dispatch: @truck.dispatch,
  })
}

spec fn unloaded(changed: [TruckChange]) -> [RackChange] {
  changed.flat_map(change => change.racks())
}

proof fn differences_join(
  before: [TimedRack],
  after: [TimedRack],
  more_before: [TimedRack],
  more_after: [TimedRack],
  count: Int,
) {
  require before.size == after.size, 0 <= count <= more_before.size == more_after.size
  decreases count
  claim rack_differences(before + more_before, after + more_after, after.size + count)
    == rack_differences(before, after, after.size)
      + rack_differences(more_before, more_after, count)

  if count > 0 {
    differences_join(before, after, more_before, more_after, count - 1)
  }
}

proof fn lists_join(
  listed: [RackChange],
  before: [TimedRack],
  after: [TimedRack],
  more: [RackChange],
  more_before: [TimedRack],
  more_after: [TimedRack],
) {
  require lists_moved_racks(listed, before, after), lists_moved_racks(more, more_before, more_after)
  claim lists_moved_racks(listed + more, before + more_before, after + more_after)

  differences_join(before, after, more_before, more_after, more_after.size)
}

spec fn moved_racks(before: Truck, after: Truck) -> [RackChange] {
  if after.dispatch == before.dispatch { return [] }
  TruckChange { truck: after, old_dispatch: before.dispatch }.racks()
}

proof fn racks_move_with_truck(before: Truck, after: Truck) {
  require before.load == after.load
  claim lists_moved_racks(moved_racks(before, after), racks_of(before), racks_of(after))
}

proof fn racks_move_with_trucks(before: [Truck], after: [Truck], count: Int) {
  require is_delay_of(after, before), 0 <= count <= after.size
  decreases count
  claim lists_moved_racks(
    unloaded(differences(before, after, count)),
    racks_on(before[..count]),
    racks_on(after[..count]),
  )

  if count == 0 { return }
  last = count - 1
  racks_move_with_trucks(before, after, last)
  racks_move_with_truck(before[last], after[last])
  lists_join(
    unloaded(differences(before, after, last)),
    racks_on(before[..last]),
    racks_on(after[..last]),
    moved_racks(before[last], after[last]),
    racks_of(before[last]),
    racks_of(after[last]),
  )
}

proof fn all_racks_move_with_trucks(before: [List<Truck>], after: [List<Truck>], count: Int) {
  require 0 <= count <= after.size == before.size
  require every supplier, sent in after { is_delay_of(sent, before[supplier]) }
  decreases count
  claim lists_moved_racks(
    unloaded(all_differences(before, after, count)),
    all_racks(before[..count]),
    all_racks(after[..count]),
  )

  if count == 0 { return }
  last = count - 1
  all_racks_move_with_trucks(before, after, last)
  racks_move_with_trucks(before[last], after[last], after[last].size)
  lists_join(
    unloaded(all_differences(before, after, last)),
    all_racks(before[..last]),
    all_racks(after[..last]),
    unloaded(differences(before[last], after[last], after[last].size)),
    racks_on(before[last]),
    racks_on(after[last]),
  )
}
