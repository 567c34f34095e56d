// Why no rack is late, and why a stoppage only delays the trucks.
part of dispatch

// Adding stoppages to any that there already are makes no need and no truck earlier.
proof fn stoppages_only_delay(
  plan: Plan,
  supplier: Supplier,
  fewer: [Span],
  more: [Span],
  before: [Truck],
  after: [Truck],
) {
  require every stoppage in fewer { more.has(stoppage) }
  require before.map(truck => truck.load) == after.map(truck => truck.load)
  require is_schedule(before, plan, supplier, fewer), is_schedule(after, plan, supplier, more)
  claim is_delay_of(after, before)
}
