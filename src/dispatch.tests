// Compares the whole calculation with the plain model, on generated plants.

import ./build_order
import ./model { Period, Plant }
import ./plan
import ./plants { Drawn }
import ./spans { Span }

// Returns the program's racks, once its arrivals and racks have matched the model's.
fn checked_calls(plant: Plant, stoppages: [Period]) -> List<Call> {
  the_plan = plan.read(plants.plan_json(plant))
  order = build_order.read(plants.cars_csv(plant), ["p"])
  saturday = plant.season.saturday_ms
  stops = stoppages.map(stop => Span { from: saturday + stop.from, to: saturday + stop.to })
  times = Timetable.new(the_plan, plant.cars.size, stops)

  stopped = plant.stopped(stoppages)
  for car in 0..plant.cars.size {
    expect times.arrival(car, the_plan.stations[0]) - saturday == stopped.arrival(car)
  }

  found = calls(the_plan, order, times)
  expect found.map(call => (call.rack.cars[0], call.needed - saturday, call.dispatch - saturday))
    == stopped.racks()
  found
}

test "every time agrees with the model, and a stoppage makes none earlier" (drawn: Drawn) {
  (plant, stoppages) = drawn.plant_and_stoppages()
  before = checked_calls(plant, [])
  after = checked_calls(plant, stoppages)
  for index, call in after {
    expect call.rack == before[index].rack
    expect call.needed >= before[index].needed and call.dispatch >= before[index].dispatch
  }
}
