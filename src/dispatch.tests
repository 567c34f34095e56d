// Compares the whole calculation with the plain model, on generated plants.

import ./build_order
import ./model { Period, Plant, Variant, car_count }
import ./plan
import ./plants { Drawn }
import ./spans { Span }

// Returns the program's racks, once its arrivals and racks have matched the model's.
fn checked_calls(plant: Plant, stoppages: [Period]) -> List<Call> {
  the_plan = plan.read(plants.plan_json(plant))
  order = build_order.read(plants.cars_csv(plant), the_plan.parts)
  saturday = plant.season.saturday_ms
  stops = stoppages.map(stop => Span { from: saturday + stop.from, to: saturday + stop.to })
  times = Timetable.new(the_plan, car_count, stops)

  stopped = plant.stopped(stoppages)
  for index, _ in plant.positions {
    station = the_plan.stations.first_where(station => station.name.text() == "station{index}")
      else panic("the plan has every station")
    for car in 0..car_count {
      expect times.arrival(car, station) - saturday == stopped.arrival(car, index)
    }
  }

  found = calls(the_plan, order, stops)
  expect stopped.racks() == found.map(call => model.Rack {
    part: call.part,
    variant: Variant.from_name(call.rack.variant) else panic("the cars have no other variant"),
    number: call.rack.number,
    cars: call.rack.cars,
    needed: call.needed - saturday,
    dispatch: call.dispatch - saturday,
  })

  found
}

test "every time agrees with the model, and a stoppage makes none earlier" (drawn: Drawn) {
  (plant, stoppages) = drawn.plant_and_stoppages()
  before = checked_calls(plant, [])
  after = checked_calls(plant, stoppages)
  for index, call in after {
    expect call.rack == before[index].rack
    expect call.needed >= before[index].needed and call.dispatch >= before[index].dispatch
  }
}
