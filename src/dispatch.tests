// Compares the whole calculation with the plain model, on generated plants.

import ./build_order
import ./model { Period, Plant, Variant, car_count }
import ./plan
import ./plants { Drawn }
import ./spans { Span }

// Returns the program's trucks, once its arrivals, racks and trucks have matched the model's.
fn checked_trucks(plant: Plant, stoppages: [Period]) -> List<Truck> {
  the_plan = plan.read(plants.plan_json(plant))
  order = build_order.read(plants.cars_csv(plant), the_plan.parts)
  saturday = plant.season.saturday_ms
  stops = stoppages.map(stop => Span { from: saturday + stop.from, to: saturday + stop.to })
  times = Timetable.new(the_plan, car_count, stops)

  stopped = plant.stopped(stoppages)
  for index, _ in plant.positions {
    station = the_plan.stations.first_where(station => station.name.text() == "station{index}")
      else panic("the plan has every station")
    for car in 0..car_count {
      expect times.arrival(car, station) - saturday == stopped.arrival(car, index)
    }
  }

  found = trucks(the_plan, order, stops).flat_map(sent => sent)
  expected = stopped.all_trucks()
  expect found.size == expected.size
  for index, truck in found {
    expect expected[index] == model.Truck {
      supplier: truck.load.supplier,
      number: truck.load.number,
      racks: List.filled_by(truck.load.calls.size, slot => model_rack(truck, slot, saturday)),
      places: truck.load.places,
      dispatch: truck.dispatch - saturday,
    }
  }

  found
}

fn model_rack(truck: Truck, slot: Int, saturday: Int) -> model.Rack {
  call = truck.load.calls[slot]
  model.Rack {
    part: call.part,
    variant: Variant.from_name(call.rack.variant) else panic("the cars have no other variant"),
    number: call.rack.number,
    cars: call.rack.cars,
    needed: truck.needed[slot] - saturday,
  }
}

test "every time agrees with the model, and a stoppage makes none earlier" (drawn: Drawn) {
  (plant, stoppages) = drawn.plant_and_stoppages()
  before = checked_trucks(plant, [])
  after = checked_trucks(plant, stoppages)
  expect after.size == before.size
  for index, truck in after {
    expect truck.load == before[index].load and truck.dispatch >= before[index].dispatch
    for slot, needed in truck.needed { expect needed >= before[index].needed[slot] }
  }
}
