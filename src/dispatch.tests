// Compares the whole calculation with the plain model, on generated plants.

import ./build_order
import ./model { Period, Plant, Variant, car_count }
import ./plan
import ./plants { Drawn }
import ./spans { Span }

// Returns the program's trucks, once its arrivals, racks and trucks have matched the model's. It's
// none if both find that the same supplier's hours have no mark.
fn checked_trucks(plant: Plant, stoppages: [Period]) -> List<Truck>? {
  the_plan = plan.read(plants.plan_json(plant))
  order = build_order.read(plants.cars_csv(plant), the_plan.parts)
  saturday = plant.season.saturday_ms
  stops = stoppages.map(stop => Span { from: saturday + stop.from, to: saturday + stop.to })
  times = Timetable.new(the_plan, car_count, stops)

  stopped = plant.stopped(stoppages)
  for index, _ in plant.positions {
    station = the_plan.stations.first_where(station => station.name.text() == "station{index}")
      else panic("the plan has every station")
    for car in 0..car_count {
      expect times.arrival(car, station) - saturday == stopped.arrival(car, index)
    }
  }

  expected = stopped.all_trucks() catch e {
    name = the_plan.suppliers[e.supplier].name
    _ = trucks(the_plan, order, stops) catch NoMark(refusal) {
      expect refusal.supplier == name
      return none
    }

    panic("the program found a mark, and the model didn't")
  }

  found = trucks(the_plan, order, stops).flat_map(sent => sent)
  expect found.size == expected.size
  for index, truck in found {
    expect expected[index] == model.Truck {
      supplier: truck.load.supplier,
      number: truck.load.number,
      racks: List.filled_by(truck.load.calls.size, rack => model_rack(truck, rack, saturday)),
      places: truck.load.places,
      dispatch: truck.dispatch - saturday,
    }
  }

  found
}

fn model_rack(truck: Truck, rack: Int, saturday: Int) -> model.Rack {
  call = truck.load.calls[rack]
  model.Rack {
    part: call.part,
    variant: Variant.from_name(call.rack.variant) else panic("the cars have no other variant"),
    number: call.rack.number,
    cars: call.rack.cars,
    needed: truck.needed[rack] - saturday,
  }
}

test "every time agrees with the model, and a stoppage makes none earlier" (drawn: Drawn) {
  (plant, stoppages) = drawn.plant_and_stoppages()
  before = checked_trucks(plant, []) else return
  after = checked_trucks(plant, stoppages) else return
  expect after.size == before.size
  for index, truck in after {
    expect truck.load == before[index].load and truck.dispatch >= before[index].dispatch
    for rack, needed in truck.needed { expect needed >= before[index].needed[rack] }
  }
}

test "slots make no truck later, and change nothing else" (drawn: Drawn) {
  (plant, stoppages) = drawn.plant_and_stoppages()
  suppliers = plant.suppliers.map(supplier => model.Supplier { ..supplier, slot_minutes: none })
  exact = checked_trucks(Plant { ..plant, suppliers }, stoppages) else panic("no mark is needed")
  rounded = checked_trucks(plant, stoppages) else return
  expect rounded.size == exact.size
  for index, truck in rounded {
    expect truck.load == exact[index].load and truck.needed == exact[index].needed
    expect truck.dispatch <= exact[index].dispatch
    if plant.suppliers[truck.load.supplier].slot_minutes is none { expect truck == exact[index] }
  }
}

type MinuteOfDay = Int where 0 <= it < 24 * 60
type UpToAnHour = Int where 1 <= it <= 60

// The drawn hours are too long to miss many marks. These last for at most an hour a day.
test "short hours with few marks or none agree with the model" (
  drawn: Drawn,
  opening_minute: MinuteOfDay,
  minutes: UpToAnHour,
) {
  (plant, stoppages) = drawn.plant_and_stoppages()
  from = opening_minute * 60_000
  open = Period { from, to: from + minutes * 60_000 }
  suppliers = plant.suppliers.map(supplier => model.Supplier {
    rota: model.Rota {
      ..supplier.rota,
      turns: [
        model.Turn { ..supplier.rota.turns[0], hours: open, pause: Period { from, to: from } },
      ],
    },
    lead_minutes: supplier.lead_minutes % minutes,
    truck: supplier.truck.map(kind => model.TruckKind {
      ..kind,
      loading_minutes: kind.loading_minutes % minutes,
    }),
    slot_minutes: supplier.slot_minutes,
  })

  _ = checked_trucks(Plant { ..plant, suppliers }, stoppages)
}
