import ./build_order
import ./helpers { trucks_cars, trucks_plan }
import ./plan
import ./plants { Drawn }

// Returns each of the supplier's trucks as its number, its places, and each rack's part and first
// car.
fn loaded(plan_text: Str, cars: Str, supplier: Int) -> List<(Int, Int, List<(Int, Int)>)> {
  the_plan = plan.read(plan_text)
  found = loads(
    the_plan,
    build_order.read(cars, the_plan.parts),
    supplier,
    the_plan.suppliers[supplier].truck,
  )
  expect found.all(load => load.supplier == supplier)
  found.map(
    load => (load.number, load.places, load.calls.map(call => (call.part, call.rack.cars[0])))
  )
}

const seats = 0
const mats = 1
const axle = 2

// Seats take 3 of the truck's 4 places, and are needed two beats after the same car's mats.
test "racks are loaded as the line needs them, and by part where they tie" {
  expect loaded(trucks_plan, trucks_cars, 0) == [
    (1, 4, [(mats, 0), (seats, 0)]),
    (2, 4, [(mats, 2), (seats, 1)]),
    (3, 2, [(mats, 3), (mats, 4)]),
    (4, 4, [(seats, 3), (mats, 6)]),
  ]
}

test "a rack doesn't overtake another to fill an earlier truck" {
  cars = "car,seats,mats,axle\nA1,cloth,,\nA2,leather,,\nA3,,,\nA4,,black,\n"
  expect loaded(trucks_plan, cars, 0) == [(1, 3, [(seats, 0)]), (2, 4, [(seats, 1), (mats, 3)])]
}

test "a supplier without a truck sends each rack alone" {
  expect loaded(trucks_plan, trucks_cars, 1) == [(1, 5, [(axle, 5)]), (2, 5, [(axle, 6)])]
}

test "a supplier whose parts no car needs sends no truck" {
  expect loaded(trucks_plan, "car,seats,mats,axle\nA1,,,\n", each(0, 1)).is_empty()
}

test "the largest trucks and racks are counted without overflow" {
  most = Int.max_value()
  huge = trucks_plan
    .replace(`"places": 4`, "\"places\": {most}")
    .replace(`"rack_places": 3`, "\"rack_places\": {most - 1}")
  expect loaded(huge, trucks_cars, 0).map(truck => truck.1) == [most, most, 2, most]
}

test "every load agrees with the model" (drawn: Drawn) {
  (plant, _) = drawn.plant_and_stoppages()
  for supplier, _ in plant.suppliers {
    found = loaded(plants.plan_json(plant), plants.cars_csv(plant), supplier)
    expect found == plant.loaded_trucks(supplier).map(
      truck => (truck.number, truck.places, truck.racks.map(rack => (rack.part, rack.cars[0])))
    )
  }
}
