// The one way in which these tests make a plan and a build order. A test gives `with_input` the
// `example`, the `trucks_example` or `one_supplier`, sets the fields that it's about, and runs
// commands.

import json { Json }
import server/scenarios { CommandResult, run_command, write_file }
import ../helpers { example_cars, example_plan, trucks_cars, trucks_plan }
import ../main { with_files }
import ./answers { columns_of }

// `cars` is the build order. The rest is the plan, with the fields that README.md gives it.
pub data Input {
  line: Line,
  stations: List<Station>,
  suppliers: List<Supplier>,
  parts: List<Part>,
  cars: Text = "",
}

Input is Json { skip cars }

pub data Line { start: Text, shifts: List<Shift>, shutdowns: List<Period>? = none }
pub data Period { from: Text, to: Text, note: Text? = none }
pub data Station { name: Text, position: Int }
pub data Truck { places: Int, loading_minutes: Int? = none }
pub type Seconds = Decimal(6)

pub data Shift {
  days: List<Text> = ["mon", "tue", "wed", "thu", "fri"],
  from: Text,
  to: Text,
  takt_seconds: Seconds? = none,
  breaks: List<Period>? = none,
  note: Text? = none,
}

pub data Supplier {
  name: Text,
  lead_minutes: Int,
  hours: List<Shift>,
  shutdowns: List<Period>? = none,
  truck: Truck? = none,
  slot_minutes: Int? = none,
}

pub data Part {
  name: Text,
  station: Text,
  supplier: Text,
  rack_size: Int,
  rack_places: Int? = none,
  variants: List<Text>? = none,
}

// The files in example/.
pub fn example() -> Input { read(example_plan, example_cars) }

// The files in example/trucks/.
pub fn trucks_example() -> Input { read(trucks_plan, trucks_cars) }

fn read(plan: Str, cars: Str) -> Input { Input { ..json.decode_strict<Input>(plan), cars } }

// The line moves every ten minutes, and each car needs its own rack of seats after two beats.
pub fn one_supplier(start: Str, car_count: Int, lead_minutes: Int) -> Input {
  Input {
    line: Line { start, shifts: [Shift { from: "06:00", to: "22:00", takt_seconds: 600 }] },
    stations: [Station { name: "Axle", position: 0 }, Station { name: "Seats", position: 2 }],
    suppliers: [
      Supplier { name: "Sitzwerk", lead_minutes, hours: [Shift { from: "07:00", to: "16:00" }] },
    ],
    parts: [Part { name: "seats", station: "Seats", supplier: "Sitzwerk", rack_size: 1 }],
    cars: "car,seats\n" + List.filled_by(car_count, car => "A{car + 1},cloth\n").join(""),
  }
}

pub fn Input.station(self, name: Str) -> edit Station {
  @stations.first_where(station => station.name == name) else panic("there's no such station")
}

pub fn Input.supplier(self, name: Str) -> edit Supplier {
  @suppliers.first_where(supplier => supplier.name == name) else panic("there's no such supplier")
}

pub fn Input.part(self, name: Str) -> edit Part {
  @parts.first_where(part => part.name == name) else panic("there's no such part")
}

// Adds the part to the plan, and has every car need this variant of it.
pub fn Input.add_part(edit self, take part: Part, variant: Str) {
  lines = @cars.lines()
  @cars = "{lines[0]},{part.name}\n" + lines[1..].map(line => "{line},{variant}\n").join("")
  @parts.push(part)
}

pub fn Input.plan(self) -> Text { json.encode(self) }

pub fn with_input(take input: Input, scene: fn(edit Input)) {
  with_files(input.plan(), copy input.cars, () => scene(edit input))
}

// Brings the files "plan" and "cars" up to date, and runs the command.
pub fn Input.run(self, command: Str) -> CommandResult {
  write_file("plan", @plan())
  write_file("cars", @cars)
  run_command(command)
}

pub fn Input.columns(self, command: Str, headings: [Str]) -> List<Text> {
  columns_of(@run(command), headings)
}

// Every list that the program has.
pub const commands: List<Text> = [
  "arrivals",
  "racks",
  "trucks",
  "loads",
  "changes --stop 2027-01-11T14:01 2027-01-11T14:21",
  "changes --trucks --stop 2027-01-11T14:01 2027-01-11T14:21",
]
