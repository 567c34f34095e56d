import ./helpers { at, between, example_plan, shift, trucks_plan, weekdays }
import ./refusal { Mistake }
import ./spellings { Spelling }

test "the example is read" {
  plan = read(example_plan)
  expect plan.start == at("2027-01-11 13:50")
  expect plan.takts == [57.6, 72]
  expect plan.calendar.shifts[1] == shift(weekdays, "14:00-22:00", ["18:00-18:30"])
  expect plan.calendar.closures == [between("2027-03-26 00:00", "2027-03-30 00:00")]
  expect plan.suppliers[1].lead_ms == 5_400_000
  expect plan.suppliers[1].calendar.closures == [between("2027-01-06 00:00", "2027-01-07 00:00")]
  expect plan.parts[1] == Part {
    name: "seats",
    station: Station { name: "Seats", position: 217 },
    supplier: 1,
    rack_size: 2,
    rack_places: 1,
    variants: Set.of<Text>(["cloth", "leather"]),
  }

  expect plan.parts[0].variants is none
}

test "stations are put in line order" {
  plan = read(example_plan.replace(`"position": 9`, `"position": 300`))
  expect plan.stations.map(station => station.position) == [217, 300]
}

test "suppliers and parts may be left out" {
  early = `{"days": ["mon"], "from": "06:00", "to": "14:00", "takt_seconds": 60}`
  line = `"line": {"start": "2027-01-11 06:00", "shifts": [` + early + "]}"
  plan = read("\{" + line + `, "stations": [{"name": "Gate", "position": 1}]}`)
  expect plan.suppliers.is_empty() and plan.parts.is_empty()
}

// Returns the message for an example with one change.
fn refusal(before: Str, after: Str, example: Str = example_plan) -> Text {
  _ = read(example.replace(before, after)) catch Mistake(e) { return e.message }
  "accepted"
}

test "a value of the wrong form is refused, with its place" {
  expect refusal("57.6", "0") == `"line.shifts[0].takt_seconds": must be more than 0`
  expect refusal("57.6", "57.6000001")
    == `"line.shifts[0].takt_seconds": must have at most 6 digits after the point`
  expect refusal(`"breaks"`, `"brakes"`)
    == `"line.shifts[0]": line 9: the name at column 9 isn't allowed here`
  expect refusal(`"mon"`, `"monday"`)
    == `"line.shifts[0].days[0]": must be mon, tue, wed, thu, fri, sat or sun`
  expect refusal(`"22:00"`, `"24:00"`)
    == `"line.shifts[1].to": must be a time of day, such as 09:30`
  expect refusal("217", "-1") == `"stations[1].position": must be 0 to 1000000000000000000`
  expect refusal("420", "-1") == `"suppliers[0].lead_minutes": must be 0 to 10000000000`
  expect refusal(`"rack_size": 3`, `"rack_size": 0`) == `"parts[0].rack_size": must be at least 1`
  expect refusal(`"harness"`, `"a\u001b"`)
    == `"parts[0].name": can't be blank or hold a control character`
  expect refusal("72,", "72,,") == `must be JSON, but has a syntax error at line 14, column 28`
}

test "a shift that makes no sense is refused, whether it's the line's or a supplier's" {
  expect refusal(`"to": "18:30"`, `"to": "22:30"`)
    == "line.shifts[1]: has a break that isn't inside it"
  expect refusal(`"to": "09:15"`, `"to": "11:30:00.001"`)
    == "line.shifts[0]: has breaks that overlap"
  expect refusal(`"to": "16:00"`, `"to": "16:00", "breaks": [{"from": "07:00", "to": "16:00"}]`)
    == `supplier "Kabel Nord": hours[0]: has no time left between its breaks`
}

test "no time in the plan can have an offset with a minus sign" {
  time = each(
    "2027-01-11 13:50",
    "2027-03-26 00:00",
    "2027-03-30 00:00",
    "2027-01-06 00:00",
    "2027-01-07 00:00",
  )
  slip = time + each("-14:00", "-00:00")
  expect refusal(time, slip).contains("\"{slip}\" has an offset with a minus sign")
}

test "a plan needs a station and a shift" {
  line = `"line": {"start": "2027-01-11 06:00", "shifts": []}`
  expect refusal(example_plan, "\{{line}, \"stations\": []}")
    == "stations: there has to be at least one"
  expect refusal(example_plan, "\{{line}, \"stations\": [\{\"name\": \"s\", \"position\": 0}]}")
    == "line.shifts: there has to be at least one shift"
}

test "values that don't fit together are refused" {
  expect refusal(`"from": "14:00"`, `"from": "13:00"`)
    == "line.shifts[1]: overlaps a shift that's listed before it"
  expect refusal("2027-03-30 00:00", "2027-03-26 00:00")
    == "line.shutdowns[0]: has to end after it begins"
  expect refusal("2027-01-11 13:50", "2027-03-28 02:30")
    == `line.start: "2027-03-28 02:30" doesn't exist, since the clocks go forward then`
  expect refusal(
    `{"days": ["mon", "tue", "wed", "thu", "fri"], "from": "07:00", "to": "16:00"}`,
    "",
  ) == `supplier "Kabel Nord": hours: there has to be at least one shift`
  expect refusal(`"name": "Seats"`, `"name": "Cockpit"`) == `stations: "Cockpit" is listed twice`
  expect refusal("Kabel Nord", "Sitzwerk Süd") == `suppliers: "Sitzwerk Süd" is listed twice`
  expect refusal(`"harness"`, `"seats"`) == `parts: "seats" is listed twice`
  expect refusal(`"name": "Seats"`, `"name": "Sitze"`) == `part "seats": there's no station "Seats"`
  expect refusal(`"name": "Kabel Nord"`, `"name": "Kabel"`)
    == `part "harness": there's no supplier "Kabel Nord"`
}

// Returns the example with new names for a station, a supplier and a part, wherever they appear.
fn renamed(names: [Text]) -> Text {
  example_plan
    .replace(`"name": "Seats"`, "\"name\": \"{names[0]}\"")
    .replace(`"station": "Seats"`, "\"station\": \"{names[1]}\"")
    .replace(`"name": "Kabel Nord"`, "\"name\": \"{names[2]}\"")
    .replace(`"supplier": "Kabel Nord"`, "\"supplier\": \"{names[3]}\"")
    .replace(`"name": "seats"`, "\"name\": \"{names[4]}\"")
}

test "a plan's names are read as they look, however they're spelled" (spellings: [Spelling; 5]) {
  expect read(renamed(spellings.map(spelling => spelling.write("Tür links"))))
    == read(renamed(List.filled(5, "Tür links")))
}

test "a name that looks blank, or like one that's listed, is refused" (spelling: Spelling) {
  expect refusal("harness", spelling.write("")).starts_with(`"parts[0].name": can't be blank`)
  expect refusal("Kabel Nord", spelling.write("Sitzwerk Süd"))
    == `suppliers: "Sitzwerk Süd" is listed twice`
}

const example_variants = `["cloth", "leather"]`

test "a list of variants has to have names, and each just once" {
  expect refusal(example_variants, "[]") == `part "seats": variants: there has to be at least one`
  expect refusal(example_variants, `["cloth", "leather", "cloth"]`)
    == `part "seats": variants: "cloth" is listed twice`
  expect refusal(example_variants, `["cloth", " "]`)
    == `"parts[1].variants[1]": can't be blank or hold a control character`
  expect refusal(example_variants, each("null", `"cloth"`)).starts_with(`"parts[1].variants": `)
  expect refusal(example_variants, `["cloth", "Cloth"]`) == "accepted"
}

test "listed variants are read as they look" (first: Spelling, second: Spelling) {
  (one, other) = (first.write("grün hell"), second.write("grün hell"))
  expect read(example_plan.replace("cloth", one)).parts[1].variants
    == Set.of<Text>(["grün hell", "leather"])
  expect refusal(example_variants, "[\"{one}\", \"{other}\"]")
    == `part "seats": variants: "grün hell" is listed twice`
}

const example_truck = `{"places": 4, "loading_minutes": 45}`

test "trucks and racks' places are read, or left out" {
  plan = read(trucks_plan)
  expect plan.suppliers[0].truck == TruckKind { places: 4, loading_ms: 2_700_000 }
  expect plan.suppliers[1].truck is none
  expect plan.parts.map(part => part.rack_places) == [3, 1, 5]
  expect read(trucks_plan.replace(example_truck, `{"places": 4}`)).suppliers[0].truck
    == TruckKind { places: 4, loading_ms: 0 }
}

test "places are whole numbers from 1, and loading minutes from 0" {
  slip = each("-1", "4.5", "null", `"4"`, "true")
  expect refusal(`"places": 4`, "\"places\": {each(slip, "0")}", trucks_plan)
    .starts_with(`"suppliers[0].truck.places": `)
  expect refusal("45", slip, trucks_plan).starts_with(`"suppliers[0].truck.loading_minutes": `)
  expect refusal(`"rack_places": 5`, "\"rack_places\": {each(slip, "0")}", trucks_plan)
    .starts_with(`"parts[2].rack_places": `)
  expect refusal("45", each("0", "{Int.max_value()}"), trucks_plan) == "accepted"
}

test "a truck has to have places, and no unknown field" {
  truck = each("null", "4", "[4, 45]", `{}`, `{"loading_minutes": 45}`, `{"places": 4, "docks": 2}`)
  expect refusal(example_truck, truck, trucks_plan).starts_with(`"suppliers[0].truck`)
}

test "a rack may fill its supplier's truck, but can't be bigger" {
  expect refusal(`"rack_places": 3`, `"rack_places": 4`, trucks_plan) == "accepted"
  expect refusal(`"rack_places": 3`, `"rack_places": 5`, trucks_plan)
    == `part "seats": a rack takes 5 places, but a truck of supplier "Sitzwerk" has only 4`
}

test "slots are read with or without a truck, or left out" {
  plan = read(trucks_plan.replace(`"hours"`, `"slot_minutes": 15, "hours"`))
  expect plan.suppliers.map(supplier => supplier.slot_ms) == [900_000, 900_000]
  expect read(trucks_plan).suppliers.all(supplier => supplier.slot_ms is none)
}

test "a slot's minutes have to divide an hour" {
  minutes = each(-60..=120)
  expect refusal(`"hours"`, "\"slot_minutes\": {minutes}, \"hours\"")
    == if minutes is 1..=6 | 10 | 12 | 15 | 20 | 30 | 60 {
      "accepted"
    } else {
      `"suppliers[0].slot_minutes": must be 1 or more, and divide 60`
    }
}
