// Generates plants for the model, and writes them as the program's input.

import time
import ./model {
  Pace, Part, Period, Plant, Rota, Season, Supplier, TruckKind, Turn, Variant, car_count, day_ms,
}

// Times are drawn in ticks of a quarter of an hour, so that they often coincide. Each is then
// shortened by a trim, so that they also fall anywhere else, or just a millisecond apart.
const tick_ms = 15 * 60 * 1000

type Trim = Int where 0 <= it <= 600_000
type UpTo3 = Int where 0 <= it <= 3
type UpTo26 = Int where 0 <= it <= 26
type TickOfDay = Int where 0 <= it < 96

// A shift is at most 32 ticks long with its gap, so that three fit in a day.
data DrawnTurn {
  gap: UpTo3,
  before_break: UpTo3,
  break_ticks: UpTo3,
  rest: UpTo26,
  pace: Pace,
  day_off: UpTo26,
} where gap + before_break + break_ticks + rest < 32

data DrawnPause { from: TickOfDay, length: UpTo26 }
data DrawnPauses { first: DrawnPause, others: [DrawnPause?; 2] }
data DrawnRota { first_tick: TickOfDay, turns: [DrawnTurn; 3], shutdowns: DrawnPauses }

// A truck has room for the largest rack, which takes 4 places.
data DrawnTruck { places: Int where 4 <= it <= 12, loading_ticks: UpTo26 }
data DrawnSupplier { rota: DrawnRota, lead_ticks: UpTo26, truck: DrawnTruck?, slot: SlotIndex? }

const slot_lengths: List<Int> = [1, 2, 3, 4, 5, 6, 10, 12, 15, 20, 30, 60]

type SlotIndex = Int where 0 <= it < 12

data DrawnPart {
  station: Int where 0 <= it < 3,
  supplier: Int where 0 <= it < 2,
  more_cars: UpTo3,
  more_places: UpTo3,
  lists_variants: Bool,
  needs: [Variant?; car_count],
}

// With no `trims`, everything begins and ends on a quarter of an hour.
pub type Drawn {
  season: Season,
  start: TickOfDay,
  line: DrawnRota,
  positions: [UpTo26; 3],
  suppliers: [DrawnSupplier; 2],
  parts: [DrawnPart; 3],
  stoppages: DrawnPauses,
  trims: [Trim; 7]?,
}

// Turns ticks into milliseconds, using each of the trims in turn.
type Ruler { trims: [Trim; 7], used: Int = 0 }

fn Ruler.ms(edit self, ticks: Int) -> Int {
  @used += 1
  max(ticks * tick_ms - @trims[@used % @trims.size], 0)
}

// Pauses begin from noon on Saturday, so that they can meet the clock change.
fn Ruler.pause(edit self, drawn: DrawnPause) -> Period {
  from = @ms(drawn.from + 48)
  Period { from, to: from + @ms(drawn.length + 1) }
}

fn Ruler.pauses(edit self, drawn: DrawnPauses) -> List<Period> {
  [@pause(drawn.first)] + drawn.others.filter_map(other => @pause(try other))
}

fn Ruler.rota(edit self, drawn: DrawnRota) -> Rota {
  var turns = List<Turn>(), ends = @ms(drawn.first_tick)
  for turn in drawn.turns {
    begins = ends + @ms(turn.gap)
    break_begins = begins + @ms(turn.before_break)
    break_ends = break_begins + @ms(turn.break_ticks)
    ends = break_ends + @ms(turn.rest + 1)
    turns.push(Turn {
      hours: Period { from: begins, to: ends },
      pause: Period { from: break_begins, to: break_ends },
      pace: turn.pace,
      day_off: turn.day_off,
    })
  }

  Rota { turns, shutdowns: @pauses(drawn.shutdowns) }
}

pub fn Drawn.plant_and_stoppages(self) -> (Plant, List<Period>) {
  var ruler = Ruler { trims: @trims else [0; 7] }
  plant = Plant {
    season: @season,
    start: ruler.ms(@start),
    line: ruler.rota(@line),
    positions: @positions.map(position => Int(position)),
    suppliers: @suppliers.map(drawn => Supplier {
      rota: ruler.rota(drawn.rota),
      lead_minutes: ruler.ms(drawn.lead_ticks) / 60_000,
      truck: drawn.truck.map(truck => TruckKind {
        places: truck.places,
        loading_minutes: ruler.ms(truck.loading_ticks) / 60_000,
      }),
      slot_minutes: drawn.slot.map(index => slot_lengths[index]),
    }),
    parts: @parts.map(drawn => Part {
      station: drawn.station,
      supplier: drawn.supplier,
      rack_size: drawn.more_cars + 1,
      rack_places: drawn.more_places + 1,
      lists_variants: drawn.lists_variants,
      needs: copy drawn.needs[..],
    }),
  }

  (plant, ruler.pauses(@stoppages))
}

fn time_text(season: Season, at: Int) -> Text {
  time.format_ms(Moment.from_ms(season.saturday_ms + at))
}

fn clock_text(clock: Int) -> Text { "{time.TimeOfDay.from_ms_since_midnight(clock % day_ms)}" }

fn period_json(period: Period, write: fn(Int) -> Text) -> Text {
  "\"from\": \"{write(period.from)}\", \"to\": \"{write(period.to)}\""
}

fn shutdowns_json(season: Season, rota: Rota) -> Text {
  entries = rota.shutdowns.map(period => "\{{period_json(period, at => time_text(season, at))}}")
  "[{entries.join(",")}]"
}

fn shifts_json(rota: Rota, has_takts: Bool) -> Text {
  names = ["sat", "sun", "mon", "tue", "wed", "thu", "fri"]
  var shifts = List<Text>()
  for turn in rota.turns {
    var days = List<Text>()
    for day, name in names {
      if turn.works_on(day) { days.push("\"{name}\"") }
    }

    hours = period_json(turn.hours, clock_text)
    pause = period_json(turn.pause, clock_text)
    breaks = if turn.pause.from == turn.pause.to { "" } else { ", \"breaks\": [\{{pause}}]" }
    takt = if has_takts { ", \"takt_seconds\": {turn.pace.text}" } else { "" }
    shifts.push("\{\"days\": [{days.join(",")}], {hours}{breaks}{takt}}")
  }

  "[{shifts.join(",")}]"
}

// A JSON list with an object for each item, whose name is `prefix` and its index.
fn named_json<T>(prefix: Str, items: [T], fields: fn(T) -> Text) -> Text {
  entries = List.filled_by(items.size, at => "\{\"name\": \"{prefix}{at}\", {fields(items[at])}}")
  "[{entries.join(",")}]"
}

// A field is left out if it has its default.
fn optional_json(name: Str, value: Int, if_left_out: Int) -> Text {
  if value == if_left_out { "" } else { ", \"{name}\": {value}" }
}

fn truck_json(truck: TruckKind?) -> Text {
  kind = truck else return ""
  loading = optional_json("loading_minutes", kind.loading_minutes, 0)
  ", \"truck\": \{\"places\": {kind.places}{loading}}"
}

fn supplier_json(season: Season, supplier: Supplier) -> Text {
  slots = supplier.slot_minutes.map(minutes => ", \"slot_minutes\": {minutes}") else ""
  """
    "lead_minutes": {supplier.lead_minutes}{slots},
    "hours": {shifts_json(supplier.rota, false)},
    "shutdowns": {shutdowns_json(season, supplier.rota)}{truck_json(supplier.truck)}
    """
}

fn part_json(part: Part) -> Text {
  variants = if part.lists_variants { `, "variants": ["blue", "unused", "red"]` } else { "" }
  """
    "station": "station{part.station}",
    "supplier": "supplier{part.supplier}",
    "rack_size": {part.rack_size}{optional_json("rack_places", part.rack_places, 1)}{variants}
    """
}

pub fn plan_json(plant: Plant) -> Text {
  season = plant.season
  """
    \{
      "line": \{
        "start": "{time_text(season, plant.start)}",
        "shifts": {shifts_json(plant.line, true)},
        "shutdowns": {shutdowns_json(season, plant.line)}
      },
      "stations": {named_json("station", plant.positions, position => "\"position\": {position}")},
      "suppliers": {named_json("supplier", plant.suppliers, each => supplier_json(season, each))},
      "parts": {named_json("part", plant.parts, part_json)}
    }
    """
}

// The columns aren't in the plan's order.
pub fn cars_csv(plant: Plant) -> Text {
  var text = "car,part2,part0,part1\n"
  for car in 0..car_count {
    cells = [2, 0, 1].map(part => plant.parts[part].needs[car]?.name else "")
    text.add("car{car},{cells.join(",")}\n")
  }

  text
}

pub fn stop_times(season: Season, stoppages: [Period]) -> List<Text> {
  stoppages.map(stop => "{time_text(season, stop.from)} {time_text(season, stop.to)}")
}

pub fn stop_options(season: Season, stoppages: [Period]) -> Text {
  stop_times(season, stoppages).map(times => "--stop {times}").join(" ")
}
