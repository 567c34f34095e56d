// Generates plants for the model, and writes them as the program's input.

import time
import ./model { Pace, Period, Plant, Rota, Season, Turn, Variant, day_ms }

// Times are drawn in ticks of a quarter of an hour, so that they often coincide. Each is then
// shortened by a trim, so that they also fall anywhere else, or just a millisecond apart.
const tick_ms = 15 * 60 * 1000

type Trim = Int where 0 <= it <= 600_000
type UpTo3 = Int where 0 <= it <= 3
type UpTo26 = Int where 0 <= it <= 26
type TickOfDay = Int where 0 <= it < 96

// A shift is at most 32 ticks long with its gap, so that three fit in a day.
data DrawnTurn {
  gap: UpTo3,
  before_break: UpTo3,
  break_ticks: UpTo3,
  rest: UpTo26,
  pace: Pace,
  day_off: UpTo26,
} where gap + before_break + break_ticks + rest < 32

data DrawnPause { from: TickOfDay, length: UpTo26 }
data DrawnRota { first_tick: TickOfDay, turns: [DrawnTurn; 3], shutdown: DrawnPause }

// With no `trims`, everything begins and ends on a quarter of an hour.
pub type Drawn {
  season: Season,
  start: TickOfDay,
  line: DrawnRota,
  supplier: DrawnRota,
  lead_ticks: UpTo26,
  position: UpTo26,
  more_slots: UpTo3,
  cars: [Variant?; 8],
  stoppage: DrawnPause,
  trims: [Trim; 7]?,
}

// Turns ticks into milliseconds, using each of the trims in turn.
type Ruler { trims: [Trim; 7], used: Int = 0 }

fn Ruler.ms(edit self, ticks: Int) -> Int {
  @used += 1
  max(ticks * tick_ms - @trims[@used % @trims.size], 0)
}

// Pauses begin from noon on Saturday, so that they can meet the clock change.
fn Ruler.pause(edit self, drawn: DrawnPause) -> Period {
  from = @ms(drawn.from + 48)
  Period { from, to: from + @ms(drawn.length + 1) }
}

fn Ruler.rota(edit self, drawn: DrawnRota) -> Rota {
  var turns = List<Turn>(), ends = @ms(drawn.first_tick)
  for turn in drawn.turns {
    begins = ends + @ms(turn.gap)
    break_begins = begins + @ms(turn.before_break)
    break_ends = break_begins + @ms(turn.break_ticks)
    ends = break_ends + @ms(turn.rest + 1)
    turns.push(Turn {
      hours: Period { from: begins, to: ends },
      pause: Period { from: break_begins, to: break_ends },
      pace: turn.pace,
      day_off: turn.day_off,
    })
  }

  Rota { turns, shutdowns: [@pause(drawn.shutdown)] }
}

pub fn Drawn.plant_and_stoppages(self) -> (Plant, List<Period>) {
  var ruler = Ruler { trims: @trims else [0; 7] }
  plant = Plant {
    season: @season,
    start: ruler.ms(@start),
    line: ruler.rota(@line),
    supplier: ruler.rota(@supplier),
    lead_minutes: ruler.ms(@lead_ticks) / 60_000,
    position: @position,
    rack_size: @more_slots + 1,
    cars: copy @cars[..],
  }

  (plant, [ruler.pause(@stoppage)])
}

pub fn time_text(season: Season, at: Int) -> Text {
  time.format_ms(Moment.from_ms(season.saturday_ms + at))
}

fn clock_text(clock: Int) -> Text { "{time.TimeOfDay.from_ms_since_midnight(clock % day_ms)}" }

fn period_json(period: Period, write: fn(Int) -> Text) -> Text {
  "\"from\": \"{write(period.from)}\", \"to\": \"{write(period.to)}\""
}

fn shutdowns_json(season: Season, rota: Rota) -> Text {
  entries = rota.shutdowns.map(period => "\{{period_json(period, at => time_text(season, at))}}")
  "[{entries.join(",")}]"
}

fn shifts_json(rota: Rota, has_takts: Bool) -> Text {
  names = ["sat", "sun", "mon", "tue", "wed", "thu", "fri"]
  var shifts = List<Text>()
  for turn in rota.turns {
    var days = List<Text>()
    for day, name in names {
      if turn.works_on(day) { days.push("\"{name}\"") }
    }

    hours = period_json(turn.hours, clock_text)
    pause = period_json(turn.pause, clock_text)
    breaks = if turn.pause.from == turn.pause.to { "" } else { ", \"breaks\": [\{{pause}}]" }
    takt = if has_takts { ", \"takt_seconds\": {turn.pace.text}" } else { "" }
    shifts.push("\{\"days\": [{days.join(",")}], {hours}{breaks}{takt}}")
  }

  "[{shifts.join(",")}]"
}

pub fn plan_json(plant: Plant) -> Text {
  """
    \{
      "line": \{
        "start": "{time_text(plant.season, plant.start)}",
        "shifts": {shifts_json(plant.line, true)},
        "shutdowns": {shutdowns_json(plant.season, plant.line)}
      },
      "stations": [\{"name": "s", "position": {plant.position}}],
      "suppliers": [\{
        "name": "u",
        "lead_minutes": {plant.lead_minutes},
        "hours": {shifts_json(plant.supplier, false)},
        "shutdowns": {shutdowns_json(plant.season, plant.supplier)}
      }],
      "parts": [\{"name": "p", "station": "s", "supplier": "u", "rack_size": {plant.rack_size}}]
    }
    """
}

pub fn cars_csv(plant: Plant) -> Text {
  var text = "car,p\n"
  for car, variant in plant.cars { text.add("{car},{variant?.name else ""}\n") }
  text
}
