// Compares the whole calculation with a plain model, which steps through time a quarter of an hour
// at a time. It has its own clock changes and arithmetic, and calls none of the program's code.

import time
import ./build_order
import ./plan
import ./spans { Span }

const tick_ms = 15 * 60 * 1000
const day_ticks = 96

// A tick is a quarter of an hour, and tick 0 is midnight UTC at the start of a Saturday. The clocks
// change at tick 100, if at all.
table Season | saturday_ms: Int  | ticks_ahead_before: Int | ticks_ahead_after: Int {
  summer     | 1_814_572_800_000 | 8                       | 8  // 3 July 2027
  spring     | 1_806_105_600_000 | 4                       | 8  // 27 March 2027
  autumn     | 1_824_854_400_000 | 8                       | 4  // 30 October 2027
}

// Every takt divides this.
const beat = 151_351_200_000

table Pace | takt_ms: Int | text: Str {
  half     | 450_000      | "450"
  whole    | 900_000      | "900"
  slow     | 1_350_000    | "1350"
  odd      | 700_700      | "700.7"
  fast     | 57_600       | "57.6"
}

type UpTo3 = Int where 0 <= it <= 3
type UpTo26 = Int where 0 <= it <= 26
type TickOfDay = Int where 0 <= it < day_ticks
type Variant = red | blue

// A shift is at most 32 ticks long with its gap, so that three fit in a day.
data Turn {
  gap: UpTo3,
  before_break: UpTo3,
  break_ticks: UpTo3,
  rest: UpTo26,
  pace: Pace,
  day_off: UpTo26,
} where gap + before_break + break_ticks + rest < 32

data Pause { from: TickOfDay, length: UpTo26 }
data Rota { first_tick: TickOfDay, turns: [Turn; 3], shutdown: Pause }

data World {
  season: Season,
  start: TickOfDay,
  line: Rota,
  supplier: Rota,
  lead_ticks: UpTo26,
  position: UpTo26,
  more_slots: UpTo3,
  cars: [Variant?; 8],
  stoppage: Pause,
}

fn Turn.length(self) -> Int { @before_break + @break_ticks + @rest + 1 }

// Day 0 is Saturday. A `day_off` above 6 means that there's none.
fn Turn.works_on(self, day: Int) -> Bool { day.floor_mod(7) != @day_off }

// Pauses begin from noon on Saturday, so that they can meet the clock change.
fn Pause.first(self) -> Int { @from + 48 }

fn Pause.has(self, tick: Int) -> Bool { @first() <= tick <= @first() + @length }

fn World.ms(self, tick: Int) -> Int { @season.saturday_ms + tick * tick_ms }

// The latest time that the clocks have shown so far, in ticks from Saturday's midnight.
fn World.clock(self, tick: Int) -> Int {
  if tick < 100 { return tick + @season.ticks_ahead_before }
  max(tick + @season.ticks_ahead_after, 99 + @season.ticks_ahead_before)
}

// Calls `visit` with each shift, and the clock time at which it begins, counted from a midnight.
fn Rota.each_turn(self, visit: fn(Turn, Int)) {
  var begins: Int = @first_tick
  for turn in @turns {
    visit(turn, begins + turn.gap)
    begins += turn.gap + turn.length()
  }
}

fn World.turn_working(self, rota: Rota, tick: Int) -> Turn? {
  if rota.shutdown.has(tick) { return none }

  var working: Turn? = none
  rota.each_turn((turn, begins) => {
    into = (@clock(tick) - begins).floor_mod(day_ticks)
    began = @clock(tick) - into
    break_begins = began + turn.before_break
    is_break = @clock(tick - turn.break_ticks) < break_begins <= @clock(tick)
    if into < turn.length() and turn.works_on(began.floor_div(day_ticks)) and not is_break {
      working = turn
    }
  })

  working
}

fn World.model_arrival(self, car: Int, is_stopped: Bool) -> Int {
  var left = (car + @position) * beat, tick: Int = @start
  if left == 0 { return @ms(tick) }

  loop {
    if @turn_working(@line, tick) is some(turn) and not (is_stopped and @stoppage.has(tick)) {
      speed = beat / turn.pace.takt_ms
      if left <= speed * tick_ms { return @ms(tick) + left.ceil_div(speed) }
      left -= speed * tick_ms
    }

    tick += 1
  }
}

fn World.model_dispatch(self, needed: Int) -> Int {
  var left = @lead_ticks * tick_ms, tick = (needed - @ms(0)) / tick_ms
  loop {
    if @turn_working(@supplier, tick) is not none {
      end = min(needed, @ms(tick + 1))
      if end - left >= @ms(tick) { return end - left }
      left -= end - @ms(tick)
    }

    tick -= 1
  }
}

// Each rack's first car, and when it's needed and dispatched.
fn World.model_racks(self, is_stopped: Bool) -> List<(Int, Int, Int)> {
  var found = List<(Int, Int, Int)>()
  for car, variant in @cars {
    alike_ahead = @cars[..car].count(other => other == variant)
    if variant is none or alike_ahead % (@more_slots + 1) != 0 { continue }
    needed = @model_arrival(car, is_stopped)
    found.push((car, needed, @model_dispatch(needed)))
  }

  found
}

// The rest writes the world as the program's input.

fn clock_json(ticks: Int) -> Text {
  "\"{(ticks / 4 % 24).zero_pad(2)}:{(ticks % 4 * 15).zero_pad(2)}\""
}

fn World.time_json(self, tick: Int) -> Text { "\"{time.format(Moment.from_ms(@ms(tick)))}\"" }

fn range_json(from: Str, to: Str) -> Text { "\"from\": {from}, \"to\": {to}" }

fn World.shutdowns_json(self, pause: Pause) -> Text {
  range = range_json(@time_json(pause.first()), @time_json(pause.first() + pause.length + 1))
  "\"shutdowns\": [\{{range}}]"
}

fn Rota.shifts_json(self, has_takts: Bool) -> Text {
  names = ["sat", "sun", "mon", "tue", "wed", "thu", "fri"]
  var shifts = List<Text>()
  @each_turn((turn, begins) => {
    var days = List<Text>()
    for day, name in names {
      if turn.works_on(day) { days.push("\"{name}\"") }
    }

    hours = range_json(clock_json(begins), clock_json(begins + turn.length()))
    pause = begins + turn.before_break
    pause_range = range_json(clock_json(pause), clock_json(pause + turn.break_ticks))
    breaks = if turn.break_ticks == 0 { "" } else { ", \"breaks\": [\{{pause_range}}]" }
    takt = if has_takts { ", \"takt_seconds\": {turn.pace.text}" } else { "" }
    shifts.push("\{\"days\": [{days.join(",")}], {hours}{breaks}{takt}}")
  })

  "[{shifts.join(",")}]"
}

fn World.plan_json(self) -> Text {
  """
    \{
      "line": \{
        "start": {@time_json(@start)},
        "shifts": {@line.shifts_json(true)},
        {@shutdowns_json(@line.shutdown)}
      },
      "stations": [\{"name": "s", "position": {@position}}],
      "suppliers": [\{
        "name": "u",
        "lead_minutes": {@lead_ticks * 15},
        "hours": {@supplier.shifts_json(false)},
        {@shutdowns_json(@supplier.shutdown)}
      }],
      "parts": [\{"name": "p", "station": "s", "supplier": "u", "rack_size": {@more_slots + 1}}]
    }
    """
}

fn World.cars_csv(self) -> Text {
  var text = "car,p\n"
  for car, variant in @cars { text.add("{car},{variant?.name else ""}\n") }
  text
}

// Returns the program's racks, once its arrivals and racks have matched the model's.
fn World.checked_calls(self, is_stopped: Bool) -> List<Call> {
  the_plan = plan.read(@plan_json())
  order = build_order.read(@cars_csv(), ["p"])
  stop = Span { from: @ms(@stoppage.first()), to: @ms(@stoppage.first() + @stoppage.length + 1) }
  stoppages: List<Span> = if is_stopped { [stop] } else { [] }
  times = Timetable.new(the_plan, @cars.size, stoppages)
  for car in 0..@cars.size {
    expect times.arrival(car, the_plan.stations[0]) == @model_arrival(car, is_stopped)
  }

  found = calls(the_plan, order, times)
  expect found.map(call => (call.rack.cars[0], Int(call.needed), Int(call.dispatch)))
    == @model_racks(is_stopped)
  found
}

test "every time agrees with the model, and a stoppage makes none earlier" (world: World) {
  before = world.checked_calls(false)
  after = world.checked_calls(true)
  for index, call in after {
    expect call.rack == before[index].rack
    expect call.needed >= before[index].needed and call.dispatch >= before[index].dispatch
  }
}
