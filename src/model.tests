// A plain model of a plant, for tests to compare the program with. It has its own clock changes and
// arithmetic, and calls none of the program's code.
//
// All times are in milliseconds from midnight UTC at the start of a Saturday, which is day 0.

import time

pub const hour_ms = 60 * 60 * 1000
pub const day_ms = 24 * hour_ms

// The clocks change at this time, if at all.
const change_ms = 25 * hour_ms

pub table Season | saturday_ms: Int  | hours_ahead_before: Int | hours_ahead_after: Int {
  summer         | 1_814_572_800_000 | 2                       | 2  // 3 July 2027
  spring         | 1_806_105_600_000 | 1                       | 2  // 27 March 2027
  autumn         | 1_824_854_400_000 | 2                       | 1  // 30 October 2027
}

// Every takt divides this.
const beat = 151_351_200_000

pub table Pace | takt_ms: Int | text: Str {
  half         | 450_000      | "450"
  whole        | 900_000      | "900"
  slow         | 1_350_000    | "1350"
  odd          | 700_700      | "700.7"
  fast         | 57_600       | "57.6"
}

pub type Variant = red | blue

pub data Period { from: Int, to: Int }

// A shift. Its `hours` and its `pause`, which may be empty, are clock times counted from a
// midnight. A `day_off` above 6 means that there's none.
pub data Turn { hours: Period, pause: Period, pace: Pace, day_off: Int }

pub data Rota { turns: List<Turn>, shutdowns: List<Period> }

pub data TruckKind { places: Int, loading_minutes: Int }

pub data Supplier { rota: Rota, lead_minutes: Int, truck: TruckKind?, slot_minutes: Int? }

// The hours of the supplier with this index miss every mark.
pub data NoMark { supplier: Int }

// `station` and `supplier` are indexes into the plant's lists, and `needs` has an item for each
// car. A list of variants has all that the cars need, so it changes no answer.
pub data Part {
  station: Int,
  supplier: Int,
  rack_size: Int,
  rack_places: Int,
  lists_variants: Bool,
  needs: List<Variant?>,
}

pub const car_count = 8

// `positions` has each station's, in any order.
pub data Plant {
  season: Season,
  start: Int,
  line: Rota,
  positions: List<Int>,
  suppliers: List<Supplier>,
  parts: List<Part>,
}

pub data Rack { part: Int, variant: Variant, number: Int, cars: List<Int>, needed: Int }

pub data Truck { supplier: Int, number: Int, racks: List<Rack>, places: Int, dispatch: Int }

fn Period.has(self, at: Int) -> Bool { @from <= at < @to }

fn Period.length(self) -> Int { @to - @from }

pub fn Turn.works_on(self, day: Int) -> Bool { day.floor_mod(7) != @day_off }

// The latest time that the clocks have shown so far.
fn Season.clock(self, at: Int) -> Int {
  if at < change_ms { return at + @hours_ahead_before * hour_ms }
  max(at + @hours_ahead_after * hour_ms, change_ms - 1 + @hours_ahead_before * hour_ms)
}

// The shift that's working in the millisecond that begins at `at`.
fn Rota.working(self, season: Season, at: Int) -> Turn? {
  if @shutdowns.any(shutdown => shutdown.has(at)) { return none }

  clock = season.clock(at)
  for turn in @turns {
    into = (clock - turn.hours.from).floor_mod(day_ms)
    if into >= turn.hours.length() { continue }

    began = clock - into
    break_begins = began + turn.pause.from - turn.hours.from
    is_break = season.clock(at - turn.pause.length()) < break_begins <= clock
    if turn.works_on(began.floor_div(day_ms)) and not is_break { return turn }
  }

  none
}

// Times of day at which work may begin or end, in order. The model steps from each to the next, so
// it does no harm that most days need only a few of them.
fn Rota.edges(self) -> List<Int> {
  var edges: List<Int> = [0, change_ms]
  for shutdown in @shutdowns { edges.extend([shutdown.from, shutdown.to]) }
  for turn in @turns {
    edges.push(change_ms + turn.pause.length())
    for clock in [turn.hours.from, turn.hours.to, turn.pause.from, turn.pause.to] {
      edges.extend([clock - hour_ms, clock - 2 * hour_ms])
    }
  }

  edges.map(edge => edge.floor_mod(day_ms)).sorted()
}

fn edge_after(edges: [Int], at: Int) -> Int {
  into_day = at.floor_mod(day_ms)
  at - into_day + (edges.first_where(edge => edge > into_day) else day_ms)
}

fn edge_before(edges: [Int], at: Int) -> Int {
  into_day = (at - 1).floor_mod(day_ms)
  at - 1 - into_day + (edges.last_where(edge => edge <= into_day) else panic("0 is an edge"))
}

pub fn Plant.stopped(self, stoppages: [Period]) -> Plant {
  Plant { ..self, line: Rota { ..@line, shutdowns: @line.shutdowns + stoppages } }
}

// What's left of the stoppages once the line's shutdowns are taken out, one after another.
pub fn Plant.pieces(self, stoppages: [Period]) -> List<Period> {
  var left = copy stoppages
  for shutdown in @line.shutdowns {
    left = left.flat_map(
      piece => [
        Period { from: piece.from, to: min(piece.to, shutdown.from) },
        Period { from: max(piece.from, shutdown.to), to: piece.to },
      ].filter(side => side.length() > 0)
    )
  }

  left
}

// Whether the line would have worked at some time in this period.
fn Plant.works_in(self, period: Period) -> Bool {
  edges = @line.edges()
  var at = max(period.from, @start)
  while at < period.to {
    if @line.working(@season, at) is not none { return true }
    at = edge_after(edges, at)
  }

  false
}

// Of several that are furthest, this is the last in the plan.
pub fn Plant.furthest_station(self) -> Int {
  @positions.find_last_where(position => position == @positions.max()) else panic("there's one")
}

pub fn Plant.arrival(self, car: Int, station: Int) -> Int {
  var left = (car + @positions[station]) * beat, at = @start
  if left == 0 { return at }

  edges = @line.edges()
  loop {
    next = edge_after(edges, at)
    if @line.working(@season, at) is some(turn) {
      speed = beat / turn.pace.takt_ms
      if left <= speed * (next - at) { return at + left.ceil_div(speed) }
      left -= speed * (next - at)
    }

    at = next
  }
}

// The stoppages that get a warning.
pub fn Plant.idle(self, stoppages: [Period]) -> List<Period> {
  end = @stopped(stoppages).arrival(car_count - 1, @furthest_station())
  stoppages.filter(stoppage => not @works_in(Period { ..stoppage, to: min(stoppage.to, end) }))
}

// The last moment in the supplier's hours that has this much working time left before `until`.
fn Supplier.last_with(self, minutes: Int, season: Season, until: Int) -> Int {
  var left = minutes * 60_000, at = until
  if left == 0 and @rota.working(season, at) is not none { return at }

  edges = @rota.edges()
  loop {
    previous = edge_before(edges, at)
    if @rota.working(season, previous) is not none {
      if left <= at - previous { return at - left }
      left -= at - previous
    }

    at = previous
  }
}

fn Rota.is_open(self, season: Season, at: Int) -> Bool {
  @working(season, at) is not none or @working(season, at - 1) is not none
}

// Steps back a mark at a time until the supplier is open. Days 14 to 20 are an ordinary week.
fn Supplier.rounded(self, season: Season, at: Int) -> Int? {
  minutes = @slot_minutes else return at
  step = minutes * 60_000
  var mark = at.floor_div(hour_ms) * hour_ms
  while mark + step <= at { mark += step }
  if @rota.is_open(season, mark) { return mark }

  var usual = 14 * day_ms
  while not @rota.is_open(season, usual) {
    usual += step
    if usual == 21 * day_ms { return none }
  }

  while not @rota.is_open(season, mark) { mark -= step }
  mark
}

// Every rack, by part and then by first car.
fn Plant.racks(self) -> List<Rack> {
  var found = List<Rack>()
  for index, part in @parts {
    for variant in Variant.all {
      alike = List.filled_by(car_count, car => car).filter(car => part.needs[car] == variant)
      var number = 0
      for cars in alike.chunks(part.rack_size) {
        number += 1
        needed = @arrival(cars[0], part.station)
        found.push(Rack { part: index, variant, number, cars: copy cars, needed })
      }
    }
  }

  found.sorted_by(rack => (rack.part, rack.cars[0]))
}

fn Plant.places(self, racks: [Rack]) -> Int { racks.sum(rack => @parts[rack.part].rack_places) }

// Each of the supplier's trucks takes as many of the waiting racks as it can, from the front. It's
// timed for those racks alone.
pub fn Plant.loaded_trucks(self, supplier: Int) -> List<Truck> {
  var waiting = @racks()
    .filter(rack => @parts[rack.part].supplier == supplier)
    .sorted_by(rack => (rack.cars[0] + @positions[@parts[rack.part].station], rack.part))
  sender = @suppliers[supplier]
  var found = List<Truck>()
  while not waiting.is_empty() {
    var count = 1
    if sender.truck is some(kind) {
      count = waiting.size
      while @places(waiting[..count]) > kind.places { count -= 1 }
    }

    racks = copy waiting[..count]
    dispatch = racks.map(rack => sender.last_with(sender.lead_minutes, @season, rack.needed)).min()
      else panic("a truck has a rack")
    found.push(Truck { supplier, number: found.size + 1, places: @places(racks), racks, dispatch })
    waiting.remove_range(0, count)
  }

  found
}

fn Plant.trucks(self, supplier: Int) -> List<Truck> {
  sender = @suppliers[supplier]
  var found = @loaded_trucks(supplier)

  // A truck has to leave time to load each later one, and all those between them.
  for index in reverse 0..found.size {
    for later in index + 1..found.size {
      minutes = (later - index) * (sender.truck?.loading_minutes else 0)
      in_time = sender.last_with(minutes, @season, found[later].dispatch)
      found[index].dispatch = min(found[index].dispatch, in_time)
    }

    found[index].dispatch = sender.rounded(@season, found[index].dispatch)
      else fail NoMark { supplier }
  }

  found
}

pub fn Plant.all_trucks(self) -> List<Truck> {
  var found = List<Truck>()
  for supplier, _ in @suppliers { found.append(@trucks(supplier)) }
  found
}

// The rest is what each command should print. Everything is named by its kind and its index.

fn Season.printed(self, at: Int) -> Text {
  hours = if at < change_ms { @hours_ahead_before } else { @hours_ahead_after }
  as_if_utc = time.format_ms(Moment.from_ms(@saturday_ms + at + hours * hour_ms))
  "{as_if_utc[..10]} {as_if_utc[11..23]}+0{hours}:00"
}

pub fn Plant.arrivals_report(self) -> List<Text> {
  stations = List.filled_by(@positions.size, index => index).sorted_by(index => @positions[index])
  var lines: List<Text> = ["car,station,position,arrival"]
  for car in 0..car_count {
    for station in stations {
      arrival = @season.printed(@arrival(car, station))
      lines.push("car{car},station{station},{@positions[station]},{arrival}")
    }
  }

  lines
}

const rack_headings = "supplier,part,variant,rack,quantity,first_car,station"

fn Plant.rack_cells(self, rack: Rack) -> Text {
  part = @parts[rack.part]
  "supplier{part.supplier},part{rack.part},{rack.variant.name},{rack.number},{rack.cars.size},"
    + "car{rack.cars[0]},station{part.station}"
}

// Each rack, with its truck's dispatch time.
fn Plant.racks_as_they_leave(self) -> List<(Rack, Int)> {
  @all_trucks()
    .flat_map(truck => truck.racks.map(rack => (rack, truck.dispatch)))
    .sorted_by(((rack, dispatch)) => (dispatch, rack.part, rack.cars[0]))
}

pub fn Plant.racks_report(self) -> List<Text> {
  var lines: List<Text> = ["{rack_headings},needed,dispatch"]
  for (rack, dispatch) in @racks_as_they_leave() {
    times = "{@season.printed(rack.needed)},{@season.printed(dispatch)}"
    lines.push("{@rack_cells(rack)},{times}")
  }

  lines
}

fn Plant.trucks_as_they_leave(self) -> List<Truck> {
  @all_trucks().sorted_by(truck => (truck.dispatch, truck.supplier, truck.number))
}

fn Truck.cells(self) -> Text { "supplier{@supplier},{@number},{@racks.size},{@places}" }

pub fn Plant.trucks_report(self) -> List<Text> {
  var lines: List<Text> = ["supplier,truck,racks,places,needed,dispatch"]
  for truck in @trucks_as_they_leave() {
    times = "{@season.printed(truck.racks[0].needed)},{@season.printed(truck.dispatch)}"
    lines.push("{truck.cells()},{times}")
  }

  lines
}

pub fn Plant.loads_report(self) -> List<Text> {
  var lines: List<Text> = [
    "supplier,truck,part,variant,rack,quantity,first_car,station,needed,dispatch",
  ]
  for truck in @trucks_as_they_leave() {
    for rack in truck.racks {
      times = "{@season.printed(rack.needed)},{@season.printed(truck.dispatch)}"
      lines.push("{@rack_cells(rack).replace(",part", ",{truck.number},part")},{times}")
    }
  }

  lines
}

pub fn Plant.changes_report(self, stoppages: [Period]) -> List<Text> {
  after = @stopped(stoppages).racks_as_they_leave()
  var lines: List<Text> = ["{rack_headings},old_dispatch,new_dispatch,note"]
  for (rack, dispatch) in @racks_as_they_leave() {
    (_, moved) = after.first_where(
      ((other, _)) => other.part == rack.part and other.cars == rack.cars
    ) else panic("a stoppage doesn't change the packing")
    if moved == dispatch { continue }

    lines.push("{@rack_cells(rack)},{@change_cells(dispatch, moved, stoppages)}")
  }

  lines
}

pub fn Plant.truck_changes_report(self, stoppages: [Period]) -> List<Text> {
  after = @stopped(stoppages).all_trucks()
  var lines: List<Text> = ["supplier,truck,racks,places,old_dispatch,new_dispatch,note"]
  for truck in @trucks_as_they_leave() {
    moved = after.first_where(other => other.cells() == truck.cells())
      else panic("a stoppage doesn't change the loading")
    if moved.dispatch == truck.dispatch { continue }

    lines.push("{truck.cells()},{@change_cells(truck.dispatch, moved.dispatch, stoppages)}")
  }

  lines
}

fn Plant.change_cells(self, dispatch: Int, moved: Int, stoppages: [Period]) -> Text {
  halts = @pieces(stoppages).filter(piece => @works_in(piece))
  was_due = halts.all(halt => dispatch < halt.from)
  note = if was_due { "due out before the stoppage" } else { "" }
  "{@season.printed(dispatch)},{@season.printed(moved)},{note}"
}
