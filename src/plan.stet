// Reads and checks the plan: the line, its stations, the suppliers and their parts.

import format { Flat }
import json { Json }
import ./calendar { Calendar, Shift }
import ./german_time
import ./line { Takt }
import ./name { Name }
import ./racks { RackSize }
import ./refusal { mistake }
import ./spans { Instant, Span }
import ./text_file

// `takts` has the takt of each of the calendar's shifts. The stations are in line order.
pub data Plan {
  start: Instant,
  calendar: Calendar,
  takts: List<Takt>,
  stations: List<Station>,
  suppliers: List<Supplier>,
  parts: List<Part>,
}
  where (every station in stations { station.position <= stations[stations.size - 1].position })
    and every part in parts {
      suppliers.get(part.supplier)?.truck is not some(truck) or part.rack_places <= truck.places
    }

pub spec fn Plan.differs_only_in_slots(self, other: Plan) -> Bool {
  identical(
    (@start, @calendar, @takts, @stations, @parts),
    (other.start, other.calendar, other.takts, other.stations, other.parts),
  )
    and @suppliers.size == other.suppliers.size
    and every index, supplier in @suppliers {
      identical(supplier, Supplier { ..other.suppliers[index], slot_ms: supplier.slot_ms })
    }
}

pub data Station { name: Name, position: Position }

// `truck` is none if the supplier sends each rack alone, and `slot_ms` is none if its times aren't
// rounded.
pub data Supplier {
  name: Name,
  lead_ms: Int,
  calendar: Calendar,
  truck: TruckKind?,
  slot_ms: SlotMs?,
}

// The loading time may be too long for an Int, since any will do for a supplier's only truck.
pub data TruckKind { places: Places, loading_ms: i128 }

pub spec fn Supplier.loading_ms(self) -> Int {
  if @truck is some(kind) { kind.loading_ms } else { 0 }
}

// Marks count from each full hour of UTC. Without slots, any time is one.
pub spec fn Supplier.is_mark(self, at: Int) -> Bool {
  @slot_ms is not some(slot_ms) or at.floor_mod(1h.ms()) % slot_ms == 0
}

// `supplier` is an index into the plan's suppliers. `variants` is none if the part takes any.
pub data Part {
  name: Name,
  station: Station,
  supplier: Int,
  rack_size: RackSize,
  rack_places: Places,
  variants: Set<Text>?,
}

pub spec fn Part.has_variant(self, variant: Text) -> Bool {
  @variants is not some(listed) or listed.has(variant)
}

const minute_ms = 60_000
const hour_ms = 60 * minute_ms

pub type Places = Int where it >= 1
pub type SlotMs = Int where 1 <= it <= hour_ms and hour_ms % it == 0
type LoadingMinutes = Int where it >= 0
type SlotMinutes = Int where 1 <= it <= 60 and 60 % it == 0, "must be 1 or more, and divide 60"

// These upper limits only rule out overflow. Anything larger takes more than 10,000 years.
type Position = Int where 0 <= it <= 1_000_000_000_000_000_000
type LeadMinutes = Int where 0 <= it <= 10_000_000_000

// The file's own form. A `note` is for the planner, and isn't used.
data PlanFile is Json {
  line: LineEntry,
  stations: List<Station>,
  suppliers: List<SupplierEntry> = [],
  parts: List<PartEntry> = [],
}

data LineEntry { start: Text, shifts: List<ShiftEntry>, shutdowns: List<ShutdownEntry> = [] }
data ShiftEntry { shift: Flat<Shift>, takt_seconds: Takt, note: Text = "" }
data ShutdownEntry { from: Text, to: Text, note: Text = "" }

data PartEntry {
  name: Name,
  station: Name,
  supplier: Name,
  rack_size: RackSize,
  rack_places: Places = 1,
  variants: List<Name>?,
}

// A null list is refused, as the plan's others are, and doesn't let every variant through.
PartEntry is Json { null_is_none = false }

data SupplierEntry {
  name: Name,
  lead_minutes: LeadMinutes,
  hours: List<Shift>,
  shutdowns: List<ShutdownEntry> = [],
  truck: TruckEntry?,
  slot_minutes: SlotMinutes?,
}

SupplierEntry is Json { null_is_none = false }

data TruckEntry { places: Places, loading_minutes: LoadingMinutes = 0 }

pub fn read(bytes: [u8]) -> Plan {
  text = text_file.decode(bytes)
  file = json.decode_strict<PlanFile>(text) catch e { fail mistake("{e}") }

  if file.stations.is_empty() { fail mistake("stations: there has to be at least one") }
  check_unique("stations", file.stations.map(station => station.name))
  check_unique("suppliers", file.suppliers.map(supplier => supplier.name))
  check_unique("parts", file.parts.map(part => part.name))

  shifts = file.line.shifts.map(entry => entry.shift.value)
  shutdowns = read_shutdowns("line.shutdowns", file.line.shutdowns)

  // allow(slow-guard): the stations are only checked once.
  Plan {
    start: read_time("line.start", file.line.start),
    calendar: read_calendar("line.shifts", shifts, shutdowns),
    takts: file.line.shifts.map(entry => entry.takt_seconds),
    stations: file.stations.sorted_by(station => station.position),
    suppliers: file.suppliers.map(entry => read_supplier(entry)),
    parts: file.parts.map(entry => read_part(entry, file)),
  }
}

// `place` says where the times were written, for a message.
pub fn read_span(place: Str, from_text: Str, to_text: Str) -> Span {
  from = read_time(place, from_text)
  to = read_time(place, to_text)
  if from >= to { fail mistake("{place}: has to end after it begins") }
  Span { from, to }
}

fn read_time(place: Str, text: Str) -> Instant {
  german_time.parse(text) catch bad { fail mistake("{place}: \"{text}\" {bad.message}") }
}

fn read_shutdowns(place: Str, entries: [ShutdownEntry]) -> List<Span> {
  var shutdowns = List<Span>()
  for index, entry in entries {
    shutdowns.push(read_span("{place}[{index}]", entry.from, entry.to))
  }

  shutdowns
}

fn read_calendar(place: Str, take shifts: List<Shift>, take shutdowns: List<Span>) -> Calendar {
  if shifts.is_empty() { fail mistake("{place}: there has to be at least one shift") }

  Calendar.new(shifts, shutdowns) catch bad {
    fail mistake("{place}[{bad.index}]: {bad.problem.message}")
  }
}

// The file's minutes become milliseconds here, and nowhere else.
fn read_supplier(entry: SupplierEntry) -> Supplier {
  claim if succeeds {
    result.lead_ms == entry.lead_minutes * 1m.ms()
      and result.loading_ms() == (entry.truck?.loading_minutes else 0) * 1m.ms()
      and (result.slot_ms else 0) == (entry.slot_minutes else 0) * 1m.ms()
  }

  place = "supplier \"{entry.name}\""
  shutdowns = read_shutdowns("{place}: shutdowns", entry.shutdowns)
  Supplier {
    name: entry.name,
    lead_ms: entry.lead_minutes * minute_ms,
    calendar: read_calendar("{place}: hours", entry.hours, shutdowns),
    truck: entry.truck.map(truck => TruckKind {
      places: truck.places,
      loading_ms: i128(truck.loading_minutes) * minute_ms,
    }),
    slot_ms: entry.slot_minutes.map(minutes => SlotMs(minutes * minute_ms)),
  }
}

fn read_part(entry: PartEntry, file: PlanFile) -> Part {
  station = file.stations.first_where(station => station.name == entry.station)
    else fail mistake("part \"{entry.name}\": there's no station \"{entry.station}\"")
  supplier = file.suppliers.find_where(supplier => supplier.name == entry.supplier)
    else fail mistake("part \"{entry.name}\": there's no supplier \"{entry.supplier}\"")
  if file.suppliers[supplier].truck is some(truck) and entry.rack_places > truck.places {
    room = "a truck of supplier \"{entry.supplier}\" has only {truck.places}"
    fail mistake("part \"{entry.name}\": a rack takes {entry.rack_places} places, but {room}")
  }

  variants = entry.variants.map(names => read_variants("part \"{entry.name}\": variants", names))
  Part {
    name: entry.name,
    station,
    supplier,
    rack_size: entry.rack_size,
    rack_places: entry.rack_places,
    variants,
  }
}

fn read_variants(place: Str, names: [Name]) -> Set<Text> {
  if names.is_empty() { fail mistake("{place}: there has to be at least one") }
  check_unique(place, names)
  Set.of(names.map(name => name.text()))
}

fn check_unique(place: Str, names: [Name]) {
  var seen = Set<Name>()
  for name in names {
    if seen.has(name) { fail mistake("{place}: \"{name}\" is listed twice") }
    seen.add(name)
  }
}
