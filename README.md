# calltimes

Works out when each car reaches each station of an assembly line, and when each supplier has to
dispatch each rack of parts. After a stoppage, it lists the dispatch times that have changed.

## Running it
Build it with `stet release -o out/calltimes`. Each command reads a plan and a build order, and
prints CSV.

    out/calltimes arrivals example/plan.json example/cars.csv
    out/calltimes racks example/plan.json example/cars.csv
    out/calltimes changes example/plan.json example/cars.csv --stop 2027-01-11T14:01 2027-01-11T14:21

- `arrivals` lists when every car reaches every station.
- `racks` lists when each rack is needed and has to be dispatched, in the order that they leave.
- `changes` lists the racks whose dispatch time the stoppage moves, with the old and the new time.

`--stop FROM TO` may be repeated, and `arrivals` and `racks` take it too. Once suppliers know of a
stoppage, add it to the line's `shutdowns`, so that the next list has only what's new.

It exits with 1 for a mistake in the files or in a stoppage's times, 2 for a wrong command line or
a file that can't be read, and 3 if output was lost. 500,000 cars at 10 stations take a few seconds.

## The plan
[example/plan.json](example/plan.json) shows every field.

| Field | What it holds |
|-|-|
| `line.start` | When the first car is at position 0. Each later car is one position behind the one before it. |
| `line.shifts` | Each has the `days` on which it starts (`mon` to `sun`), `from`, `to`, `takt_seconds` (up to 6 decimal places) and any `breaks`. It ends on the next day unless `to` is later than `from`, so write midnight as `00:00`. |
| `line.shutdowns` | Any holidays and past stoppages, each with `from` and `to`. |
| `stations` | Each has a `name` and a `position`, a whole number of beats from position 0. |
| `suppliers` | Each has a `name`, `lead_minutes`, `hours` (shifts without a takt) and any `shutdowns`. The lead time counts only the supplier's working time. |
| `parts` | Each has a `name`, a `station`, a `supplier` and a `rack_size`. |

Times are German, and need an offset only in the hour that's repeated in October, as in
`2027-10-31 02:30+01:00`. A shutdown or one of the line's shifts may have a `note`, which is ignored.

## The build order
A UTF-8 CSV file, with commas or semicolons, such as [example/cars.csv](example/cars.csv). The first
column is `car`, and each part of the plan has a column that gives the car's variant. Leave the cell
empty if the car doesn't need that part, since any text, even `-` or `no`, is a variant. Each
variant fills its own racks, in build order. For mixed racks, write the same word for every car.

## What's proved, and what's tested
These are proved, for every calculation that gives an answer:
- Given the stretches of time in which the line runs and their takts, a car arrives in the first
  millisecond by which the line has done its beats. Nothing is lost at a pause or a change of takt.
- No car reaches a station before the cars ahead of it, or before it reaches an earlier station.
- No working time falls in a shutdown or a stoppage that its calendar was given.
- Packing puts each car that needs a part in exactly one rack, of its own variant, and overfills none.
- Given the stretches of time in which a supplier works, a rack is dispatched while the supplier is
  open, with the whole lead time left for every car in it. The search finds the latest such time.
- Comparing the racks before and after a stoppage finds every changed dispatch time, and no other.

The rest is only tested: reading the files, turning shifts and breaks into those stretches of time
(across clock changes too), handing each calculation the right calendar, takt and lead time, filling
one rack before the next, printing, and that a stoppage never makes anything earlier. One test
compares the times with a separate, plain model on thousands of generated plants.
