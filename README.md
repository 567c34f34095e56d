# calltimes

calltimes is a command for the planners of a car assembly line. It works out when each car reaches
each station, and works back from there to when each supplier has to dispatch its parts. After a
stoppage, it lists the dispatch times that have changed, so that the planner knows whom to call.

The line moves every car forward by one position in each beat. The length of a beat is the **takt**,
such as 57.6 seconds, and it can differ from shift to shift. A **station** is a position at which parts
are fitted. Parts come in **racks**. A rack holds one variant of one part, such as cloth seats, for
several cars. It's needed when the first of those cars reaches the station, and it has to leave the
supplier earlier than that by the **lead time**, which counts only the supplier's working hours.

Whenever the calculation gives an answer, its times, racks and trucks are proved to keep the rules
below. Reading the files, and sorting and printing the lists with their notes, are only tested.
[What's proved, and what's tested](#whats-proved-and-whats-tested) has the details.

## A first example
Build the program in this folder:

    stet release -o out/calltimes

It reads two files. The **plan**, here [example/plan.json](example/plan.json), describes the line and
its suppliers. The **build order**, here [example/cars.csv](example/cars.csv), lists the cars in the
order in which they're built, with the variants that each needs. Ask for the racks:

    $ out/calltimes racks example/plan.json example/cars.csv
    supplier,part,variant,rack,quantity,first_car,station,needed,dispatch
    Kabel Nord,harness,standard,1,3,A101,Cockpit,2027-01-11 13:58:38.400+01:00,2027-01-08 15:58:38.400+01:00
    Kabel Nord,harness,standard,2,1,A104,Cockpit,2027-01-11 14:01:54.000+01:00,2027-01-11 07:01:54.000+01:00
    Kabel Nord,harness,towbar,1,1,A105,Cockpit,2027-01-11 14:03:06.000+01:00,2027-01-11 07:03:06.000+01:00
    Sitzwerk Süd,seats,cloth,1,2,A101,Seats,2027-01-11 18:37:54.000+01:00,2027-01-11 17:07:54.000+01:00
    Sitzwerk Süd,seats,leather,1,1,A102,Seats,2027-01-11 18:39:06.000+01:00,2027-01-11 17:09:06.000+01:00
    Sitzwerk Süd,seats,cloth,2,1,A105,Seats,2027-01-11 18:42:42.000+01:00,2027-01-11 17:12:42.000+01:00

The first rack holds three standard harnesses. Car A101 needs it at the cockpit station just before
14:00 on Monday, 11 January. Kabel Nord has a lead time of seven hours and only opens at 07:00, so the
rack has to leave on the Friday before.

Now suppose that the line stands still on Monday from 14:01 to 14:21. Ask what that changes:

    $ out/calltimes changes example/plan.json example/cars.csv --stop 2027-01-11T14:01 2027-01-11T14:21
    supplier,part,variant,rack,quantity,first_car,station,old_dispatch,new_dispatch,note
    Kabel Nord,harness,standard,2,1,A104,Cockpit,2027-01-11 07:01:54.000+01:00,2027-01-11 07:21:54.000+01:00,due out before the stoppage
    Kabel Nord,harness,towbar,1,1,A105,Cockpit,2027-01-11 07:03:06.000+01:00,2027-01-11 07:23:06.000+01:00,due out before the stoppage
    Sitzwerk Süd,seats,cloth,1,2,A101,Seats,2027-01-11 17:07:54.000+01:00,2027-01-11 17:27:54.000+01:00,
    Sitzwerk Süd,seats,leather,1,1,A102,Seats,2027-01-11 17:09:06.000+01:00,2027-01-11 17:29:06.000+01:00,
    Sitzwerk Süd,seats,cloth,2,1,A105,Seats,2027-01-11 17:12:42.000+01:00,2027-01-11 17:32:42.000+01:00,

Five racks can leave 20 minutes later. The first rack isn't listed, because A101 reached its station
before the line stopped. The note marks two racks that may already be on their way.

## The commands
Each command takes a plan and a build order, and prints a list as CSV.

- `arrivals` lists when every car reaches every station.
- `racks` lists when each rack is needed and has to be dispatched, in the order that they leave.
- `trucks` lists when each truck is needed and has to leave, with its number of racks and the places
  that they take, in the order that they leave.
- `loads` lists the racks on each of those trucks, in loading order.
- `changes` lists the racks whose dispatch time a stoppage moves, with the old and the new time.
  With `--trucks`, it lists the trucks instead.

`changes` needs `--stop FROM TO`. That may be repeated, and the other commands take it too. There's a
second example for trying trucks:

    out/calltimes trucks example/trucks/plan.json example/trucks/cars.csv
    out/calltimes loads example/trucks/plan.json example/trucks/cars.csv

## The plan
[example/plan.json](example/plan.json) shows every field but `slot_minutes` and those for trucks.
The fields for trucks are in [example/trucks/plan.json](example/trucks/plan.json).

| Field | What it holds |
|-|-|
| `line.start` | When the first car is at position 0. Each later car is one position behind the one before it. |
| `line.shifts` | Each has the `days` on which it starts (`mon` to `sun`), `from`, `to`, `takt_seconds` (up to 6 decimal places) and any `breaks`. It ends on the next day unless `to` is later than `from`, so write midnight as `00:00`. |
| `line.shutdowns` | Any holidays and past stoppages, each with `from` and `to`. |
| `stations` | Each has a `name` and a `position`, a whole number of beats from position 0. |
| `suppliers` | Each has a `name`, `lead_minutes`, `hours` (shifts without a takt) and any `shutdowns`. The lead time counts only the supplier's working time. It may have a `truck`, with `places`, a whole number from 1, and `loading_minutes`, a whole number that's 0 if left out. With a truck or without, it may have `slot_minutes`, a whole number from 1 that divides 60. |
| `parts` | Each has a `name`, a `station`, a `supplier` and a `rack_size`. It may have `variants`, a list of the names that its column may hold, such as `["cloth", "leather"]`, and `rack_places`, the places that one rack takes on a truck, full or not. That's 1 if left out, and can't be more than its supplier's truck has. |

All times are German, including suppliers' hours. They need an offset only in the hour that's repeated
in October, as in `2027-10-31 02:30+01:00`. An offset with a minus sign is refused, here and after
`--stop`. A shutdown or one of the line's shifts may have a `note`, which is ignored.

## The build order
The build order is a UTF-8 CSV file, with commas or semicolons, and has a row for each car. The first
column is `car`, and each part of the plan has a column that gives the car's variant. Leave the cell
empty if the car doesn't need that part. If the part has `variants`, any other text is refused. If it
hasn't, any text is a variant, even `-` or a typing mistake. Each variant fills its own racks, in
build order. For mixed racks, write the same word for every car.

A cell can't have a line break, even at its start or end, so each car is one line. That refuses two
ditto marks (`"`), which CSV would read as one cell. The message gives the line on which the row
begins.

The file has to end with a line ending, LF or CRLF, or it's refused, since it may be cut short. If
it's whole, end its last line. A cut just after a line ending can't be noticed. The plan needs no line
ending.

If you join two build orders, leave out the second header. A later row whose first cell is `car` is
refused.

## Stoppages
Once suppliers know of a stoppage, add it to the line's `shutdowns`, so that the next list of changes
has only what's new.

A row of `changes` has the note "due out before the stoppage" if its old time is before the start of
the earliest stop in which the line would have worked. Time that's in the line's `shutdowns` isn't
part of a `--stop`, and each piece that's left counts as a stop of its own. So to extend a stoppage
that's already there, give either all of it or just the new time. The program can't know what has
left, so a row without the note may have left too.

Every command warns of each `--stop` that holds none of the line's working time between `line.start`
and the last car's arrival at the furthest station, since its date may be mistyped. That arrival counts
all the stops, but working time counts only shifts, breaks and shutdowns, so a repeated stop gets no
warning. With no cars, every stop gets one. The warning goes to standard error, and changes neither
the results nor the exit code. Refused input gets none.

    calltimes: warning: --stop 2026-01-11T14:01 2026-01-11T14:21 halts no work

## Trucks
A supplier's racks, of all its parts, are loaded in the order in which the line needs them. A rack
that doesn't fit begins the next truck. A supplier without a `truck` sends each rack alone, and each
then counts as a truck. In every list, a rack's dispatch time is its truck's. A truck is needed when
its first rack is.

A truck leaves as late as it can, with the whole lead time left for every rack on it. A supplier has
one dock, so the truck also has to leave `loading_minutes` of working time before the next one does.
If trucks are needed faster than they can be loaded, the earlier ones leave sooner, maybe by days or
weeks. So a stoppage can also move a truck that's needed before it. Adding cars to the end of the
build order can make trucks leave earlier, and no list of changes shows that.

A supplier's shutdown can also move a dispatch back by weeks. Neither that nor a busy dock gets a
warning.

## Slots
If a supplier has `"slot_minutes": 15`, its trucks leave at :00, :15, :30 and :45. Those marks count
from each full hour of UTC. Each dispatch time is rounded down to one, and the loading time is kept
before the next truck's rounded time. So 20 minutes of loading put trucks half an hour apart, and
with no loading time they may share a mark. Every list goes by the rounded times, so a truck that
keeps its mark after a stoppage isn't listed as a change. `needed` isn't rounded.

A truck still leaves in its supplier's hours, closing time included. If the supplier works from 07:10
to 16:00, Monday's 07:12 becomes Friday's 16:00, and not 07:00. If its hours miss every mark and it
has a truck to send, every command but `arrivals` is refused.

## Output, limits and exit codes
The lists have no byte-order mark, so import them into a spreadsheet as UTF-8. A `'` is put before text
that a spreadsheet might run as a formula. It may fall inside a name, so `A,-B` is printed as `A,'-B`.

The last car has to reach the furthest station within 3650 days of 24 hours after `line.start`,
counting shutdowns and any `--stop`. Longer work is refused, since a year or a position is probably
mistyped.

The program exits with 1 for such work, or for a mistake in the files or in a stoppage's times. It
exits with 2 for a wrong command line or a file that can't be read. In both cases it prints no results.
It exits with 3 if output was lost.

A build order of 500,000 cars at 10 stations takes a few seconds.

## What's proved, and what's tested
The proofs begin with the plan, the build order and the stoppages once they've been read, and end
with the times, racks and trucks before they're sorted and printed. They take the clocks' offsets
from the time zone library. For every calculation that gives an answer, these are **proved**:
- Working time is exactly the shifts on their days, less breaks, shutdowns and, for the line,
  stoppages. That holds across clock changes too. No accepted calendar has shifts that overlap.
- A car arrives in the first millisecond by which the line has done its beats, counting just the
  working time since the start, at each shift's own takt. Nothing is lost at a pause or a change of
  takt. The rule is `is_due` in [src/timetable.stet](src/timetable.stet).
- The last car reaches every station within 3650 days of the start. Work is refused as too long only
  if it really takes longer. The rule is `ends_in_time`, in the same file.
- No car reaches a station before the cars ahead of it, or before it reaches an earlier station.
- Each car that needs a part is in exactly one rack of that part, of its own variant. A variant's
  racks are filled and numbered in build order, none is overfilled, and only the last has room left.
- No rack is called for a variant that its part's list leaves out. This proof includes the reader of
  the build order. Reading the list from the plan is only tested, and so is accepting a listed variant.
- Every rack is on exactly one truck of its own supplier, and no truck is empty or overloaded. Racks
  are loaded in the order in which the line needs them, and a truck is only begun for a rack that
  doesn't fit on the one before. Without a `truck`, each goes alone. Trucks are numbered from 1.
- A rack is needed when its first car reaches the part's station. It leaves with the whole lead time
  left for every one of its cars.
- A truck leaves as late as it can: in its supplier's hours (closing time included), with the whole
  lead time left for every rack on it, and with the loading time left before the supplier's next truck
  leaves. With slots, it leaves on the last mark that meets all three. The rule is `leaves_last` in
  [src/dispatch.stet](src/dispatch.stet).
- Slots make no truck leave later than it would without them. They don't change its load, its number
  or when its racks are needed. One supplier's slots move no other supplier's trucks. The rule is
  `slots_only_hasten` in [src/dispatch.stet](src/dispatch.stet).
- Stoppages change no rack's cars and no truck's load or number, and make no arrival or dispatch
  earlier.
- `changes` finds exactly the racks whose dispatch time moved, each once, with its old and its new
  time. With `--trucks`, it does the same for trucks.
- A stop is found to halt no work just if it holds none of the line's working time between the start
  and the last car's arrival at the furthest station. The rule is `halts_work` in
  [src/stops.stet](src/stops.stet). Printing its warning is only tested.

It isn't proved that valid input gets an answer. These are **checked at run time**, and a failure
would stop the program: that the last station in line order is the furthest, that stretches of work
come in order, that every takt is counted without rounding, that the line was run far enough for
every car, that no rack is too big for its supplier's truck once the plan has been read, and that a
supplier's hours go back far enough for every truck. The date that's found for a time is checked on
every call too, and a wrong one is refused as beyond the years 0 to 9999.

The rest is **only tested**:
- that valid input gets an answer, and that other bad input is refused, such as a break outside its
  shift, a second header, a line break in a cell, a build order that's cut short, an offset with a
  minus sign, a rack that's too big for its truck, a wrong `slot_minutes` or hours that miss every
  mark;
- that each line after the header of an accepted build order is empty or one car;
- that leaving the line's shutdowns out of a `--stop` changes no list and no note;
- what each refusal and warning says, that refused input gets no warning, and that work which is too
  long is refused quickly;
- reading the files and the command line, which includes giving each name one spelling, pairing each
  shift with its takt and each part with its station, supplier and column, and handing all that to
  the calculation;
- that the time zone is Germany's;
- the reports: their rows, their order, giving each rack its truck's dispatch time in `racks` and
  `loads`, showing a truck as needed when its first rack is, the note "due out before the stoppage",
  and how times and names are printed.

Two tests compare the program with a separate, plain model on thousands of generated plants. One
checks the calculation, and the other all that the commands print. Each plant has three stations,
two suppliers with or without trucks and slots, three parts and up to three stoppages. Its shifts,
breaks and stoppages may begin at any millisecond, and may meet a clock change. Other tests take such
plants' slots away, give their suppliers hours with few marks or none, extend a shutdown with a stop,
stop them on either side of the last arrival, or start them ten years early, so that their work ends
just inside or outside the 3650 days.

## Finding your way in the code
[src/main.stet](src/main.stet) reads the input, works out a report, warns and then prints.

| Job | Modules in src/ |
|-|-|
| Reading the input, or refusing it | `plan`, `build_order`, `name`, `text_file`, `refusal` |
| Clocks and working time | `german_time`, `spans`, `calendar` |
| When cars arrive | `line`, `timetable` |
| What goes in each rack and truck | `racks`, `loading` |
| When trucks leave | `hours`, `marks`, `dispatch` |
| What a stoppage moves, and its note and warning | `changes`, `stops` |
| Printing the lists | `report` |

A comment that begins with "Promise:" heads each claim, or group of claims, that a planner relies on.
The other claims are steps toward those, and so is everything in src/proofs/.

Each module's tests are beside it. Those that run whole commands are in src/end_to_end/, by subject,
and make their plans with [inputs.tests](src/end_to_end/inputs.tests). The spec functions and
[src/model.tests](src/model.tests) repeat the code on purpose, so that one slip can't change both.
To check everything, run `stet prove --thorough` and then `stet test --thorough --scripts`.
