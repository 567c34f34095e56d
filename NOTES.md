# Notes

## Rules that must always hold
1. The line makes no progress in a break, a shutdown or a stoppage, or outside its shifts.
2. An interrupted beat resumes where it stopped. No part of a beat is lost or counted twice, and
   fractional takts never drift.
3. Cars never change order, and each passes the stations in order.
4. Every car that needs a part is in exactly one rack of that part, and no rack is overfilled.
5. No rack is late: it's dispatched in the supplier's own hours, with the whole lead time left
   before its first car reaches the station.
6. A stoppage never makes anything earlier, and changes no truck's load or number. The list after it
   has every dispatch time that changed and no other.
7. No rack is ever called for a variant that its part's list leaves out.
8. Every rack is on exactly one truck of its own supplier, and no truck is overloaded.
9. Slots never make a truck leave later, and change no truck's load or number.
10. The times of a supplier without `slot_minutes` aren't rounded, and no other's slots move them.
11. Leaving the line's shutdowns out of a `--stop` changes no list and no note.
12. In an accepted build order, each line after the header is empty or exactly one car.

## Other rules that a user would notice
These are the ones that neither SPEC.md nor README.md gives.

### Timing
- An interrupted beat carries its share into the next takt, so one that's half done at 60 s needs 45 s
  more at 90 s. A beat that ends just as a pause begins is complete before the pause.
- The first car reaches a station at position 0 at `line.start`, even if the line isn't working then.
- A shift or a break begins when the clocks first reach its time, and a shift ends in the same way.
  So a night shift is an hour shorter in March and an hour longer in October. A break keeps its
  length, but ends with its shift at the latest.
- Shutdowns and stoppages may overlap each other and breaks, and that time counts once.
- A truck may leave at opening time, even its supplier's first ever, and just as a break or a shutdown
  begins. `loading_minutes` is only kept between two trucks, so the first needs none after opening
  time, and with just one truck any value will do.

### Lists and warnings
- The last rack of a variant and the last truck of a supplier leave even if they aren't full. Each
  variant's racks are numbered from 1. A rack that goes alone is a truck with the rack's `places`.
- A supplier's racks are loaded by the first car's place in the build order plus its station's
  position, and then in the plan's order of parts.
- `changes` is in the order of the old dispatch times. There and in `racks`, racks that tie are in
  the plan's order of parts, and then in build order. In `trucks`, `loads` and `changes --trucks`,
  trucks that tie are in the plan's order of suppliers, and then by number.
- A `--stop` that halts no work gets one warning each time that it's given, in the order of the command
  line and before the results. It's judged whole, and not by its pieces. One that begins just as the
  last car arrives halts no work, and neither does any if the line needn't move.

### Names
- In both files, a name or a variant is read and printed as it looks. Spaces around it and invisible
  characters are dropped, any kind of space counts as an ordinary one, and an umlaut is the same in
  one character or two. In a quoted cell, the spaces have to be inside the quotes.
- The marks of direction U+200E, U+200F, U+061C, U+202A to U+202D and U+2066 to U+2069 count as
  invisible. U+202E reverses the letters, so it's refused as a control character.
- Capitals matter. `Cloth` and `cloth` are different variants, with a list or without one, and a row
  that begins with `Car` is a car and not a second header.

### The plan and `--stop`
- An unknown field, a name that's listed twice, shifts that overlap, breaks that overlap and a break
  outside its shift are refused. So is an empty list of `variants`, though it may have one that no car
  needs.
- `null` is refused for `truck`, `places`, `loading_minutes`, `slot_minutes`, `rack_places` and
  `variants`.
- Every command refuses a wrong `slot_minutes`, even if the supplier has no parts, and names a part
  whose rack is too big for its truck, even if no car needs it.
- A date without a time of day is refused, as is a time that the clocks skip. So is even the offset
  `-00:00`, since `2027-01-11 06:00-14:00` is likely to be a shift's hours. `Z` and an offset with a
  plus sign are taken at their word.

### The build order
- Empty rows are ignored, even above the header. The separator is the comma, semicolon, tab or bar
  that follows `car`.
- A column that isn't a part is refused, and so is a column or a car that's listed twice. The first
  variant that its part doesn't list is reported with its line, its part and its text.
- A file that may be cut short is refused as that, whatever else is wrong with it, and even if it's
  empty or ends in half a character. Only one that isn't UTF-8 before that point is refused for its
  encoding instead.
- A line break in a cell is an LF or a CR, and is refused even in the header or an otherwise empty row.

### Limits
- Work may take exactly 3650 days. The limit doesn't apply to a build order with no cars, to dispatch
  times, or to shutdowns and stoppages that the work never reaches. Its refusal takes no longer than
  timing ten years of work, and names the furthest station, or the last in the plan if several are.
- Work that doesn't fit in the years 0 to 9999 is refused, and work on their very first or last day
  may be. If the year 9999 ends before the 3650 days do, the message is about the years.
