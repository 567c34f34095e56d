# Notes

## Open questions
None.

## Rules that must always hold
1. The line makes no progress in a break, a shutdown or a stoppage, or outside its shifts.
2. An interrupted beat resumes where it stopped. No part of a beat is lost or counted twice, and
   fractional takts never drift.
3. Cars never change order, and each passes the stations in order.
4. Every car that needs a part is in exactly one rack of that part, and no rack is overfilled.
5. No rack is late: it's dispatched in the supplier's own hours, with the whole lead time left
   before its first car reaches the station.
6. A stoppage never makes anything earlier, and changes no truck's load or number. The list after it
   has every dispatch time that changed and no other.
7. No rack is ever called for a variant that its part's list leaves out.
8. Every rack is on exactly one truck of its own supplier, and no truck is overloaded.
9. Slots never make a truck leave later, and change no truck's load or number.
10. The times of a supplier without `slot_minutes` aren't rounded, and no other's slots move them.
11. Leaving the line's shutdowns out of a `--stop` changes no list and no note.
12. In an accepted build order, each line after the header is empty or exactly one car.

## Other rules that a user would notice
- A lead time is the supplier's working time. Its clock runs only in the supplier's hours, so a rack
  that's needed early on Monday may be timed for Friday.
- An interrupted beat carries its share into the next takt. One that's half done at a takt of 60 s
  needs 45 s more at a takt of 90 s.
- Matching parts are the same part and variant, one for each car that needs them, in build order.
- A beat that ends just as a pause begins is complete before the pause.
- The first car reaches a station at position 0 at `line.start`, even if the line isn't working then.
- Beats are counted exactly, and an arrival is then rounded up to a whole millisecond.
- A truck may leave at opening time, even its supplier's first ever. With no lead time, or to be on a
  mark, it may leave at closing time. A rack's dispatch time is its truck's.
- The last rack of a variant leaves even if it isn't full. Each variant's racks are numbered from 1.
- A supplier's racks are loaded by the first car's place in the build order plus its station's
  position, and then in the plan's order of parts. A rack takes all its `rack_places`, full or not.
  One that doesn't fit begins the next truck, and no later rack overtakes it.
- The last truck leaves even if it isn't full. Each supplier's trucks are numbered from 1. If it has
  no `truck`, each rack counts as one, whose `places` are the rack's.
- A truck is needed when its first rack is. It leaves at the last moment in its supplier's hours at
  which every rack on it has the whole lead time left, and `loading_minutes` of working time remain
  before the supplier's next truck leaves. So a busy dock only ever makes earlier trucks leave sooner.
- A dock that's too slow for the line gets no warning, however early the first trucks leave.
- `slot_minutes` is a whole number from 1 that divides 60, and needs no `truck`. Every command refuses
  any other value, `null` included, even if the supplier has no parts.
- With slots, a truck's last moment also has to be a mark, counted from each full hour of UTC, and the
  loading time is kept before the next truck's mark. With no loading time, trucks may share a mark.
- If a time rounds down to a mark at which the supplier is closed, the truck takes the last earlier
  mark in its hours, which may be on the working day before. Closing time and the start of a break or
  a shutdown count as in its hours.
- If a supplier's hours hold no mark at all, as with 07:10 to 07:50 and slots of 60, a command that
  has to time one of its trucks is refused.
- Every list's times, order, ties, changes and note go by the rounded dispatch. `needed` isn't rounded.
- `loading_minutes` is only kept between two trucks, so a supplier's first truck needs none after
  opening time, and with just one truck any value will do.
- A part whose rack is too big for its supplier's truck is refused by name, even if no car needs it.
  `null` is refused for `truck`, `places`, `loading_minutes` and `rack_places`.
- `changes` is in the order of the old dispatch times. There and in `racks`, racks that tie are in
  the plan's order of parts, and then in build order. In `trucks`, `loads` and `changes --trucks`,
  trucks that tie are in the plan's order of suppliers, and then by number.
- A rack or a truck that was due out before the stoppage is still listed if its time changes, with a
  note.
- Time that's in the line's `shutdowns` isn't part of a `--stop`, and each piece that's left counts as
  a stop of its own. The note goes by the start of the earliest in which the line would have worked.
  So one that's due out just as that begins, or between it and a later one, has no note.
- A `--stop` that halts no work gets one warning each time that it's given, in the order of the command
  line and before the results. It's judged whole, and not by its pieces. One that begins just as the
  last car arrives halts no work, and neither does any if the line needn't move.
- Suppliers' hours are German time too.
- A shift or a break begins when the clocks first reach its time, and a shift ends in the same way.
  So a night shift is an hour shorter in March and an hour longer in October. A break keeps its
  length, but ends with its shift at the latest.
- Shutdowns and stoppages may overlap each other and breaks, and that time counts once.
- Shifts that overlap, breaks that overlap, and a break outside its shift are refused.
- A date without a time of day is refused, as is a time that the clocks skip.
- A time whose offset has a minus sign is refused, even `-00:00`, since `2027-01-11 06:00-14:00` is
  likely to be a shift's hours. `Z` and an offset with a plus sign are taken at their word.
- An unknown field in the plan, a column that isn't a part, and a name that's listed twice are refused.
- In both files, a name or a variant is read and printed as it looks. Spaces around it and invisible
  characters are dropped, any kind of space counts as an ordinary one, and an umlaut is the same in
  one character or two. In a quoted cell, the spaces have to be inside the quotes.
- The marks of direction U+200E, U+200F, U+061C, U+202A to U+202D and U+2066 to U+2069 are dropped as
  invisible too. U+202E reverses the letters, so it's refused as a control character.
- Capitals matter, so `Cloth` and `cloth` are different variants, with a list or without one.
- A part's `variants` can't be empty or `null`, or have a name twice. It may have one that no car
  needs. The first cell that isn't in it is refused, with its line, its part and its text.
- Rows of the build order that are empty are ignored, even above the header. Its separator is the
  comma, semicolon, tab or bar that follows `car`.
- A build order that doesn't end with LF or CRLF is refused as maybe cut short, whatever else is wrong
  with it, and even if it's empty or ends in half a character. Only a file that isn't UTF-8 before
  that point is refused for its encoding instead.
- A line break in a cell is an LF or a CR. It's refused even in the header or an otherwise empty
  row, with the line on which the row begins.
- A row after the header whose first cell is `car` is refused as a second header, whatever its other
  cells hold. `Car` is a car's name.
- A name that a spreadsheet would run as a formula is printed with a `'` before it. The `'` may also
  fall inside a name, as in `A,'-B`.
- The last car has to reach the furthest station within 3650 days of 24 hours after `line.start`,
  counting shutdowns and stoppages. Exactly 3650 days is allowed. The refusal takes no longer than
  timing ten years of work, and names that station, or the last in the plan if several are furthest.
- That limit doesn't apply to a build order with no cars, to dispatch times, or to shutdowns and
  stoppages that the work never reaches.
- Work that doesn't fit in the years 0 to 9999 is refused, and work on their very first or last day
  may be. If the year 9999 ends before the 3650 days do, the message is about the years.
- Bad input prints no results.
