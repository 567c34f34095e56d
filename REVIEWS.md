# Reviews

## 2027-01-07, after slots (afa1542)
**No bug found.**

### What was tried
All of it ran on the built program.
- A new model in Python, with exact fractions and its own time zone data, gave the same rows for all
  six lists on 7,856 random plants. They had slots, docks, night shifts, ties, stoppages and both
  clock changes, in years from 1969 to 2100. Another 144 were beyond the days that the model covers,
  and weren't compared. The 24 given cases pass.
- About 150 odd inputs: wrong and repeated `slot_minutes`, extreme numbers, times in other forms,
  quotes, invisible characters, formulas, byte-order marks, joined files, links, pipes, a misused
  `--stop` and a full disk. Each was read sensibly or refused, and none panicked.
- Large work: 2,000,000 cars, 2,000 parts from 500 suppliers, 20,000 shutdowns, a lead time of 60
  days, a slow dock, and hours with one mark a week. None took more than 4 s or 1.9 GB.

### For the owner to decide
These follow README.md and NOTES.md, but could hurt a planner.
1. **A build order that's cut short can give a wrong list, with exit code 0.** Take the last 3 bytes
   off example/trucks/cars.csv, and `racks` calls for an axle of variant `pla`. Take 6 off, and car A7
   gets no axle. A `variants` list catches only the first. Refusing a file whose last line isn't
   ended would catch both, but also refuse some whole files.
2. **A slot can move a truck by weeks, with no warning.** A supplier works on weekdays from 07:10 to
   16:00, has a lead time of 60 and slots of 15, and is shut from 19 December to 10 January. A rack
   that's needed on 2027-01-11 at 08:12 could leave at 07:12, but is listed for 2026-12-18 16:00.
   This is the first open question in NOTES.md.
3. **A supplier that's shut when it's needed gets no warning either.** With a shutdown from
   2026-01-01 to 2028-01-11, as from a mistyped year, that rack is listed for 2025-12-31.
4. **A second `--stop` can take the note away.** A rack was due out at 11:30. With a stop from 12:00
   to 12:30, it moves to 12:00 and is "due out before the stoppage". Add a stop from 10:00 to 10:01,
   and the row has the same times but no note, though the rack may well have left.
5. **One supplier whose hours miss every mark stops every supplier's list.** Only `arrivals` still
   works. This is the second open question in NOTES.md.

### Too unlikely to count
- Hours that meet a mark only when the clocks go back (Sundays from 01:10 to 03:50, a break from 01:50
  to 03:10, slots of 60) get that mark on the day, but are refused as having none a week later.
- Before 1893, the printed offset `+00:53` leaves out Berlin's other 28 seconds.

## 2027-01-07, a second look (51e47ce)
**One small bug found.** It refuses a good file, and gives no wrong time.

### Bug: an invisible mark of text direction is refused, and not dropped
- **Input:** the example, with a left-to-right mark (U+200E) after `leather`, as pasted text may have.

      sed 's/leather/&\xe2\x80\x8e/' example/cars.csv > tmp/cars.csv
      tmp/main racks example/plan.json tmp/cars.csv

- **Right answer:** the example's six racks, as with a zero-width space there. NOTES.md says that a
  name is read as it looks, and that invisible characters are dropped. It gives no exception.
- **What it did:** exit code 1, and `line 3: part "seats" has no variant "leather\xe2\x80\x8e" in the
  plan`. In a part without `variants`, or a name in the plan, the mark is refused as a control
  character. So are U+200F, U+061C, U+202A to U+202E and U+2066 to U+2069 in a cell. An owner could
  want that where a mark changes how the name looks, but here it doesn't.

### What was tried
All of it ran on the built program.
- The commands were compared with each other on 1,000 random plants, and always agreed. A `--stop`
  gives the same times as a shutdown, and may be split or repeated. Two lists of changes, applied in
  turn, give the final list. `needed` matches `arrivals`. The separator and the order of shifts,
  stations, suppliers and columns change no rack or time. The release agrees with `stet build`.
- About 180 odd times, fields, cells and command lines, each Unicode format character and space in a
  cell, another time zone and locale in the environment, and `arrivals` piped into `racks`. None panicked.
- Large work of other kinds: 672 different takts, 20,000 `--stop`s, 500,000 different variants,
  1,500,000 empty rows, and docks and shutdowns that reach back for centuries. None took over 2 s.

### For the owner to decide
These could be meant, but could hurt a planner. The numbers go on from the first review's.

6. **Following README.md after a stoppage loses the note.** In example/trucks, stop the line on
   2027-01-11 from 10:05 to 12:05. All six trucks are "due out before the stoppage". Add that to
   `shutdowns`, and then extend the `--stop` to 12:35. Sitzwerk's truck 2, which was due out at 08:20,
   now moves from 10:20 to 10:50 with no note. Four others lose theirs too. This is item 4 in daily use.
7. **A `--stop` on the wrong date looks like one that moved nothing.** With the example, 2027-01-11
   from 14:01 to 14:21 moves five racks. On 2026-01-11 or 2027-11-01, which are outside the work,
   `changes` prints just its header, with exit code 0. With slots, an empty list is nothing unusual.
8. **Adding cars to the end can make announced trucks leave earlier, and no list of changes shows it.**
   With the first four cars of example/trucks, Sitzwerk's truck 1 leaves at 08:00. With all seven, it
   has the same load, but leaves at 07:35 because of the dock.
9. **Two ditto marks can swallow a car.** In example/trucks/cars.csv, type `"` as the axle of A6 and of
   A7. That's valid CSV for one cell that begins with a line break. `racks` calls for an axle of variant
   `A7,,blue,`, and A7 gets no mats, with exit code 0. A `variants` list catches it.
10. **A `'` can be printed inside a name.** The variant `A,-B` comes out as `A,'-B`, which a supplier
    may not match. It guards against formulas, but NOTES.md only speaks of a `'` before a name.
