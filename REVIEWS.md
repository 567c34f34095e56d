# Reviews

## 2027-01-07, after slots (afa1542)
**No bug found.**

### What was tried
All of it ran on the built program.
- A new model in Python, with exact fractions and its own time zone data, gave the same rows for all
  six lists on 7,856 random plants. They had slots, docks, night shifts, ties, stoppages and both
  clock changes, in years from 1969 to 2100. Another 144 were beyond the days that the model covers,
  and weren't compared. The 24 given cases pass.
- About 150 odd inputs: wrong and repeated `slot_minutes`, extreme numbers, times in other forms,
  quotes, invisible characters, formulas, byte-order marks, joined files, links, pipes, a misused
  `--stop` and a full disk. Each was read sensibly or refused, and none panicked.
- Large work: 2,000,000 cars, 2,000 parts from 500 suppliers, 20,000 shutdowns, a lead time of 60
  days, a slow dock, and hours with one mark a week. None took more than 4 s or 1.9 GB.

### For the owner to decide
These follow README.md and NOTES.md, but could hurt a planner.
1. **A build order that's cut short can give a wrong list, with exit code 0.** Take the last 3 bytes
   off example/trucks/cars.csv, and `racks` calls for an axle of variant `pla`. Take 6 off, and car A7
   gets no axle. A `variants` list catches only the first. Refusing a file whose last line isn't
   ended would catch both, but also refuse some whole files.
2. **A slot can move a truck by weeks, with no warning.** A supplier works on weekdays from 07:10 to
   16:00, has a lead time of 60 and slots of 15, and is shut from 19 December to 10 January. A rack
   that's needed on 2027-01-11 at 08:12 could leave at 07:12, but is listed for 2026-12-18 16:00.
   This is the first open question in NOTES.md.
3. **A supplier that's shut when it's needed gets no warning either.** With a shutdown from
   2026-01-01 to 2028-01-11, as from a mistyped year, that rack is listed for 2025-12-31.
4. **A second `--stop` can take the note away.** A rack was due out at 11:30. With a stop from 12:00
   to 12:30, it moves to 12:00 and is "due out before the stoppage". Add a stop from 10:00 to 10:01,
   and the row has the same times but no note, though the rack may well have left.
5. **One supplier whose hours miss every mark stops every supplier's list.** Only `arrivals` still
   works. This is the second open question in NOTES.md.

### Too unlikely to count
- Hours that meet a mark only when the clocks go back (Sundays from 01:10 to 03:50, a break from 01:50
  to 03:10, slots of 60) get that mark on the day, but are refused as having none a week later.
- Before 1893, the printed offset `+00:53` leaves out Berlin's other 28 seconds.
