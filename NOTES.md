# Notes

## Open questions about the spec
Each has the answer that the program uses today.

1. **Is a lead time working time or driving time?** Working time. Its clock runs only in the
   supplier's hours, so a rack that's needed early on Monday may be timed for Friday. This is never
   later than subtracting the lead time and then moving back into the supplier's hours.
2. **What's left of a beat that's interrupted by a shift with another takt?** The same share of a
   position. A beat that's half done at a takt of 60 s needs 45 s more at a takt of 90 s.
3. **What are "matching parts"?** Parts of the same kind and variant, one for each car that needs
   them, in build order. For racks that mix variants, give every car the same variant name.
4. **What about a rack that left before the stoppage?** Its calculated time still changes, so it's
   listed, with a note that it was due out before the stoppage.

## Rules that must always hold
1. The line makes no progress in a break, a shutdown or a stoppage, or outside its shifts.
2. An interrupted beat resumes where it stopped. No part of a beat is lost or counted twice, and
   fractional takts never drift.
3. Cars never change order, and each passes the stations in order.
4. Every car that needs a part is in exactly one rack of that part, and no rack is overfilled.
5. No rack is late: it's dispatched in the supplier's own hours, with the whole lead time left
   before its first car reaches the station.
6. A stoppage never makes anything earlier, and the list after it has every dispatch time that
   changed and no other.
