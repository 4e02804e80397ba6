# Notes

## Open questions
- **Can the real valve both miss a step and take an extra one?** If it does both within one turn,
  the index mark comes round on time, and the holes between the two slips get a neighbor's pressure.
  One mark can't show that, so such a valve needs an encoder. Slips in one direction are all caught.
- **May the valve have a reference port?** The spec names only a zero port. But a sealed tube reads
  just like an open one whose hole is at the pressure already in the sensor, and near 0 Pa the zero
  port can't tell them apart. So port 1 is taken to have a steady 500 Pa or so.

## Rules that must always hold
1. Every hole is reported exactly once, as measured or with a reason it wasn't.
2. Readings taken while the carriage is accelerating are never used.
3. If the index mark is misplaced, everything since the last good mark is measured again.
4. A pressure that's printed is within the tolerance, though the scanner moved on early and the
   sensor drifted.
5. A blocked tube never passes off the last hole's pressure as its own, and a clear tube isn't
   called blocked.
6. A hole that the end of a run cuts short is carried into the next run.
