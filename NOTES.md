# Notes

## Open questions
- **Can the real valve both miss a step and take an extra one?** If it does both within one turn,
  the index mark comes round on time, and the holes between the two slips get a neighbor's pressure.
  The same goes for a valve with an odd number of ports that moves two at every step of a turn: it
  jumps the mark once, and lands on it on time. One mark can't show either, so such a valve needs an
  encoder, though a spare port that makes the number even would expose the second kind. Any other
  slips in one direction are caught.
- **May the valve have a reference port?** The spec names only a zero port. But a sealed tube reads
  just like an open one whose hole is at the pressure already in the sensor, and near 0 Pa the zero
  port can't tell them apart. So port 1 is taken to have a steady 500 Pa or so.
- **Does a tolerance near 0.5 Pa have to be met while the sensor drifts fast?** Drift counts as
  scatter when deciding to move on. At 0.4 Pa/s and that tolerance, a clear tube that lags by a
  second or more can be given up as "didn't settle in a minute". Predicting the drift from earlier
  zeros should save most of those.
- **Can the carriage take minutes to reach its speed?** A run's first zero is read before the
  launch, so its first hole can then be given up because "the zero couldn't be read near enough in
  time", even if the run has room for another try. Reading that zero at speed would avoid it, but
  would take time out of every short run.

## Rules that must always hold
1. Every hole is reported exactly once, as measured or with a reason it wasn't.
2. Readings taken while the carriage is accelerating are never used.
3. If the index mark is misplaced, everything since the last good mark is measured again.
4. A pressure that's printed is within the tolerance, though the scanner moved on early and the
   sensor drifted.
5. A blocked tube never passes off the last hole's pressure as its own, and a clear tube isn't
   called blocked.
6. A hole that the end of a run cuts short is carried into the next run.
7. The report never says that no blockages are suspected unless every hole was measured.
8. Each hole that wasn't measured is named exactly once below the table: as a suspected blockage, or
   as not checked. No measured hole is named as not checked.

## Other rules
- The valve has the zero port, the reference port, and one port for each hole. It turns one way, at
  20 ms a step, and the sensor is shut off while it turns. The tubes are full of air.
- The mark is checked at every step. The survey begins by turning the valve to it, and those steps
  count in `--sim-miss-step` and the like.
- After five misplaced marks in a row, three turns with no mark, or ten runs in a row that misplaced
  marks left with nothing to keep, the survey stops, and the holes that are left are reported as
  "the valve failed".
- Braking counts as accelerating. The zero may be read at rest, but a hole only at speed.
- The zero is read at the start of each run and after each lap. A lap ends after the visit in which
  its zero turns 15 s old. A pressure is withheld if the drift could have curved by over a quarter
  of the tolerance between its two zeros. A lap also ends if one more visit could do that to the
  first hole of a run, which isn't tried again.
- A hole is given up for lack of time only if it was the first of its run, or took a full minute.
- Near the end of a run, a tube that should settle in time goes ahead of one that shouldn't. A hole
  that began a lap and had its pressure withheld waits for the holes after it.
- A tube that's clearly over twice as slow as its size says is a suspected blockage, even if its
  hole isn't measured, and is still measured if it settles. One that's clearly over ten times as
  slow is given up. A partial blockage can go unnoticed in a tube so quick that it settles within a
  few samples anyway, and a lag that's shorter than one sample is never called slow.
- A visit whose hole is carried over leaves no suspicion, however slow its tube looked. If the
  survey stops before it's back there, that tube is named as not checked.
- The sensor's range is ±8,192 Pa, with 1 Pa of noise, and a sample takes 2 ms. A hole whose
  reading clips is looked at again if the last hole had left the sensor within 50 Pa of its limit.
- Runs are 10 simulated minutes apart, and there's no limit on them without `--max-runs`. A run
  that's too short to reach its speed is refused.
- A carriage that's still moving after six hours is taken to be broken, and the program panics
  rather than wait for ever. No run that's accepted is that long.
- Numbers outside these ranges are refused: a run of 1 to 2,000 m, a speed of 0.1 to 25 m/s, an
  acceleration of 0.01 to 10 m/s², a tolerance of 0.5 to 100 Pa, a tube of 0.01 to 100 m with a bore
  of 0.1 to 10 mm, a true pressure within ±100,000 Pa, and a drift within ±500 Pa.
- An unknown column is refused, and so are two holes whose names differ only in case.
