# Notes

## Rules that must always hold
1. Every hole is reported exactly once for each speed, as measured or with a reason it wasn't, and
   the report and the CSV file agree. A hole that the end of a run cuts short is carried into the
   next run.
2. A pressure or coefficient that's given for a speed comes only from readings taken at that steady
   speed. Readings taken while the carriage is speeding up or braking are never used.
3. If the index mark is misplaced, everything since the last good mark is measured again.
4. Before rounding, a pressure is within the tolerance, though the scanner moved on early and the
   sensor drifted.
5. A blocked tube never passes off the last hole's pressure as its own, and a clear tube isn't
   called blocked.
6. Each tube has one verdict on blockage for the whole survey. It's suspected if any speed suspected
   it, or else not checked if its hole was measured at no speed, or else clear. The report's part on
   blockages names each tube that isn't clear exactly once, and says that no blockages are suspected
   only if every tube is clear.
7. A hopeless tube, which is one that didn't respond or was far too slow, is never visited again. It
   keeps that reason at every later speed, even one above its top speed.
8. Unless the valve slips, it never stops at a hole in a run that's faster than that hole's top
   speed.
9. A refusal comes before the first run, and creates or changes no file. A run with under 30 ms at
   speed is always refused.
10. A survey never removes or adds to results that it didn't write, even when its own write fails.
    README.md gives the instants that can't be guarded.

## Other rules
- The valve turns one way, at 20 ms a step, and the sensor is shut off while it turns. The tubes are
  full of air.
- The sensor's range is ±8,192 Pa, with 1 Pa of noise, and a sample takes 2 ms. A hole whose
  reading clips is looked at again if the last hole had left the sensor within 50 Pa of its limit.
- The mark is checked at every step. The survey begins by turning the valve to it, once for the
  whole series, and those steps count in `--sim-miss-step` and the like.
- After five misplaced marks in a row, three turns with no mark, or ten runs in a row that misplaced
  marks left with nothing to keep, the survey stops, and the holes that are left are reported as
  "the valve failed".
- The zero may be read at rest or at speed. A lap ends after the visit in which its zero turns 15 s
  old. A pressure is withheld if the drift could have curved by over a quarter of the tolerance
  between its two zeros. A lap also ends if one more visit could do that to the first hole of a run,
  which isn't tried again.
- A visit that takes a full minute is its hole's last at that speed, even if it wasn't the first of
  its run.
- Near the end of a run, a tube that should settle in time goes ahead of one that shouldn't. A hole
  that began a lap and had its pressure withheld waits for the holes after it.
- A tube that's clearly over twice as slow as its size says is a suspected blockage, and is still
  measured if it settles. One that's clearly over ten times as slow is "far too slow". A lag that's
  shorter than one sample is never called slow.
- A visit whose hole is carried over leaves no suspicion, however slow its tube looked. If the
  survey stops before it's back there, that tube is named as not checked.
- Runs are 10 simulated minutes apart, and there's no limit on them without `--max-runs`. When a
  speed is finished in mid-run, the carriage goes on to the end, and the rest of that run isn't
  used.
- The 30 ms are worked out exactly from the numbers as given, up to 15 significant digits. A longer
  number may be rounded first. Every speed needs them, even one at which every hole is skipped.
- `sim_pressure_pa` and its range apply at the first speed, even if every hole is skipped there.
  However high a later speed takes it, the simulated sensor holds 1 MPa at most, so that it still
  vents in 100 ms.
- A coefficient is worked out from the pressure before that's rounded.
- The CSV file is created empty, and stays empty if the program is stopped. Its lines end in LF, a
  reason has the report's words, and a hole's name is written as it is, even if a spreadsheet would
  take it for a formula.
- A CSV file that still has any name, such as a hard link, counts as renamed. One that's moved to
  another disk counts as removed.
- Numbers outside these ranges are refused: a run of 1 to 2,000 m, a speed of 0.1 to 25 m/s, an
  acceleration of 0.01 to 10 m/s², a tolerance of 0.5 to 100 Pa, a tube of 0.01 to 100 m with a bore
  of 0.1 to 10 mm, a true pressure within ±100,000 Pa, and a drift within ±500 Pa.
- An unknown column is refused, and so are two holes whose names differ only in case. Spaces around
  a speed in `--speeds` are ignored.
