# Notes

## Open questions
None.

## Rules that must always hold
1. Every hole is reported exactly once for each speed, as measured or with a reason it wasn't, and
   the report and the CSV file agree.
2. Readings taken while the carriage is accelerating are never used.
3. If the index mark is misplaced, everything since the last good mark is measured again.
4. A pressure or coefficient that's given for a speed comes only from readings taken at that steady
   speed. Before rounding it's within the tolerance, though the scanner moved on early and the
   sensor drifted.
5. A blocked tube never passes off the last hole's pressure as its own, and a clear tube isn't
   called blocked.
6. A hole that the end of a run cuts short is carried into the next run.
7. The report never says that no blockages are suspected unless every hole was measured at some
   speed.
8. Each hole that was measured at no speed is named exactly once in the part on blockages: as
   suspected, or as not checked. No hole that was measured at any speed is named as not checked.
9. A tube that's suspected at one speed stays suspected, whatever later speeds show.
10. A tube that didn't respond or was far too slow is never visited again, and keeps that reason at
    every later speed, even one above its top speed.
11. A refusal comes before the first run, and creates or changes no file.
12. Unless the valve slips, it never stops at a hole in a run that's faster than that hole's top
    speed.
13. If no speed is above any hole's top speed, the report, the CSV file and the exit code are just as
    they are without the column `max_speed_m_s`.
14. A survey never removes or adds to results that it didn't write, even when its own write fails.
    README.md gives the instants that can't be guarded.
15. A run with under 30 ms at speed is never towed, and creates no file.

## Other rules
- The valve turns one way, at 20 ms a step, and the sensor is shut off while it turns. The tubes are
  full of air.
- The mark is checked at every step. The survey begins by turning the valve to it, once for the
  whole series, and those steps count in `--sim-miss-step` and the like.
- After five misplaced marks in a row, three turns with no mark, or ten runs in a row that misplaced
  marks left with nothing to keep, the survey stops, and the holes that are left are reported as
  "the valve failed".
- Braking counts as accelerating. The zero may be read at rest, but a hole only at speed.
- The zero is read at the start of each run and after each lap. A lap ends after the visit in which
  its zero turns 15 s old. A pressure is withheld if the drift could have curved by over a quarter
  of the tolerance between its two zeros. A lap also ends if one more visit could do that to the
  first hole of a run, which isn't tried again.
- A hole is given up for lack of time only if it was the first of its run, or took a full minute.
- Near the end of a run, a tube that should settle in time goes ahead of one that shouldn't. A hole
  that began a lap and had its pressure withheld waits for the holes after it.
- A tube that's clearly over twice as slow as its size says is a suspected blockage, even if its
  hole isn't measured, and is still measured if it settles. One that's clearly over ten times as
  slow is given up. A lag that's shorter than one sample is never called slow.
- A visit whose hole is carried over leaves no suspicion, however slow its tube looked. If the
  survey stops before it's back there, that tube is named as not checked.
- The sensor's range is ±8,192 Pa, with 1 Pa of noise, and a sample takes 2 ms. A hole whose
  reading clips is looked at again if the last hole had left the sensor within 50 Pa of its limit.
- Runs are 10 simulated minutes apart, and there's no limit on them without `--max-runs`. When a
  speed is finished in mid-run, the carriage goes on to the end, and the rest of that run isn't
  used.
- The 30 ms are worked out exactly from the numbers as given, up to 15 significant digits. A longer
  number may be rounded first.
- Spaces around a speed in `--speeds` are ignored. The range of `sim_pressure_pa` applies at the
  first speed only. However high a later speed takes it, the simulated sensor holds 1 MPa at most, so
  that it still vents in 100 ms.
- A speed at which every hole is skipped is still refused if the run is too short for it. If it's
  the first speed, it's still the one that `sim_pressure_pa` is given at.
- A coefficient is worked out from the pressure before that's rounded.
- The CSV file is created, empty, before the first run, and stays empty if the program is stopped.
  Its lines end in LF, a reason has the report's words, and a hole's name is written as it is, even
  if a spreadsheet would take it for a formula.
- A CSV file that still has any name, such as a hard link, counts as renamed. One that's moved to
  another disk counts as removed.
- Numbers outside these ranges are refused: a run of 1 to 2,000 m, a speed of 0.1 to 25 m/s, an
  acceleration of 0.01 to 10 m/s², a tolerance of 0.5 to 100 Pa, a tube of 0.01 to 100 m with a bore
  of 0.1 to 10 mm, a true pressure within ±100,000 Pa, and a drift within ±500 Pa.
- An unknown column is refused, and so are two holes whose names differ only in case.
