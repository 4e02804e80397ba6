# Reviews

## 2027-01-06, at cc91c9e
One bug was found. In the commands below, `towscan` is the built program.

### Bug: a survey deletes another survey's finished CSV file
Start a survey that takes a few seconds. While it runs, remove its empty file, and use that name for
another survey:

    (echo hole,length_m,bore_mm; seq -f 'h%g,4,0.8' 96) > many.csv
    towscan many.csv --run-length 60 --speeds $(seq -s, 0.5 0.01 4) --csv out.csv > first.txt &
    sleep 0.3; rm out.csv
    towscan examples/hull.csv --run-length 60 --csv out.csv
    wc -l out.csv     # 9 lines: the second survey's results
    wait; ls out.csv  # No such file or directory

- **The right answer:** the first survey says that its file was lost and exits with 3, and out.csv
  still has the second survey's results. The command refuses a file that exists so as not to destroy
  results. NOTES.md lets it remove only the file that it created, and `main` says that "the only file
  that's ever written or removed is one that this run created".
- **What it did:** the first survey deleted the second's file, in three tries out of three. It exited
  with 3 and `the CSV file was lost: "out.csv": no such file or folder`, though a file was there, and
  didn't say that it had deleted one. It also printed two notes meant for a programmer, on
  `Disk.unlink` and `Disk.close`. A file that's put there by `mv other.csv out.csv` is deleted too.
- **How likely it is:** the file has to be replaced during the survey. This one takes 5 s, and most
  take far less.

### For the owner to decide
These are gaps that README.md or NOTES.md names, and that could hurt a user. Each was tried.

1. **Slips that cancel give wrong pressures with no warning.** You've accepted this limit, but it can
   also hide a blockage. With `examples/hull.csv --run-length 60 --sim-miss-step 13
   --sim-double-step 15`, bulb gets 1979.9 Pa for 1240, shoulder gets 1239.1 for -610, and shoulder's
   60% blockage isn't mentioned. A turn with every step doubled gave the reference port's 500 Pa for
   a hole at 1000, with the all-clear and exit code 0.
2. **"The zero couldn't be read near enough in time" is wider than the limit that you accepted,**
   which is a carriage that takes minutes to reach its speed. At `--tolerance 0.5`, 30 s is enough,
   and in a short run every hole is a first hole: `examples/hull.csv --run-length 95 --speed 3
   --acceleration 0.1` uses 10 runs and measures nothing, with that reason for six holes. At that
   tolerance, a clear 16 m tube of 0.3 mm bore gets it too, with the usual carriage, a 200 m run and
   no drift.
3. **With `--speed`, any skipped hole costs the all-clear,** though the ticket says that an otherwise
   clean survey still gets it. This is open question 1 in NOTES.md.
4. **A sealed tube keeps "the tube didn't respond" above its top speed.** This is open question 2.
5. **A very quick tube can be partly blocked and get the all-clear,** as a 0.5 m tube of 3 mm bore
   did at 60%. Its pressure was right.
6. **A survey that's stopped leaves an empty CSV file,** which has to be removed before that name can
   be used again. A hole named `=1+1` is written to the file as it is, for a spreadsheet to run.

### What else was tried, with no bug found
- The 23 given cases.
- 44,000 random surveys, with 1.16 million measured pressures checked against the simulator's truth.
  Of those, 20,000 mixed up to 64 holes, up to four speeds, top speeds, slips, jams, `--max-runs` and
  pressures at the sensor's limits, and compared the report, the file and the exit code. The rest had
  small steps between holes, and partial blockages. No clear tube was called blocked, and the only
  pressure outside the tolerance came from a doubled turn, as in 1 above.
- Top speeds at and past each end of the range, and text that's nearly a number. A byte order mark,
  CRLF, ragged rows, a repeated header or column, odd names, and the program's own file as its input.
- Links, pipes, folders and devices as paths. A full or closed output, a CSV file cut short by a size
  limit, and one renamed during the survey.
- Large inputs: 10,000 holes at three speeds on 2,000 m runs took 31 s, and 48 very slow tubes on
  2,000 m runs at 0.1 m/s took 28 s.

## 2027-01-06, a second review, at e589e6a
This one looked where the first didn't, and found one small bug. The bug above is worse, and is
still there.

### Bug: a run with no room at speed is sometimes towed, and not refused

    towscan examples/hull.csv --run-length 49 --speed 1.4 --acceleration 0.04 --csv out.csv

- **The right answer:** a refusal, with exit code 2, no run and no file. Speeding up and braking take
  1.4² / 0.04 = 49 m, which is the whole run. NOTES.md refuses a run that's too short, and the
  program and its tests count this edge as too short: it refuses 36 m at 1.2 m/s and 64 m at 1.6 m/s
  at this acceleration, and 8 m with the defaults.
- **What it did:** it made 8 runs, measured nothing, created out.csv and exited with 1. With
  `--speeds 1.4,1 --max-runs 8`, that left no runs for 1 m/s. `--run-length 3.92 --speed 1.4` does
  the same with the usual carriage, and its rows say that the tubes "didn't settle in a whole run".
- **How much it matters:** little. The length has to be exactly on the edge, and no pressure is
  wrong.

### For the owner to decide
These follow on from the six above. Each was seen, and none gave a wrong pressure.

7. **An ordinary tube can be 40% blocked and get the all-clear.** NOTES.md warns of this only for
   very quick tubes. With the sample hull's header, the rows `a,3,0.8,-180,` and `b,3,0.8,-150,40`
   and `--run-length 60`, 10 of the seeds from 1 to 60 give the all-clear. `--sim-seed 11` does,
   though it prints a lag that's 2.4 times what b's size says. It happens when a hole is near the
   last one's pressure, and more often at a wide tolerance. At 50% it was rare, and at 60% it wasn't
   seen. The rule says only "clearly over twice as slow", so it isn't counted as a bug.
8. **Neighbors at the same pressure cost many more runs,** as they might along a parallel midbody.
   On 30 m runs, 96 tubes of 4 m and 0.8 mm take 22 runs if all are at -180 Pa, and 4 if they
   alternate between -180 and -80. README.md gives the second look, but not what it costs.
9. **The two limits on slow tubes aren't only near 0.5 Pa.** A clear 16 m tube of 0.3 mm bore, at
   300 Pa on a 400 m run, "didn't settle in a minute" at the default tolerance with
   `--sim-drift 500`. At `--tolerance 1` and the default drift, its zero "couldn't be read near
   enough in time". At 2 Pa, only tubes that lag by 15 s or more were lost.
10. **A run that's too short for any tube to settle is still towed, once for each hole.**
    `examples/hull.csv --run-length 8.001` has half a millisecond at speed, and takes 8 runs.
11. **What's written into the CSV file during a survey stays there, with no warning.** After
    `cp other.csv out.csv` in mid-survey, out.csv had two headers and both sets of rows, and the
    exit code was 0. Whoever fixes the first review's bug should try this too.

### What else was tried, with no bug found
- 2.9 million nearly sealed tubes, whose readings creep by about as much as counts as moving. None
  passed off the last hole's pressure as its own.
- 100,000 surveys over the whole ranges of tube size, speed, acceleration and tolerance, and 25,000
  of slow clear tubes, with drifts up to ±500 Pa. All 354,000 pressures were within the tolerance,
  and no clear tube was called blocked. Ten partly blocked tubes were suspected with a lag just
  under twice their due, all at the most drift.
- Each missed or doubled step among the first 60, with each later slip or jam there, on short and
  long runs (21,240 surveys). Only a miss and a double less than a turn apart gave a wrong answer,
  as in 1 above.
- 1,000 series, each compared with itself: the first speed goes as it would alone, top speeds that
  are never passed change nothing, and `--density` changes only the coefficients, which are right.
- Twelve surveys racing for one `--csv` name, of which just one ran. The file's folder renamed, or a
  link to it changed, in mid-survey. A path with `..` after a link, a name that isn't UTF-8, and all
  three standard streams closed.
- Seeds, step numbers and `--max-runs` at the ends of 64 bits. Lists of tubes that are cut short,
  in UTF-16, or have blank lines, empty rows, decimal commas or stray quotes.
