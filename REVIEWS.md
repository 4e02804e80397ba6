# Reviews

## 2027-01-06, at cc91c9e
One bug was found. In the commands below, `towscan` is the built program.

### Bug: a survey deletes another survey's finished CSV file
Start a survey that takes a few seconds. While it runs, remove its empty file, and use that name for
another survey:

    (echo hole,length_m,bore_mm; seq -f 'h%g,4,0.8' 96) > many.csv
    towscan many.csv --run-length 60 --speeds $(seq -s, 0.5 0.01 4) --csv out.csv > first.txt &
    sleep 0.3; rm out.csv
    towscan examples/hull.csv --run-length 60 --csv out.csv
    wc -l out.csv     # 9 lines: the second survey's results
    wait; ls out.csv  # No such file or directory

- **The right answer:** the first survey says that its file was lost and exits with 3, and out.csv
  still has the second survey's results. The command refuses a file that exists so as not to destroy
  results. NOTES.md lets it remove only the file that it created, and `main` says that "the only file
  that's ever written or removed is one that this run created".
- **What it did:** the first survey deleted the second's file, in three tries out of three. It exited
  with 3 and `the CSV file was lost: "out.csv": no such file or folder`, though a file was there, and
  didn't say that it had deleted one. It also printed two notes meant for a programmer, on
  `Disk.unlink` and `Disk.close`. A file that's put there by `mv other.csv out.csv` is deleted too.
- **How likely it is:** the file has to be replaced during the survey. This one takes 5 s, and most
  take far less.

### For the owner to decide
These are gaps that README.md or NOTES.md names, and that could hurt a user. Each was tried.

1. **Slips that cancel give wrong pressures with no warning.** You've accepted this limit, but it can
   also hide a blockage. With `examples/hull.csv --run-length 60 --sim-miss-step 13
   --sim-double-step 15`, bulb gets 1979.9 Pa for 1240, shoulder gets 1239.1 for -610, and shoulder's
   60% blockage isn't mentioned. A turn with every step doubled gave the reference port's 500 Pa for
   a hole at 1000, with the all-clear and exit code 0.
2. **"The zero couldn't be read near enough in time" is wider than the limit that you accepted,**
   which is a carriage that takes minutes to reach its speed. At `--tolerance 0.5`, 30 s is enough,
   and in a short run every hole is a first hole: `examples/hull.csv --run-length 95 --speed 3
   --acceleration 0.1` uses 10 runs and measures nothing, with that reason for six holes. At that
   tolerance, a clear 16 m tube of 0.3 mm bore gets it too, with the usual carriage, a 200 m run and
   no drift.
3. **With `--speed`, any skipped hole costs the all-clear,** though the ticket says that an otherwise
   clean survey still gets it. This is open question 1 in NOTES.md.
4. **A sealed tube keeps "the tube didn't respond" above its top speed.** This is open question 2.
5. **A very quick tube can be partly blocked and get the all-clear,** as a 0.5 m tube of 3 mm bore
   did at 60%. Its pressure was right.
6. **A survey that's stopped leaves an empty CSV file,** which has to be removed before that name can
   be used again. A hole named `=1+1` is written to the file as it is, for a spreadsheet to run.

### What else was tried, with no bug found
- The 23 given cases.
- 44,000 random surveys, with 1.16 million measured pressures checked against the simulator's truth.
  Of those, 20,000 mixed up to 64 holes, up to four speeds, top speeds, slips, jams, `--max-runs` and
  pressures at the sensor's limits, and compared the report, the file and the exit code. The rest had
  small steps between holes, and partial blockages. No clear tube was called blocked, and the only
  pressure outside the tolerance came from a doubled turn, as in 1 above.
- Top speeds at and past each end of the range, and text that's nearly a number. A byte order mark,
  CRLF, ragged rows, a repeated header or column, odd names, and the program's own file as its input.
- Links, pipes, folders and devices as paths. A full or closed output, a CSV file cut short by a size
  limit, and one renamed during the survey.
- Large inputs: 10,000 holes at three speeds on 2,000 m runs took 31 s, and 48 very slow tubes on
  2,000 m runs at 0.1 m/s took 28 s.
