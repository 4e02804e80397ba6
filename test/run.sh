#!/bin/sh
# Runs the built program, $PROGRAM, on a full-size hull and on a far larger one.
set -e

# Prints a list of $1 tubes. One in 16 is sealed, and the pressures are in column 4.
tubes() {
  awk -v count="$1" 'BEGIN {
    print "hole,length_m,bore_mm,sim_pressure_pa,sim_blocked_percent"
    for (i = 1; i <= count; i++)
      printf "p%d,%.1f,0.8,%.1f,%d\n", i, 2 + i % 5, 1500 * sin(i / 3), i % 16 ? 0 : 100
  }'
}

# Checks that the report has each hole once, in order: within $1 Pa, or else sealed and suspected.
check_report() {
  awk -v tolerance="$1" '
    NR == FNR { if (FNR > 1) { split($0, cell, ","); truth[++count] = cell[4] }; next }
    /^p[0-9]/ {
      if ($1 != "p" ++seen) bad = bad "\n" $0
      else if (seen % 16 == 0) { if ($2 != "-") bad = bad "\n" $0 }
      else if ($2 == "-" || ($2 - truth[seen]) ^ 2 > tolerance ^ 2) bad = bad "\n" $0
    }
    /^  p[0-9]/ { if ($1 != "p" 16 * ++suspects ":") bad = bad "\n" $0 }
    END {
      if (bad == "" && seen == count && suspects == int(count / 16)) exit 0
      print seen " holes and " suspects " suspects, with these wrong:" bad
      exit 1
    }' tubes.csv report
}

# Surveys $count tubes through one slip, expecting a tolerance of $1. The rest are options.
survey() {
  tolerance=$1
  shift
  code=0
  "$PROGRAM" tubes.csv --run-length 30 --sim-miss-step $((count + 20)) "$@" > report || code=$?
  [ "$code" = 1 ]
  check_report "$tolerance"
  grep -q 'The index mark was misplaced 1 time' report
}

# Stops after one run, and expects the last line to name each hole that's left and isn't suspected.
survey_one_run() {
  code=0
  "$PROGRAM" tubes.csv --run-length 30 --max-runs 1 > report || code=$?
  [ "$code" = 1 ]
  left=$(awk '/no runs were left$/ { printf "%s%s", count++ ? ", " : "", $1 }' report)
  [ "$(tail -n 1 report)" = "Not checked for blockages: $left" ]
}

# Surveys three speeds through one slip. The file has to have each hole once at each speed, within
# 0.5 Pa or else sealed and suspected, and with the coefficient that the report's table has.
survey_series() {
  rm -f out.csv
  code=0
  "$PROGRAM" tubes.csv --run-length 40 --speeds 2,0.5,3.5 --tolerance 0.5 --sim-drift 500 \
    --sim-miss-step $((count + 20)) --csv out.csv > report || code=$?
  [ "$code" = 1 ]
  awk -F '[ ,]+' -v count="$count" '
    BEGIN { split("2 0.5 3.5", speeds) }
    FILENAME == "tubes.csv" { truth[$1] = $4; next }
    FILENAME == "report" { if (/^p[0-9]/) for (i = 1; i <= 3; i++) table[$1, i] = $(i + 1); next }
    FNR > 1 {
      split($0, cell, ",")
      hole = rows % count + 1
      sweep = int(rows / count) + 1
      rows++
      error = cell[3] - truth[$1] * (cell[2] / 2) ^ 2
      if ($1 != "p" hole || cell[2] != speeds[sweep]) bad = bad "\n" $0
      else if (hole % 16 == 0) {
        if (table[$1, sweep] != "-" || cell[8] != "suspected") bad = bad "\n" $0
      } else if (cell[4] != table[$1, sweep] || error ^ 2 > 0.25 || cell[8] != "") bad = bad "\n" $0
    }
    END {
      if (bad == "" && rows == 3 * count) exit 0
      print rows " rows, with these wrong:" bad
      exit 1
    }' tubes.csv report out.csv
}

# Gives the holes top speeds, and surveys four speeds through one slip. A hole has to be skipped just
# where it's too fast, and elsewhere within 0.5 Pa. The sealed tubes are among those that are always
# skipped, so they aren't checked, and the exit code is 0.
survey_with_top_speeds() {
  rm -f out.csv
  awk '{ print $0 "," (NR == 1 ? "max_speed_m_s" : (NR - 1) % 4 + 0.25) }' tubes.csv > limited.csv
  "$PROGRAM" limited.csv --run-length 40 --speeds 2,3.5,0.5,3.25 --tolerance 0.5 --sim-drift 500 \
    --sim-miss-step $((count + 20)) --csv out.csv > report
  awk -F , -v count="$count" '
    NR == FNR { truth[$1] = $4; top[$1] = $6; next }
    FNR > 1 {
      if ($1 != "p" (rows++ % count + 1)) bad = bad "\n" $0
      else if ($8 != (top[$1] < 0.5 ? "not checked" : "")) bad = bad "\n" $0
      else if ($2 > top[$1]) { if ($3 != "" || $9 != "above its top speed") bad = bad "\n" $0 }
      else if ($3 == "" || ($3 - truth[$1] * ($2 / 2) ^ 2) ^ 2 > 0.25) bad = bad "\n" $0
    }
    END {
      if (bad == "" && rows == 4 * count) exit 0
      print rows " rows, with these wrong:" bad
      exit 1
    }' limited.csv out.csv
}

for count in 48 2000; do
  tubes "$count" > tubes.csv
  survey 2
  survey 0.5 --tolerance 0.5 --sim-drift 500
  survey 25 --tolerance 25 --sim-drift -500
  survey_one_run
  survey_series
  survey_with_top_speeds
done

# A report that can't be written doesn't cost the file.
code=0
"$PROGRAM" tubes.csv --run-length 30 --csv kept.csv > /dev/full 2> errors || code=$?
[ "$code" = 3 ]
[ "$(wc -l < kept.csv)" = 2001 ]
