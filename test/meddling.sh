#!/bin/sh
# Meddles with the CSV file of the built program, $PROGRAM, in mid-survey. Only a real disk shows
# all that the runtime adds to standard error.
set -e

(echo hole,length_m,bore_mm; seq -f 'h%g,4,0.8' 96) > tubes.csv
speeds=$(seq -s, 0.5 0.01 4)
"$PROGRAM" tubes.csv --run-length 60 --csv other.csv > /dev/null

# Starts a survey that takes seconds, and holds it still for the commands in $1.
survey_with() {
  rm -f out.csv
  "$PROGRAM" tubes.csv --run-length 60 --speeds "$speeds" --csv out.csv > report 2> errors &
  while [ ! -e out.csv ]; do kill -0 $!; done
  kill -STOP $!
  code=0
  sh -ec "[ ! -s out.csv ]; $1" || code=$?
  kill -CONT $!
  [ "$code" = 0 ]
  wait $! || code=$?
  [ "$(tail -n 1 report)" = 'No blockages are suspected.' ]
}

# Expects the file to be lost for the reason $1, and out.csv to hold just the other results.
check_lost() {
  [ "$code" = 3 ]
  echo "towscan: the CSV file was lost: \"out.csv\": $1" | diff - errors
  cmp other.csv out.csv
}

survey_with 'rm out.csv; "$PROGRAM" tubes.csv --run-length 60 --csv out.csv > /dev/null'
check_lost 'it was removed or replaced'

survey_with 'cp other.csv out.csv'
check_lost 'something else was written to it'

survey_with 'mv out.csv moved.csv; cp other.csv out.csv'
[ "$code" = 0 ]
[ ! -s errors ]
[ "$(wc -l < moved.csv)" = 33697 ]
cmp other.csv out.csv
