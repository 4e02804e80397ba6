#!/bin/sh
# Tries the built program, $PROGRAM, in an empty folder.
set -e

printf 'hole,length_m,bore_mm\nbow,3,0.8\n' > tubes.csv
"$PROGRAM" tubes.csv --run-length 30 | grep -q '^bow '
