#!/bin/sh
# A file of 100,000 loads, with a margin and without.
set -eu
. "$(dirname "$0")/helpers.sh"

write_two_grades
awk 'BEGIN {
  print "name,kg,protein,moisture,undersized"
  for (i = 0; i < 100000; i++) printf "load %d,25000,12.%03d,11,3\n", i, i % 1000
}' > loads.csv

# Of the readings from 12.000% to 12.999%, the five from 12.945% to 12.949% are promised Hard.
"$PROGRAM" loads buyer.json loads.csv > out
expect_line 'The old estimate disappoints on 500 of 100,000 loads.'

# With a margin of 0.2, Hard needs 13.15% protein. So each of the 5,000 Hard loads risks 1,250.00.
"$PROGRAM" loads buyer.json loads.csv --protein-margin 0.2 > out
expect_line 'At risk within the margins: 6,250,000.00.'
