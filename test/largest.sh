#!/bin/sh
# Runs the built program, $PROGRAM, on the heaviest blend that it takes and on a long list of loads.
set -eu

expect_line() {
  grep -qxF -- "$1" out || { echo "expected '$1', but got: $(tail -n 20 out)"; exit 1; }
}

cat > buyer.json <<'JSON'
{
  "rounding": {
    "protein": {"places": 1, "mode": "half_up"},
    "moisture": {"places": 1, "mode": "half_up"},
    "undersized": {"places": 1, "mode": "half_up"}
  },
  "grades": [
    {"name": "Hard", "price": 340, "min_protein": 13},
    {"name": "Standard", "price": 290}
  ]
}
JSON

# The blend has 12.945% protein at 47.25% of high, and 12.95% at 47.5%.
cat > bins.csv <<'CSV'
name,kg,protein,moisture,undersized
high,100000000,14,11,3
low,100000000,12,11,3
CSV
"$PROGRAM" blend buyer.json bins.csv high low --kg 100000000 > out
expect_line 'The old estimate disappoints on 250,000 of 99,999,999 mixes.'
expect_line 'Suggested blend: 47,500,000 kg of high and 52,500,000 kg of low.'
expect_line 'It earns 34,000,000.00, against 31,375,000.00 unblended.'

# Of the readings from 12.000% to 12.999%, the five from 12.945% to 12.949% are promised Hard.
awk 'BEGIN {
  print "name,kg,protein,moisture,undersized"
  for (i = 0; i < 100000; i++) printf "load %d,25000,12.%03d,11,3\n", i, i % 1000
}' > loads.csv
"$PROGRAM" loads buyer.json loads.csv > out
expect_line 'The old estimate disappoints on 500 of 100,000 loads.'

# With a margin of 0.2, Hard needs 13.15% protein. So each of the 5,000 Hard loads risks 1,250.00.
"$PROGRAM" blend buyer.json bins.csv high low --kg 100000000 --protein-margin 0.2 > out
expect_line 'Suggested blend: 57,500,000 kg of high and 42,500,000 kg of low.'
expect_line 'With no margins, the best mix gains 2,625,000.00.'
"$PROGRAM" loads buyer.json loads.csv --protein-margin 0.2 > out
expect_line 'At risk within the margins: 6,250,000.00.'

# A thousand trucks that take nearly all of a full bin, then all of both, and then more than both.
"$PROGRAM" blend buyer.json bins.csv high low --kg 190000 --trucks 1000 > out
expect_line 'For 1,000 trucks: 90,250,000 kg of high and 99,750,000 kg of low.'
expect_line 'In all that earns 64,600,000.00, against 59,612,500.00 unblended.'
"$PROGRAM" blend buyer.json bins.csv high low --kg 200000 --trucks 1000 > out
expect_line 'Only mixes that the bins can supply for 1,000 trucks are shown.'
expect_line 'For 1,000 trucks: 100,000,000 kg of high and 100,000,000 kg of low.'
"$PROGRAM" blend buyer.json bins.csv high low --kg 200001 --trucks 1000 > out 2>&1 || echo "exit $?" >> out
expect_line "wheat: the two bins can't fill 1,000 trucks of 200,001 kg with one mix"
expect_line 'exit 1'
