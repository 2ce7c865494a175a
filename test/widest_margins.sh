#!/bin/sh
# A truckload with the widest margins, on a table that keeps four places and has a grade with all
# the adjustments that it may. It takes under a second, where trying each finding would never end.
set -eu
. "$(dirname "$0")/helpers.sh"

# From 5% to 15% protein, Mill's price falls to 295.00 and climbs back to 300.00 a hundred times.
teeth() {
  awk -v start="$1" 'BEGIN {
    for (i = 0; i < 100; i++) {
      printf "%s{\"reading\": \"protein\", \"side\": \"above\", ", (i ? "," : "")
      from = start + i / 10
      printf "\"from\": %.2f, \"to\": %.2f, \"per_point\": 100}", from, from + 0.05
    }
  }'
}

write_table 4 '
  {"name": "Mill", "price": 300, "min_protein": 5,
   "deductions": ['"$(teeth 5)"'], "bonuses": ['"$(teeth 5.05)"']},
  {"name": "Feed", "price": 200}'
printf 'name,kg,protein,moisture,undersized\nhigh,25000,14,11,6\nlow,25000,4,13,9\n' > bins.csv

timeout 10 "$PROGRAM" blend buyer.json bins.csv high low --kg 25000 \
  --protein-margin 5 --moisture-margin 5 --undersized-margin 5 > out
expect_line 'Suggested blend: 15,000 kg of high and 10,000 kg of low.'
expect_line 'It earns 7,500.00, against 6,500.00 unblended.'
expect_line "Within the margins it's safe as Mill, and earns at least 7,375.00."
expect_line 'With no margins, the best mix gains 2,250.00.'
