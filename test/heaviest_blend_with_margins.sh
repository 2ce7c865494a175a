#!/bin/sh
# The heaviest blend that the program takes, with a margin. This is the slowest script, so it has
# just the one run, and the others go on beside it.
set -eu
. "$(dirname "$0")/helpers.sh"

write_two_grades
write_full_bins

# With a margin of 0.2, Hard needs 13.15% protein.
"$PROGRAM" blend buyer.json bins.csv high low --kg 100000000 --protein-margin 0.2 > out
expect_line 'Suggested blend: 57,500,000 kg of high and 42,500,000 kg of low.'
expect_line 'With no margins, the best mix gains 2,625,000.00.'
