#!/bin/sh
# The heaviest blend that the program takes.
set -eu
. "$(dirname "$0")/helpers.sh"

write_two_grades
write_full_bins

# The blend has 12.945% protein at 47.25% of high, and 12.95% at 47.5%.
"$PROGRAM" blend buyer.json bins.csv high low --kg 100000000 > out
expect_line 'The old estimate disappoints on 250,000 of 99,999,999 mixes.'
expect_line 'Suggested blend: 47,500,000 kg of high and 52,500,000 kg of low.'
expect_line 'It earns 34,000,000.00, against 31,375,000.00 unblended.'
