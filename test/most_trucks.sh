#!/bin/sh
# A thousand trucks that take nearly all of a full bin, then all of both, and then more than both.
set -eu
. "$(dirname "$0")/helpers.sh"

write_two_grades
write_full_bins

"$PROGRAM" blend buyer.json bins.csv high low --kg 190000 --trucks 1000 > out
expect_line 'For 1,000 trucks: 90,250,000 kg of high and 99,750,000 kg of low.'
expect_line 'In all that earns 64,600,000.00, against 59,612,500.00 unblended.'

"$PROGRAM" blend buyer.json bins.csv high low --kg 200000 --trucks 1000 > out
expect_line 'Only mixes that the bins can supply for 1,000 trucks are shown.'
expect_line 'For 1,000 trucks: 100,000,000 kg of high and 100,000,000 kg of low.'

"$PROGRAM" blend buyer.json bins.csv high low --kg 200001 --trucks 1000 > out 2>&1 || echo "exit $?" >> out
expect_line "wheat: the two bins can't fill 1,000 trucks of 200,001 kg with one mix"
expect_line 'exit 1'
