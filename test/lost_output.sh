#!/bin/sh
# A report that can't be written mustn't look like a success, since its warnings are lost with it.
set -eu
. "$(dirname "$0")/helpers.sh"

write_table 1 '{"name": "Any", "price": 100}'
printf 'name,kg,protein,moisture,undersized\na,1000,12,11,3\n' > loads.csv

code=0
"$PROGRAM" loads buyer.json loads.csv >&- 2> err || code=$?
[ "$code" = 3 ] || { echo "expected exit code 3, but got $code: $(cat err)"; exit 1; }
grep -q '^wheat: the output is incomplete: ' err || { echo "the message was: $(cat err)"; exit 1; }
