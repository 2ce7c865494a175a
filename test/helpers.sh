# What the scripts share. Each starts in an empty folder, with the built program in $PROGRAM.

# expect_line LINE: fails unless the file `out` has just this line.
expect_line() {
  grep -qxF -- "$1" out || { echo "expected '$1', but got: $(tail -n 20 out)"; exit 1; }
}

# write_table PLACES GRADES: writes buyer.json, which rounds every reading half up to those places.
write_table() {
  rounding="{\"places\": $1, \"mode\": \"half_up\"}"
  cat > buyer.json <<JSON
{
  "rounding": {"protein": $rounding, "moisture": $rounding, "undersized": $rounding},
  "grades": [$2]
}
JSON
}

write_two_grades() {
  write_table 1 '
    {"name": "Hard", "price": 340, "min_protein": 13},
    {"name": "Standard", "price": 290}'
}

# Each of these bins holds the most that a bin may.
write_full_bins() {
  cat > bins.csv <<'CSV'
name,kg,protein,moisture,undersized
high,100000000,14,11,3
low,100000000,12,11,3
CSV
}
