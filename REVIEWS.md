# Reviews

## 2027-01-09, of 92d1048
**No bug was found in the program.** README.md called one thing proved that isn't so (2 below).

### What was tried
- 4,000 generated tables, each with a `loads` and a `blend` report, against a separate model in
  exact fractions. They had 1 to 7 grades, every rounding, tied prices, readings near 0% and 100%,
  margins, up to 1,000 trucks and blends of up to 250 kg. Every row and sentence agreed. So did the
  16 given cases.
- Odd CSV and JSON: byte-order marks, line endings, quotes, thousands separators, repeated or
  misspelled fields, too many places, and names in other scripts or that look like options.
- The edges of `--kg`, `--trucks` and the margins, links, pipes, files cut short and a full disk.
- Size: 200,000 loads and 1,000 grades each took about a second or less, and the dearest prices
  didn't overflow. 100,000 tonnes with margins on 15 grades took three minutes, in line with
  README.md's warning.

### For the owner to decide
These aren't counted as bugs, but each could cost a user. The table is examples/buyer.json, and
north and south are from examples/farm.csv.

1. **`--trucks` is refused even when another mix would fill the trucks at a gain.** `north south
   --kg 25000 --trucks 2` exits with 1, and prints no report. Yet 5,000 kg of north and 20,000 kg of
   south fits twice, is Noodle, and gains 1,920.00 a truck. Should that be suggested? This is the
   open question in NOTES.md.
2. **A safe blend can earn less than the buyer would have paid for its wheat unblended.** Take bins
   `a,25000,12.9,11,3` and `b,25000,9.5,11,3`, with `--kg 25000 --protein-margin 0.2`. It suggests
   13,602 kg of a, for at least 8,250.00 against 7,705.92 unblended. If the buyer reads all protein
   0.2 higher, the blend still earns 8,250.00, but a is Hard, and the same wheat unblended earns
   8,392.82. That's within rule 8, which is about the figure shown. Should the report warn when a
   bin is within a margin of a better grade?
3. **Two kinds of damaged CSV are graded without a warning.** Should either be refused?
   - Under a header that ends with an extra `note` column, the row `north,18,000,14.2,11.8,3.1` is
     read as 18 kg at 0% protein, and rejected. The comma in the weight makes up for the missing
     note. The same row is refused if there's no extra column.
   - If a file's last row, `a,25000,13.5,12,12.5`, loses its last three characters and its newline,
     it's Hard at 8,562.50 and not Feed at 5,750.00. A whole file may lack its last newline too.
4. **A range's two prices can be read the wrong way round.** Blend `a,25000,13,11,3` and
   `b,25000,17,11,3` with `--kg 25000`. The row says `1 to 24,999` of a, `24,999 to 1` of b, and
   `340.00 to 350.00`, but 1 kg of a pays 350.00. The weights go from end to end, and the prices
   from lowest to highest. Should the heading say so?
5. **A suggestion 2 kg from a limit has no "Careful" line.** If south holds 21,989 kg, `north south
   --kg 25000` suggests 3,011 kg of north with no caution. With 3,009 kg it's Standard, and earns
   1,000.00 less. Should the caution reach further than a kilogram?

The owner has already settled these gaps, which were tried again:
- Only one load size is tried. With 500 kg in north, 25,000 kg gets no suggestion, though 4,000 kg
  gains 344.09.
- Protein isn't corrected for moisture. If the buyer states it at a fixed moisture, README.md's own
  suggestion has 9.446% protein, and earns 1,000.00 less as Standard.
- Rejected wheat counts as nothing. South and gully show a gain of 4,570.00, though 2,070.00 of it
  would go if gully could be sold elsewhere at Feed's price.
- Wheat astride two grades may have no safe grade. If one ends at 10.5% protein and the other starts
  at 10.6%, the whole payment for wheat at 10.55% is shown as at risk within a margin of 0.1.
- A gain within one grade isn't suggested. Equal parts of the bins in 4 would gain 125.00.

The old estimator couldn't be compared with the farm's own, whose source isn't here.
