# Reviews

## 2027-01-09, of 92d1048
**No bug was found in the program.** README.md called one thing proved that isn't so (2 below).

### What was tried
- 4,000 generated tables, each with a `loads` and a `blend` report, against a separate model in
  exact fractions. They had 1 to 7 grades, every rounding, tied prices, readings near 0% and 100%,
  margins, up to 1,000 trucks and blends of up to 250 kg. Every row and sentence agreed. So did the
  16 given cases.
- Odd CSV and JSON: byte-order marks, line endings, quotes, thousands separators, repeated or
  misspelled fields, too many places, and names in other scripts or that look like options.
- The edges of `--kg`, `--trucks` and the margins, links, pipes, files cut short and a full disk.
- Size: 200,000 loads and 1,000 grades each took about a second or less, and the dearest prices
  didn't overflow. 100,000 tonnes with margins on 15 grades took three minutes, in line with
  README.md's warning.

### For the owner to decide
These aren't counted as bugs, but each could cost a user. The table is examples/buyer.json, and
north and south are from examples/farm.csv.

1. **`--trucks` is refused even when another mix would fill the trucks at a gain.** `north south
   --kg 25000 --trucks 2` exits with 1, and prints no report. Yet 5,000 kg of north and 20,000 kg of
   south fits twice, is Noodle, and gains 1,920.00 a truck. Should that be suggested? This is the
   open question in NOTES.md.
2. **A safe blend can earn less than the buyer would have paid for its wheat unblended.** Take bins
   `a,25000,12.9,11,3` and `b,25000,9.5,11,3`, with `--kg 25000 --protein-margin 0.2`. It suggests
   13,602 kg of a, for at least 8,250.00 against 7,705.92 unblended. If the buyer reads all protein
   0.2 higher, the blend still earns 8,250.00, but a is Hard, and the same wheat unblended earns
   8,392.82. That's within rule 8, which is about the figure shown. Should the report warn when a
   bin is within a margin of a better grade?
3. **Two kinds of damaged CSV are graded without a warning.** Should either be refused?
   - Under a header that ends with an extra `note` column, the row `north,18,000,14.2,11.8,3.1` is
     read as 18 kg at 0% protein, and rejected. The comma in the weight makes up for the missing
     note. The same row is refused if there's no extra column.
   - If a file's last row, `a,25000,13.5,12,12.5`, loses its last three characters and its newline,
     it's Hard at 8,562.50 and not Feed at 5,750.00. A whole file may lack its last newline too.
4. **A range's two prices can be read the wrong way round.** Blend `a,25000,13,11,3` and
   `b,25000,17,11,3` with `--kg 25000`. The row says `1 to 24,999` of a, `24,999 to 1` of b, and
   `340.00 to 350.00`, but 1 kg of a pays 350.00. The weights go from end to end, and the prices
   from lowest to highest. Should the heading say so?
5. **A suggestion 2 kg from a limit has no "Careful" line.** If south holds 21,989 kg, `north south
   --kg 25000` suggests 3,011 kg of north with no caution. With 3,009 kg it's Standard, and earns
   1,000.00 less. Should the caution reach further than a kilogram?

The owner has already settled these gaps, which were tried again:
- Only one load size is tried. With 500 kg in north, 25,000 kg gets no suggestion, though 4,000 kg
  gains 344.09.
- Protein isn't corrected for moisture. If the buyer states it at a fixed moisture, README.md's own
  suggestion has 9.446% protein, and earns 1,000.00 less as Standard.
- Rejected wheat counts as nothing. South and gully show a gain of 4,570.00, though 2,070.00 of it
  would go if gully could be sold elsewhere at Feed's price.
- Wheat astride two grades may have no safe grade. If one ends at 10.5% protein and the other starts
  at 10.6%, the whole payment for wheat at 10.55% is shown as at risk within a margin of 0.1.
- A gain within one grade isn't suggested. Equal parts of the bins in 4 would gain 125.00.

The old estimator couldn't be compared with the farm's own, whose source isn't here.

## 2027-01-09, of 6d0140d
**No bug was found.** This review looked where the one above didn't. It didn't check README.md's
list of what's proved again.

### What was tried
- 1,000 generated blends of real truckloads, from 8,000 to 45,000 kg, against a new model in exact
  integers. They had 2 to 12 grades, up to six adjustments a grade and every rounding mode, and half
  had margins of up to two points. Every range and sentence agreed.
- Rule 11, against a build from before `--trucks` (4b86cc9). Those 1,000 reports were the same to
  the byte, and 30,000 tonnes took as long, with margins and without.
- The C estimator's process: killed, paused for 15 seconds, and missing. A killed or missing one
  gives an error and no report, and a pause changes nothing. Interrupting or killing the program
  leaves nothing running.
- Running it through a link, with no environment, with its streams closed, and 40 times at once.
  Replacing its files during a blend, and piping a report back in.
- Numbers with exponents, signs, many digits or values that would wrap, JSON nulls and strings in
  place of numbers, and a spreadsheet's blank rows. Each was read rightly or refused, and blank rows
  were skipped. Bins named like paths, numbers or commands were found.

### For the owner to decide
These aren't counted as bugs, and those of the review above are still open. The table is
examples/buyer.json, and north, south and creek are from examples/farm.csv.

1. **One kilogram can turn a suggestion's gain into a loss, with no "Careful" line.** Set protein's
   `places` to 0, and blend `a,25000,15.5,11,3` and `b,25000,11.4,11,3` with `--kg 25000`. It
   suggests 18,903 kg of a, for 8,750.00 against 8,628.06 unblended. With 18,902 kg it's still Hard,
   but loses a point of bonus, and earns 8,625.00 against 8,628.04. Of the 311 generated suggestions
   without margins, 8 were like this. NOTES.md gives the line only for a change of grade. Should a
   fall in price get one too?
2. **A safe suggestion can be one kilogram from unsafe, with no "Careful" line.** `north south --kg
   25000 --protein-margin 0.2` suggests 3,936 kg of north, which "earns at least 8,250.00". With
   3,935 kg, a buyer within that margin may pay 7,250.00. The ranges show this, and NOTES.md keeps
   the line for the ordinary grade. Should the safe grade get one, since margins don't allow for
   the scales?
3. **Ditto marks in an extra column drop a load without a warning.** This file gives a report on a
   and b, and exits with 0. It's valid CSV, in which the row for c is inside b's note. Should a cell
   that runs over a line be refused?
   ```
   name,kg,protein,moisture,undersized,note
   a,18000,14.2,11.8,3.1,dry
   b,20000,14.2,11.8,3.1,"
   c,21000,14.2,11.8,3.1,"
   ```
4. **An option that's given twice takes its last value, and no report says which margins it used.**
   `loads` on examples/farm.csv with `--protein-margin 0.2 --moisture-margin 0.1` shows 988.20 at
   risk. If the second is mistyped as `--protein-margin 0.1`, it shows 20.00. Should a repeat be
   refused, or the margins be printed?
5. **Readings written as fractions are graded without a warning.** `a,25000,0.142,0.118,0.031` is
   Feed at 230.00, where 14.2%, 11.8% and 3.1% are Hard at 346.00. Should a moisture or protein that
   no wheat could have be refused?
6. **If two grades share a base price, the table's order changes the old grade and a warning's
   reason.** Price Noodle at 340.00, like Hard. Creek is promised Hard, and fails for "protein under
   13%". List Noodle first, and it's promised Noodle, and fails for "protein over 11.5%". The prices
   and the count of warnings stay the same. NOTES.md doesn't say how the ladder breaks a tie. What
   did the farm's own estimator do?

README.md says that margins make a blend three to five times as slow. On one table of 15 grades with
six adjustments each it was about six times: 5.4 seconds against 0.9, for 3,000 tonnes.
