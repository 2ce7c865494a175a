# Wheat Grades at the Margin

This command is for a farmer who sells wheat by grade. A buyer grades each load on its protein, its
moisture and its share of undersized grain, and narrowly missing a limit lowers the price of the
whole load. Give the program your buyer's table and your own readings. It tells you what each load
should earn, and whether blending two bins would reach a better grade and earn more.

It replaces the farm's older estimator, which could promise more than the buyer pays. The reports
show that estimator's answer too, so that you can see where it would have disappointed you.

The arithmetic of grades, prices and blends is proved. Reading your files, the old estimator and the
printed reports are tested. [What's proved](#whats-proved) and the sections after it give the
details.

## Building it
Run `stet build` in this folder. It needs a C compiler, and writes the program to tmp/main. The
folder tmp/main.foreign has to stay beside it. The examples below run from this folder too.

## Grading loads
`loads` takes the buyer's table and a list of your loads, and grades each one.
[The files](#the-files) says how to write your own. Prices are per tonne.

```
$ tmp/main loads examples/buyer.json examples/farm.csv
Load       kg  Protein  Moisture  Undersized  Grade        Price   Payment  Old grade   Old price  Disappoints
north  18,000    14.2%     11.8%        3.1%  Hard        346.00  6,228.00  Hard           340.00
south  40,000     8.8%     11.2%        2.4%  Feed        230.00  9,200.00  Feed           230.00
creek  24,500    12.9%     12.1%        4.2%  Standard    290.00  7,105.00  Hard           340.00  protein under 13%
flat   26,000    10.4%     13.1%        3.6%  Standard    290.00  7,540.00  Noodle         330.00  moisture over 12.5%
ridge  22,000    13.1%     13.3%        4.0%  Hard        334.10  7,350.20  Hard           340.00  deductions
gully   9,000    11.0%     14.6%        6.5%  (rejected)    0.00      0.00  (rejected)       0.00

The old estimate disappoints on 3 of 6 loads.
```

Each load gets the best-paying grade whose limits it meets in full. "Old grade" and "Old price" come
from the older estimator, which is the C code in legacy/. It rounds readings twice, assumes that the
grades form a simple ladder, and knows nothing of protein ceilings, bonuses or deductions. Wherever
the buyer pays less than it promised, the last column says why.

## Blending two bins
`blend` tries every whole-kilogram way of filling one load from two bins. Name the two bins, and
give the load's weight with `--kg`.

```
$ tmp/main blend examples/buyer.json examples/farm.csv north south --kg 25000
Bin        kg  Protein  Moisture  Undersized  Grade   Price
north  18,000    14.2%     11.8%        3.1%  Hard   346.00
south  40,000     8.8%     11.2%        2.4%  Feed   230.00

     kg of north       kg of south  Grade      Price  Upgrades  Old grade  Old price  Disappoints
        1 to 671  24,999 to 24,329  Feed      230.00            Feed          230.00
      672 to 694  24,328 to 24,306  Feed      230.00            Standard      290.00  protein under 9%
    695 to 2,986  24,305 to 22,014  Standard  290.00  south     Standard      290.00
  2,987 to 3,009  22,013 to 21,991  Standard  290.00  south     Noodle        330.00  protein under 9.5%
 3,010 to 12,731  21,990 to 12,269  Noodle    330.00  south     Noodle        330.00
12,732 to 18,000   12,268 to 7,000  Standard  290.00  south     Noodle        330.00  protein over 11.5%

The old estimate disappoints on 5,315 of 18,000 mixes.

Suggested blend: 3,010 kg of north and 21,990 kg of south.
It's Noodle, with 9.5% protein, 11.3% moisture, 2.5% undersized.
It earns 8,250.00, against 6,099.16 unblended.
Careful: with 1 kg less of north in the load, it's Standard.
```

Each row is a range of mixes that are graded alike. Its weights go from one end of the range to the
other, but its prices go from lowest to highest. So if a row shows two prices, the first price
needn't belong to the first weight.

"Upgrades" names the bins for which a mix is a better grade, which means another grade at a higher
price. The program suggests the upgrade that gains most over selling the same kilograms unblended.
It doesn't suggest a mix that only earns more in the same grade. The best mix is often right at a
limit, so give [margins](#margins) if the buyer's tester may not agree with yours.

A "Careful" line says if swapping one kilogram between the two wheats would change the grade, or
would keep it but earn less than that mix's own wheat would unblended. It goes by your own readings,
with margins or without, and is given even if a bin has no kilogram to spare. Nothing further off
than a kilogram gets one. In this example the buyer rounds protein to whole points, so one kilogram
costs a whole point of bonus.

```
$ sed 's/"protein": {"places": 1/"protein": {"places": 0/' examples/buyer.json > tmp/buyer.json
$ printf 'name,kg,protein,moisture,undersized\na,25000,15.5,11,3\nb,25000,11.4,11,3\n' > tmp/bins.csv
$ tmp/main blend tmp/buyer.json tmp/bins.csv a b --kg 25000
...
Suggested blend: 18,903 kg of a and 6,097 kg of b.
It's Hard, with 15% protein, 11.0% moisture, 3.0% undersized.
It earns 8,750.00, against 8,628.06 unblended.
Careful: with 1 kg less of a in the load, it earns 8,625.00, against 8,628.04 unblended.
```

The time grows with the load and the table. A truckload takes a moment, but 100,000 tonnes take
several seconds on the example's table, and about a minute on 15 grades with six adjustments each.

## Margins
Both commands take `--protein-margin`, `--moisture-margin` and `--undersized-margin`, which say how
far the buyer's tester may be from your readings. Each is 0 to 5 percentage points, with up to four
places. Giving any of them, even as 0, adds what follows, and those left out are 0.

The buyer may find each reading anywhere within its margin of your unrounded one, and then rounds it
as the table says. A grade is safe if every such finding meets its limits, and its safe price is the
lowest that it pays for any of them. The **safe grade** is the one with the highest safe price. "At
risk" is the payment, less the payment at the safe price.

```
$ tmp/main loads examples/buyer.json examples/farm.csv \
    --protein-margin 0.2 --moisture-margin 0.2 --undersized-margin 0.5
Load       kg  Protein  Moisture  Undersized  Grade        Price   Payment  Safe grade  Safe price  At risk  Old grade   Old price  Disappoints
north  18,000    14.2%     11.8%        3.1%  Hard        346.00  6,228.00  Hard            345.00    18.00  Hard           340.00
south  40,000     8.8%     11.2%        2.4%  Feed        230.00  9,200.00  Feed            230.00     0.00  Feed           230.00
creek  24,500    12.9%     12.1%        4.2%  Standard    290.00  7,105.00  Standard        290.00     0.00  Hard           340.00  protein under 13%
flat   26,000    10.4%     13.1%        3.6%  Standard    290.00  7,540.00  Standard        290.00     0.00  Noodle         330.00  moisture over 12.5%
ridge  22,000    13.1%     13.3%        4.0%  Hard        334.10  7,350.20  Standard        290.00   970.20  Hard           340.00  deductions
gully   9,000    11.0%     14.6%        6.5%  (rejected)    0.00      0.00  (rejected)        0.00     0.00  (rejected)       0.00

The old estimate disappoints on 3 of 6 loads.
At risk within the margins: 988.20.
```

**This errs low for wheat astride two grades.** If one grade ends at 10.5% protein and another
starts at 10.6%, wheat at 10.55% may get either, but neither is safe. It's shown with a lower grade
that is safe, or as `(rejected)` at 0.00, though the buyer would pay for it either way.

With margins, a blend's ranges show their safe grade and safe price too. A mix is suggested only if
its grade and its safe grade are each an upgrade for one of the bins, and it's the one that gains
most at its safe price. The bins are still counted at their ordinary grades and prices. If there
would be a suggestion without margins, the last line gives its gain, to show what caution costs.

```
$ tmp/main blend examples/buyer.json examples/farm.csv north south --kg 25000 \
    --protein-margin 0.2 --moisture-margin 0.2 --undersized-margin 0.5
...
Suggested blend: 3,936 kg of north and 21,064 kg of south.
It's Noodle, with 9.7% protein, 11.3% moisture, 2.5% undersized.
It earns 8,250.00, against 6,206.58 unblended.
Within the margins it's safe as Noodle, and earns at least 8,250.00.
With no margins, the best mix gains 2,150.84.
```

Margins can make a blend about six times as slow, however wide they are. A load of 25,000 kg still
takes a moment, or about two seconds on 15 grades with 200 adjustments each.

## Several trucks
A blend is for one truck unless you give `--trucks N`, from 1 to 1,000. The suggestion then ends
with the totals for that many trucks of the same mix. `--kg` and the earlier figures are still for
one truck. The buyer pays for each truck by itself, so each total is one truck's figure times N,
with no more rounding. With margins, a third line gives the least that they earn within them.

```
$ tmp/main blend examples/buyer.json examples/farm.csv north south --kg 12000 --trucks 3
...
Suggested blend: 1,445 kg of north and 10,555 kg of south.
It's Noodle, with 9.5% protein, 11.3% moisture, 2.5% undersized.
It earns 3,960.00, against 2,927.62 unblended.
Careful: with 1 kg less of north in the load, it's Standard.
For 3 trucks: 4,335 kg of north and 31,665 kg of south.
In all that earns 11,880.00, against 8,782.86 unblended.
```

**Only mixes that the bins can supply N times over are considered.** That goes for the ranges, their
count, the suggestion, "No mix" and "With no margins". The bins still show their whole weights. If a
mix that one truck could have is left out, a line under the count says so.

```
$ tmp/main blend examples/buyer.json examples/farm.csv north south --kg 25000 --trucks 2
...
The old estimate disappoints on 0 of 4,001 mixes.
Only mixes that the bins can supply for 2 trucks are shown.

Suggested blend: 5,000 kg of north and 20,000 kg of south.
...
```

If no mix is left, it prints no report, and exits with 1. Whatever would refuse a single truck is
reported first.

```
$ tmp/main blend examples/buyer.json examples/farm.csv north south --kg 25000 --trucks 3
wheat: the two bins can't fill 3 trucks of 25,000 kg with one mix
```

## Exit codes
The program exits with 1 for a bad file or a blend that can't be made, 2 for a wrong command line,
and 3 if its output was lost. Giving an option twice is a wrong command line, even with the same
value.

## What it doesn't allow for
- **Only the load size that you ask for is tried.** "No mix" doesn't rule out a smaller load that
  gains, so try another `--kg` if your better bin is small.
- **Protein isn't corrected for moisture.** A blend's readings are plain averages by weight. If your
  buyer states protein at a fixed moisture, a blend of wet and dry wheat may miss a limit that it's
  shown to meet.
- **Rejected wheat counts as worth nothing.** If you could sell it elsewhere, the gain from blending
  it is overstated.
- **The old estimator was written from a description,** and not from the farm's own source. Its
  answers may differ from those of the program that you used.

## The files
**Loads and bins** are CSV with the columns name, kg, protein, moisture and undersized. Weights are
whole kilograms, up to 100,000,000. Readings are percentages with up to four places, so give them as
the tester did. Other columns are ignored.

- **No cell may run over a line,** in any column, even a real note. Otherwise two ditto marks (")
  would hide the loads between them. The file is refused, with the line where that row starts.
  Quoted cells on one line are fine.
- **Protein has to be at least 1%,** before rounding, unless the row weighs 0 kg. Otherwise the file
  is refused, with that row's line. This catches readings written as fractions (0.142 for 14.2%).
  No other slip is guessed at.
- **A file that's cut off inside its last number is graded as it reads.** If 12.5 loses its end and
  becomes 1, nothing warns you, since a whole file may lack its last newline too.

**The buyer's table** is JSON, like [examples/buyer.json](examples/buyer.json), whose numbers are
made up. A field that isn't listed here is refused.

| Field | Meaning |
|-|-|
| `rounding` | For each reading, its `places` (0 to 4) and `mode` (`half_up`, `half_even`, `down` or `up`) |
| `grades` | In any order, each with a `name`, a base `price` and any of the fields below |
| `min_protein`, `max_protein`, `max_moisture`, `max_undersized` | Limits on the rounded readings. A reading that's on a limit meets it |
| `bonuses`, `deductions` | Each adds or takes `per_point` for every percentage point, pro rata, that a rounded `reading` is on one `side` (`above` or `below`) of `from`. It stops counting at `to`, if that's given |

## What's proved
The proofs cover the calculations, and that no row with weight and under 1% protein is accepted. The
rest of reading your files, getting the old estimator's promise, and putting the right figures in
each line of the report are only tested.

**Grades and prices**
- Each reading of a load or a blend is rounded once from its exact value, as the table says. A blend
  never reads higher or lower than both of its bins.
- A load gets a grade only if it meets all of that grade's limits, and no grade that it meets pays
  more. A tie goes to the first in the table. It's rejected only if it meets none, and then earns
  nothing.
- A price is the base price plus the bonuses and less the deductions, to the nearest cent and never
  below zero. It's under the base price only if a deduction applies, and over it only if a bonus
  does.
- A payment is the price times the weight, to the nearest cent. A higher price never pays less.
- No input makes the Stet code's weights or prices overflow.

**Blends.** Here and under Margins, a mix is one that the bins can supply for all the trucks.
- Two bins are refused as too small only if they have no such mix.
- A suggested blend is in whole kilograms and fills the load. All the trucks together take no more
  than either bin holds.
- It's an upgrade: another grade, at a higher price, than at least one of the bins gets alone. At
  your readings, it earns more than its wheat would unblended.
- Without margins, it's the upgrade that gains most for that load size. A tie goes to the mix with
  least of the first bin. There's a suggestion whenever an upgrade gains anything.
- A swapped kilogram is judged to need a "Careful" line exactly when it changes the grade or makes a
  loss, at your readings. Asking that of both swaps, and wording the lines, are only tested.
- A range's grade, safe grade and upgrades are right for every mix in it. Its two prices are the
  lowest and the highest that its mixes get, whichever mixes those are. So are its two safe prices.
- Each total for several trucks is exactly one truck's weight or payment times their number.
- Mixes are judged to be left out exactly when one truck could have a mix that all of them can't.

**Margins**
- If the buyer's readings are within your margins, a load or a mix is never paid less than its safe
  price. That price is exactly the lowest that the safe grade pays for any such readings.
- No other grade that's safe has a higher safe price, and a tie goes to the first in the table. The
  safe grade is `(rejected)` only if no grade is safe.
- If the buyer's readings are within your margins, a suggested blend earns more than the unblended
  figure shown. That figure uses your own readings. A buyer who graded a bin higher than you do
  might have paid more for the wheat unblended than for the blend.
- Of the mixes whose grade and safe grade are both upgrades, the suggestion gains most at its safe
  price. A tie goes to the mix with least of the first bin. There's a suggestion whenever one of
  them gains anything at its safe price.
- Margins of zero make the safe grade and price the ordinary ones, and give the same suggestion.

**Warnings about the old estimator**
- A load, or every mix in a range, is judged to disappoint exactly when the buyer's price is below
  the old promise. The reason is the first limit of the promised grade that's missed, or deductions
  if none is.

## What's checked on every call
The C code has to answer once about each mix, in order, and stay on its ladder. Otherwise the
program stops with code 101 and prints no report. Once that check has passed, it's proved that each
mix the bins allow is in exactly one range, and that no other mix is in any.

## What's only tested
- The old promise is only tested. That covers the C estimator, the ladder and readings that it's
  given, and turning its answer into a grade and a price.
- Tests check that every load in a file is read, or that the file is refused.
- Reading the files and the command line is tested. So are telling names apart, finding a bin by its
  name, and refusing to blend a bin with itself.
- Tests check which values go in each row and sentence of a report. Those include the count of
  disappointments, the figures in a "Careful" line, what's at risk and its total, the gain with no
  margins, and the reason that's given for bins that are too small.
- Tests check that the ranges are in order, and that each differs from its neighbors.

Both reports are compared, whole, with ones written from a slow model, with margins and without. Its
generated tables have four grades, its readings are from 10% to 12%, and its blends weigh up to 600
kg. It tries every finding, so its margins there are at most two units of the table's last place.
Beyond those there are only examples, and safe prices with one margin of up to a point. The reports
for up to 1,000 trucks of such blends are compared with the model's too.
The scripts in test/ run the heaviest blend, 100,000 loads and 1,000 trucks on a table of two
grades, and a truckload with the widest margins.

To check all of this yourself, run `stet prove --thorough` and then
`stet test --thorough --scripts`.
