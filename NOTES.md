# Notes

## Open questions
None.

## Rules that must always hold
1. My load gets a grade only if it meets every limit of that grade, including a protein ceiling.
2. Of the grades that my load meets, I get the one that pays most after bonuses and deductions.
3. Each reading is rounded once, the way the buyer's table says. A blend is mixed from the
   unrounded readings.
4. A suggested blend is in whole kilograms, fills the load, and never takes more than a bin holds.
   With `--trucks`, that goes for all the trucks together.
5. A suggested blend really reaches a better grade, and never earns less than selling the same
   wheat unblended.
6. I'm warned about every load, and every mix that the bins can supply, for which the old estimator
   promises more than the buyer pays, and about no others.
7. If the buyer's readings are within my margins, I'm never paid less than the safe price.
8. If they're within my margins, a blend that was suggested with those margins earns more than the
   unblended figure shown. No other qualifying mix that the bins can supply has a greater safe gain.
9. Margins of zero give the same grades, prices and suggestion as no margins.
10. Each total for several trucks is exactly the figure shown for one truck times the number of
    trucks, to the kilogram and the cent.
11. Without `--trucks`, every answer is for a single truck, and that option costs no time.
12. With `--trucks`, I'm offered the best qualifying mix that the bins can supply for all the
    trucks, whenever one gains.
13. Every load in my file is in the `loads` report, or the file is refused.
14. A suggestion is never one swapped kilogram from a loss, at my readings, without a "Careful"
    line.

## Other rules
- The old estimator rounds to hundredths and then to tenths, finds a rung for each reading
  separately, and quotes the base price of the lowest of the three. It gets the buyer's own limits
  and base prices, so a difference never comes from stale numbers.
- Only the load size that's asked for is tried, though a smaller load might gain.
- A blend's readings are averages by weight. Protein isn't corrected for moisture.
- A better grade is another grade than the bin gets alone, at a higher price per tonne. A mix that
  only earns more in the same grade isn't suggested.
- Deductions stop at a price of zero, and rejected wheat is worth nothing.
- Of grades that pay the same, the first in the table wins. Of mixes that gain the same, the one
  that takes least from the first bin is suggested.
- A price is rounded to the cent once, after all of its adjustments, and a payment once more. Half a
  cent goes up.
- A blend takes at least a kilogram from each of two different bins.
- The old estimator's ladder is the table's grades from the highest base price down. Grades of one
  base price keep the table's order.
- A warning names the first limit of the promised grade that's missed, in the order protein,
  moisture, undersized. If none is missed, it blames deductions.
- A reading with more than four places is refused, since shortening it would round it twice. Zeros
  at its end don't count.
- A cell runs over a line if it holds an LF or a CR, even in the header. The first such row is named
  before any other fault in that file.
- Grades need different names, and none may be "(rejected)". Loads may share a name, but a bin whose
  name is shared can't be blended.
- Two names are the same if they differ only in the kind or amount of space around their words, in
  invisible characters, or in how an accent is encoded. Capitals count.
- So that sums can't overflow, a base price is at most 1,000,000, a rate at most 10,000 a point, and
  a grade has at most 100 bonuses and 100 deductions.
- A margin is written as a reading is, so zeros at its end don't count toward its four places.
- The buyer's findings include the ends of each margin, but nothing outside 0% to 100%. The three
  readings vary independently.
- A safe grade is named even if its safe price is 0.00.
- A load's payment at the safe price is rounded to the cent before "At risk" is worked out.
- With margins, a mix's grade may upgrade one bin and its safe grade the other. A range also ends
  where its safe grade changes.
- The trucks may empty a bin exactly. Each of them takes at least a kilogram from each bin.
