# Notes

## Open questions
None.

## Rules that must always hold
1. My load gets the grade that pays most, after bonuses and deductions, of those whose every limit
   it meets. That includes a protein ceiling.
2. Each reading is rounded once, the way the buyer's table says. A blend is mixed from the
   unrounded readings.
3. A suggested blend is in whole kilograms and fills the load, and all my trucks together never take
   more than a bin holds. Of the qualifying mixes that the bins can supply, I'm offered the one that
   gains most, whenever one gains. With margins, that's the gain at its safe price.
4. A suggested blend really reaches a better grade, and earns more than the figure shown for the
   same wheat unblended. With margins, it earns more whatever the buyer reads within them.
5. A suggestion is never one swapped kilogram from a loss, at my readings, without a "Careful" line.
6. I'm warned about every load, and every mix that the bins can supply, for which the old estimator
   promises more than the buyer pays, and about no others.
7. If the buyer's readings are within my margins, I'm never paid less than the safe price.
8. Margins of zero give the same grades, prices and suggestion as no margins.
9. Each total for several trucks is exactly the figure shown for one truck times the number of
   trucks, to the kilogram and the cent.
10. Every load in my file is in the `loads` report, or the file is refused.

## Other rules
- The old estimator rounds to hundredths and then to tenths, finds a rung for each reading
  separately, and quotes the base price of the lowest of the three. Its ladder is the buyer's own
  limits and base prices, from the highest price down. Grades of one price keep the table's order.
- A warning looks for a missed limit in the order protein, moisture, undersized.
- A price is rounded to the cent once, after all of its adjustments, and a payment once more. Half a
  cent goes up. Both of a load's payments are rounded before "At risk" is worked out.
- Each truck takes at least a kilogram from each bin, and the trucks may empty a bin exactly.
- A reading or a margin with more than four places is refused, and never shortened. Zeros at its end
  don't count.
- A cell runs over a line if it holds an LF or a CR, even in the header. The first such row is named
  before any other fault in that file.
- Grades need different names, and none may be "(rejected)". Loads may share a name, but a bin whose
  name is shared can't be blended.
- Two names are the same if they differ only in the kind or amount of space around their words, in
  invisible characters, or in how an accent is encoded. Capitals count.
- So that sums can't overflow, a base price is at most 1,000,000, a rate at most 10,000 a point, and
  a grade has at most 100 bonuses and 100 deductions.
- The buyer's findings include the ends of each margin, but nothing outside 0% to 100%. The three
  readings vary independently.
- A safe grade is named even if its safe price is 0.00.
- With margins, a mix's grade may upgrade one bin and its safe grade the other. A range also ends
  where its safe grade changes.
