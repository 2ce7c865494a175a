# Notes

## Open questions
- **What exactly did the old estimator do?** The spec gives its two faults and no source, so it was
  written here from those. It rounds to hundredths and then to tenths, finds a rung for each
  reading separately, and quotes the base price of the lowest of the three. It gets the buyer's own
  limits and base prices, so a difference never comes from stale numbers.
- **How large is a blend?** The spec doesn't say. The farmer gives the size of the load, and every
  way of filling it from the two bins is tried. Should smaller loads be tried too? On the example's
  table, 5,000 kg at 14% protein and a large bin at 12% get no suggestion for 25,000 kg, though a
  load of 10,500 kg would be Hard and gain 250.66.
- **Should a suggestion keep a margin?** Here it's the mix that gains most, which is often right on
  a limit. The README's example gains 2,150.84, but one kilogram's error can cost 1,000.00 of that.
- **Should a mix be suggested if it earns more in the same grade?** Here it isn't, since the spec
  asks for a better grade. On the example's table, 10,000 kg each at 17% and 13% protein would gain
  100.00, because Hard's bonus stops at 15%.
- **Does the buyer state protein at a fixed moisture?** If so, a blend of wet and dry wheat could
  miss a limit that it's shown to meet. Here a blend's readings are averages by weight, with no
  correction for moisture.
- **What is a better grade, if grades aren't a ladder?** Here it's another grade than the bin gets
  alone, at a higher price per tonne.
- **Can deductions exceed the price?** Here they stop at a price of zero.
- **What is rejected wheat worth?** Here it's nothing, since there's only one buyer. If it could be
  sold elsewhere, the gain from blending it is overstated.

## Rules that must always hold
1. My load gets a grade only if it meets every limit of that grade, including a protein ceiling.
2. Of the grades that my load meets, I get the one that pays most after bonuses and deductions.
3. Each reading is rounded once, the way the buyer's table says. A blend is mixed from the
   unrounded readings.
4. A suggested blend is in whole kilograms, fills the load, and never takes more than a bin holds.
5. A suggested blend really reaches a better grade, and never earns less than selling the same
   wheat unblended.
6. I'm warned about every load and every mix for which the old estimator promises more than the
   buyer pays, and about no others.

## Other rules
- Of grades that pay the same, the first in the table wins. Of mixes that gain the same, the one
  that takes least from the first bin is suggested.
- A price is rounded to the cent once, after all of its adjustments, and a payment once more. Half a
  cent goes up.
- A blend takes at least a kilogram from each of two different bins.
- A suggestion has a "Careful" line if swapping one kilogram between its two wheats would change
  its grade, even if a bin has none to spare. A limit that's further off gets no such line.
- The old estimator's ladder is the table's grades from the highest base price down.
- A warning names the first limit of the promised grade that's missed, in the order protein,
  moisture, undersized. If none is missed, it blames deductions.
- A reading with more than four places is refused, since shortening it would round it twice. Zeros
  at its end don't count.
- Grades need different names, and none may be "(rejected)". Loads may share a name, but a bin whose
  name is shared can't be blended.
- Two names are the same if they differ only in the kind or amount of space around their words, in
  invisible characters, or in how an accent is encoded. Capitals count.
- So that sums can't overflow, a base price is at most 1,000,000, a rate at most 10,000 a point, and
  a grade has at most 100 bonuses and 100 deductions.
