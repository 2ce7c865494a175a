Bin        kg  Protein  Moisture  Undersized  Grade   Price
north  18,000    14.2%     11.8%        3.1%  Hard   346.00
south  40,000     8.8%     11.2%        2.4%  Feed   230.00

     kg of north       kg of south  Grade      Price  Upgrades  Safe grade  Safe price  Old grade  Old price  Disappoints
        1 to 671  24,999 to 24,329  Feed      230.00            Feed            230.00  Feed          230.00
      672 to 694  24,328 to 24,306  Feed      230.00            Feed            230.00  Standard      290.00  protein under 9%
    695 to 1,620  24,305 to 23,380  Standard  290.00  south     Feed            230.00  Standard      290.00
  1,621 to 2,986  23,379 to 22,014  Standard  290.00  south     Standard        290.00  Standard      290.00
  2,987 to 3,009  22,013 to 21,991  Standard  290.00  south     Standard        290.00  Noodle        330.00  protein under 9.5%
  3,010 to 3,935  21,990 to 21,065  Noodle    330.00  south     Standard        290.00  Noodle        330.00
 3,936 to 11,805  21,064 to 13,195  Noodle    330.00  south     Noodle          330.00  Noodle        330.00
11,806 to 12,731  13,194 to 12,269  Noodle    330.00  south     Standard        290.00  Noodle        330.00
12,732 to 18,000   12,268 to 7,000  Standard  290.00  south     Standard        290.00  Noodle        330.00  protein over 11.5%

The old estimate disappoints on 5,315 of 18,000 mixes.

Suggested blend: 3,936 kg of north and 21,064 kg of south.
It's Noodle, with 9.7% protein, 11.3% moisture, 2.5% undersized.
It earns 8,250.00, against 6,206.58 unblended.
Within the margins it's safe as Noodle, and earns at least 8,250.00.
With no margins, the best mix gains 2,150.84.
