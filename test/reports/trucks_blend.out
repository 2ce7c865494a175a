Bin        kg  Protein  Moisture  Undersized  Grade   Price
east  150,000    14.2%     11.8%        3.1%  Hard   346.00
west  200,000     8.8%     11.2%        2.4%  Feed   230.00

      kg of east        kg of west  Grade                Price  Upgrades  Old grade  Old price  Disappoints
        1 to 671  24,999 to 24,329  Feed                230.00            Feed          230.00
      672 to 694  24,328 to 24,306  Feed                230.00            Standard      290.00  protein under 9%
    695 to 2,986  24,305 to 22,014  Standard            290.00  west      Standard      290.00
  2,987 to 3,009  22,013 to 21,991  Standard            290.00  west      Noodle        330.00  protein under 9.5%
 3,010 to 12,731  21,990 to 12,269  Noodle              330.00  west      Noodle        330.00
12,732 to 19,189   12,268 to 5,811  Standard            290.00  west      Noodle        330.00  protein over 11.5%
19,190 to 19,212    5,810 to 5,788  Standard            290.00  west      Hard          340.00  protein under 13%
19,213 to 24,999        5,787 to 1  Hard      340.00 to 346.00  west      Hard          340.00

The old estimate disappoints on 6,527 of 24,999 mixes.

Suggested blend: 3,010 kg of east and 21,990 kg of west.
It's Noodle, with 9.5% protein, 11.3% moisture, 2.5% undersized.
It earns 8,250.00, against 6,099.16 unblended.
Careful: with 1 kg less of east in the load, it's Standard.
For 3 trucks: 9,030 kg of east and 65,970 kg of west.
In all that earns 24,750.00, against 18,297.48 unblended.
