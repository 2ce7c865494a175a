Bin      kg  Protein  Moisture  Undersized  Grade    Price
a    25,000      16%     11.0%        3.0%  Hard    350.00
b    25,000      11%     11.0%        3.0%  Noodle  330.00

        kg of a           kg of b  Grade                Price  Upgrades  Old grade  Old price  Disappoints
       1 to 609  24,999 to 24,391  Noodle              330.00            Noodle        330.00
   610 to 6,707  24,390 to 18,293  Standard            290.00            Noodle        330.00  protein over 11.5%
 6,708 to 9,420  18,292 to 15,580  Hard                340.00  b         Noodle        330.00
9,421 to 24,999       15,579 to 1  Hard      340.00 to 350.00  b         Hard          340.00

The old estimate disappoints on 6,098 of 24,999 mixes.

Suggested blend: 18,903 kg of a and 6,097 kg of b.
It's Hard, with 15% protein, 11.0% moisture, 3.0% undersized.
It earns 8,750.00, against 8,628.06 unblended.
Careful: with 1 kg less of a in the load, it earns 8,625.00, against 8,628.04 unblended.
