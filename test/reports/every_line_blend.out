Bin      kg  Protein  Moisture  Undersized  Grade    Price
a    40,000      16%     11.0%        3.0%  Hard    350.00
b    50,000      11%     11.0%        3.0%  Noodle  330.00

        kg of a           kg of b  Grade                Price  Upgrades  Safe grade        Safe price  Old grade  Old price  Disappoints
       1 to 609  24,999 to 24,391  Noodle              330.00            Noodle                330.00  Noodle        330.00
   610 to 6,707  24,390 to 18,293  Standard            290.00            Standard              290.00  Noodle        330.00  protein over 11.5%
 6,708 to 9,420  18,292 to 15,580  Hard                340.00  b         Hard                  340.00  Noodle        330.00
9,421 to 20,000   15,579 to 5,000  Hard      340.00 to 350.00  b         Hard        340.00 to 350.00  Hard          340.00

The old estimate disappoints on 6,098 of 20,000 mixes.
Only mixes that the bins can supply for 2 trucks are shown.

Suggested blend: 18,903 kg of a and 6,097 kg of b.
It's Hard, with 15% protein, 11.0% moisture, 3.0% undersized.
It earns 8,750.00, against 8,628.06 unblended.
Careful: with 1 kg less of a in the load, it earns 8,625.00, against 8,628.04 unblended.
Within the margins it's safe as Hard, and earns at least 8,750.00.
With no margins, the best mix gains 121.94.
For 2 trucks: 37,806 kg of a and 12,194 kg of b.
In all that earns 17,500.00, against 17,256.12 unblended.
Within the margins that earns at least 17,500.00.
