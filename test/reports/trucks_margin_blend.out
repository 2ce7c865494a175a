Bin        kg  Protein  Moisture  Undersized  Grade      Price
low   160,000    12.1%     12.4%        4.1%  Standard  290.00
high  180,000    14.6%     13.3%        3.0%  Hard      341.60

       kg of low        kg of high  Grade                Price  Upgrades  Safe grade        Safe price  Old grade  Old price  Disappoints
      1 to 6,326  24,332 to 18,007  Hard      340.20 to 341.90  low       Hard        337.60 to 339.30  Hard          340.00
  6,327 to 6,759  18,006 to 17,574  Hard                339.70  low       Hard                  337.10  Hard          340.00  deductions
  6,760 to 8,273  17,573 to 16,060  Hard      340.00 to 340.50  low       Hard        337.40 to 337.90  Hard          340.00
 8,274 to 14,113  16,059 to 10,220  Hard      338.60 to 339.80  low       Hard        336.00 to 337.20  Hard          340.00  deductions
14,114 to 16,059   10,219 to 8,274  Hard      338.10 to 338.90  low       Standard              290.00  Hard          340.00  deductions
16,060 to 16,108    8,273 to 8,225  Standard            290.00            Standard              290.00  Hard          340.00  protein under 13%
16,109 to 24,332        8,224 to 1  Standard            290.00            Standard              290.00  Noodle        330.00  protein over 11.5%

The old estimate disappoints on 16,492 of 24,332 mixes.

Suggested blend: 14,113 kg of low and 10,220 kg of high.
It's Hard, with 13.2% protein, 12.8% moisture, 3.6% undersized.
It earns 8,239.15, against 7,583.92 unblended.
Within the margins it's safe as Hard, and earns at least 8,175.89.
With no margins, the best mix gains 750.78.
For 6 trucks: 84,678 kg of low and 61,320 kg of high.
In all that earns 49,434.90, against 45,503.52 unblended.
Within the margins that earns at least 49,055.34.
