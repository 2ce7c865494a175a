Bin        kg  Protein  Moisture  Undersized  Grade   Price
north   8,999    14.2%     11.8%        3.1%  Hard   346.00
south  70,000     8.8%     11.2%        2.4%  Feed   230.00

   kg of north       kg of south  Grade      Price  Upgrades  Safe grade  Safe price  Old grade  Old price  Disappoints
1,667 to 2,083  23,333 to 22,917  Standard  290.00  south     Feed            230.00  Standard      290.00
2,084 to 2,986  22,916 to 22,014  Standard  290.00  south     Standard        290.00  Standard      290.00
2,987 to 2,999  22,013 to 22,001  Standard  290.00  south     Standard        290.00  Noodle        330.00  protein under 9.5%

The old estimate disappoints on 13 of 1,333 mixes.
Only mixes that the bins can supply for 3 trucks are shown.

Suggested blend: 2,084 kg of north and 22,916 kg of south.
It's Standard, with 9.3% protein, 11.3% moisture, 2.5% undersized.
It earns 7,250.00, against 5,991.74 unblended.
Within the margins it's safe as Standard, and earns at least 7,250.00.
With no margins, the best mix gains 1,306.63.
For 3 trucks: 6,252 kg of north and 68,748 kg of south.
In all that earns 21,750.00, against 17,975.22 unblended.
Within the margins that earns at least 21,750.00.
