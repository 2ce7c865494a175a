Bin        kg  Protein  Moisture  Undersized  Grade   Price
north  18,000    14.2%     11.8%        3.1%  Hard   346.00
south  40,000     8.8%     11.2%        2.4%  Feed   230.00

   kg of north       kg of south  Grade    Price  Upgrades  Old grade  Old price  Disappoints
5,000 to 9,000  20,000 to 16,000  Noodle  330.00  south     Noodle        330.00

The old estimate disappoints on 0 of 4,001 mixes.
Only mixes that the bins can supply for 2 trucks are shown.

Suggested blend: 5,000 kg of north and 20,000 kg of south.
It's Noodle, with 9.9% protein, 11.3% moisture, 2.5% undersized.
It earns 8,250.00, against 6,330.00 unblended.
For 2 trucks: 10,000 kg of north and 40,000 kg of south.
In all that earns 16,500.00, against 12,660.00 unblended.
