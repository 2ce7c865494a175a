Load      kg  Protein  Moisture  Undersized  Grade   Price  Payment  Old grade  Old price  Disappoints
spare      0     0.0%      0.0%        0.0%  Feed   230.00     0.00  Feed          230.00
thin   1,000     1.0%      0.1%        0.0%  Feed   230.00   230.00  Feed          230.00

The old estimate disappoints on 0 of 2 loads.
