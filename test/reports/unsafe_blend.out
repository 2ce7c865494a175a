Bin       kg  Protein  Moisture  Undersized  Grade      Price
high  10,000    13.9%     12.0%        3.0%  Hard      344.50
low   10,000    12.0%     12.0%        3.0%  Standard  290.00

kg of high  kg of low  Grade   Price  Upgrades  Safe grade  Safe price  Old grade  Old price  Disappoints
    10,000     10,000  Hard   340.00  low       Standard        290.00  Hard          340.00

The old estimate disappoints on 0 of 1 mix.

No mix safely reaches a better grade and earns more than its wheat would unblended.
With no margins, the best mix gains 455.00.
