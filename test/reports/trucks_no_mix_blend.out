Bin         kg  Protein  Moisture  Undersized  Grade      Price
low    160,000    12.1%     12.4%        4.1%  Standard  290.00
creek   90,000    12.4%     12.1%        4.2%  Standard  290.00

  kg of low  kg of creek  Grade      Price  Upgrades  Old grade  Old price  Disappoints
1 to 24,999  24,999 to 1  Standard  290.00            Noodle        330.00  protein over 11.5%

The old estimate disappoints on 24,999 of 24,999 mixes.

No mix both reaches a better grade and earns more than its wheat would unblended.
