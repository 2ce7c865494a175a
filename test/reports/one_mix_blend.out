Bin        kg  Protein  Moisture  Undersized  Grade   Price
north  18,000    14.2%     11.8%        3.1%  Hard   346.00
ridge  22,000    13.1%     13.3%        4.0%  Hard   334.10

kg of north  kg of ridge  Grade   Price  Upgrades  Safe grade  Safe price  Old grade  Old price  Disappoints
     18,000       22,000  Hard   342.20            Hard            341.70  Hard          340.00

The old estimate disappoints on 0 of 1 mix.

No mix safely reaches a better grade and earns more than its wheat would unblended.
