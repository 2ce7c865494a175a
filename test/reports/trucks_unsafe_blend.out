Bin        kg  Protein  Moisture  Undersized  Grade   Price
east  150,000    14.2%     11.8%        3.1%  Hard   346.00
west  200,000     8.8%     11.2%        2.4%  Feed   230.00

      kg of east        kg of west  Grade                Price  Upgrades  Safe grade  Safe price  Old grade  Old price  Disappoints
        1 to 671  24,999 to 24,329  Feed                230.00            Feed            230.00  Feed          230.00
      672 to 694  24,328 to 24,306  Feed                230.00            Feed            230.00  Standard      290.00  protein under 9%
    695 to 2,986  24,305 to 22,014  Standard            290.00  west      Feed            230.00  Standard      290.00
  2,987 to 3,009  22,013 to 21,991  Standard            290.00  west      Feed            230.00  Noodle        330.00  protein under 9.5%
 3,010 to 12,731  21,990 to 12,269  Noodle              330.00  west      Feed            230.00  Noodle        330.00
12,732 to 14,583  12,268 to 10,417  Standard            290.00  west      Feed            230.00  Noodle        330.00  protein over 11.5%
14,584 to 19,189   10,416 to 5,811  Standard            290.00  west      Standard        290.00  Noodle        330.00  protein over 11.5%
19,190 to 19,212    5,810 to 5,788  Standard            290.00  west      Standard        290.00  Hard          340.00  protein under 13%
19,213 to 24,999        5,787 to 1  Hard      340.00 to 346.00  west      Standard        290.00  Hard          340.00

The old estimate disappoints on 6,527 of 24,999 mixes.

No mix safely reaches a better grade and earns more than its wheat would unblended.
With no margins, the best mix gains 2,150.84.
