Bin        kg  Protein  Moisture  Undersized  Grade   Price
west  200,000     8.8%     11.2%        2.4%  Feed   230.00
east  150,000    14.2%     11.8%        3.1%  Hard   346.00

      kg of west        kg of east  Grade                Price  Upgrades  Safe grade        Safe price  Old grade  Old price  Disappoints
      1 to 4,861  24,999 to 20,139  Hard      341.00 to 346.00  west      Hard        340.00 to 345.00  Hard          340.00
  4,862 to 5,787  20,138 to 19,213  Hard      340.00 to 340.50  west      Standard              290.00  Hard          340.00
  5,788 to 5,810  19,212 to 19,190  Standard            290.00  west      Standard              290.00  Hard          340.00  protein under 13%
 5,811 to 12,268  19,189 to 12,732  Standard            290.00  west      Standard              290.00  Noodle        330.00  protein over 11.5%
12,269 to 13,194  12,731 to 11,806  Noodle              330.00  west      Standard              290.00  Noodle        330.00
13,195 to 21,064   11,805 to 3,936  Noodle              330.00  west      Noodle                330.00  Noodle        330.00
21,065 to 21,990    3,935 to 3,010  Noodle              330.00  west      Standard              290.00  Noodle        330.00
21,991 to 22,013    3,009 to 2,987  Standard            290.00  west      Standard              290.00  Noodle        330.00  protein under 9.5%
22,014 to 23,379    2,986 to 1,621  Standard            290.00  west      Standard              290.00  Standard      290.00
23,380 to 24,305      1,620 to 695  Standard            290.00  west      Feed                  230.00  Standard      290.00
24,306 to 24,328        694 to 672  Feed                230.00            Feed                  230.00  Standard      290.00  protein under 9%
24,329 to 24,999          671 to 1  Feed                230.00            Feed                  230.00  Feed          230.00

The old estimate disappoints on 6,527 of 24,999 mixes.

Suggested blend: 21,064 kg of west and 3,936 kg of east.
It's Noodle, with 9.7% protein, 11.3% moisture, 2.5% undersized.
It earns 8,250.00, against 6,206.58 unblended.
Within the margins it's safe as Noodle, and earns at least 8,250.00.
With no margins, the best mix gains 2,150.84.
For 1 truck: 21,064 kg of west and 3,936 kg of east.
In all that earns 8,250.00, against 6,206.58 unblended.
Within the margins that earns at least 8,250.00.
