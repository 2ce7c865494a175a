Bin            kg  Protein  Moisture  Undersized  Grade      Price
silo    3,000,000    13.9%     12.9%        3.3%  Hard      341.30
bunker  4,000,000    12.2%     13.2%        4.4%  Standard  290.00

    kg of silo    kg of bunker  Grade                Price  Upgrades  Old grade  Old price  Disappoints
    1 to 1,216  2,776 to 1,561  Standard            290.00            Noodle        330.00  protein over 11.5%
1,217 to 1,225  1,560 to 1,552  Standard            290.00            Hard          340.00  protein under 13%
1,226 to 2,368    1,551 to 409  Hard      335.20 to 339.80  bunker    Hard          340.00  deductions
2,369 to 2,776        408 to 1  Hard      340.30 to 341.30  bunker    Hard          340.00

The old estimate disappoints on 2,368 of 2,776 mixes.

Suggested blend: 1,226 kg of silo and 1,551 kg of bunker.
It's Hard, with 13.0% protein, 13.1% moisture, 3.9% undersized.
It earns 930.85, against 868.22 unblended.
Careful: with 1 kg less of silo in the load, it's Standard.
For 1,000 trucks: 1,226,000 kg of silo and 1,551,000 kg of bunker.
In all that earns 930,850.00, against 868,220.00 unblended.
