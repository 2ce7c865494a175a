Bin       kg   Protein  Moisture  Undersized  Grade        Price
east  20,000  14.0000%  11.0000%     3.0000%  High        200.00
west  20,000   9.0000%  11.0000%     3.0000%  (rejected)    0.00

      kg of east        kg of west  Grade        Price  Upgrades    Old grade   Old price  Disappoints
  5,000 to 9,724  20,000 to 15,276  (rejected)    0.00              (rejected)       0.00
  9,725 to 9,999  15,275 to 15,001  (rejected)    0.00              Narrow         400.00  protein under 11%
          10,000            15,000  Narrow      400.00  east, west  Narrow         400.00
10,001 to 20,000   14,999 to 5,000  High        200.00  west        Narrow         400.00  protein over 11%

The old estimate disappoints on 10,275 of 15,001 mixes.

Suggested blend: 10,000 kg of east and 15,000 kg of west.
It's Narrow, with 11.0000% protein, 11.0000% moisture, 3.0000% undersized.
It earns 10,000.00, against 2,000.00 unblended.
Careful: with 1 kg less of east in the load, it's (rejected).
Careful: with 1 kg more of east in the load, it's High.
