Load    kg  Protein  Moisture  Undersized  Grade   Price  Payment  Safe grade  Safe price  At risk  Old grade  Old price  Disappoints
sample  15    14.2%     11.8%        3.1%  Hard   346.00     5.19  Hard            345.00     0.01  Hard          340.00
bag     35    13.6%     11.8%        3.1%  Hard   343.00    12.01  Hard            342.00     0.04  Hard          340.00
swept    0    13.0%     11.0%        3.0%  Hard   340.00     0.00  Standard        290.00     0.00  Hard          340.00

The old estimate disappoints on 0 of 3 loads.
At risk within the margins: 0.05.
