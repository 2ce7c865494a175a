Load           kg  Protein  Moisture  Undersized  Grade    Price   Payment  Old grade  Old price  Disappoints
top, east  24,000    13.0%    12.00%          3%  Feed    230.00  5,520.00  Hard          340.00  protein under 13.1%
tie        25,000    13.2%    12.51%          3%  Hard    339.92  8,498.00  Hard          340.00  deductions
soft       26,000    11.5%    12.50%          4%  Noodle  340.00  8,840.00  Noodle        340.00
damp       21,000    10.0%    12.51%          3%  Feed    230.00  4,830.00  Noodle        340.00  moisture over 12.5%
small      19,000    10.0%    12.00%          5%  Feed    230.00  4,370.00  Noodle        340.00  undersized over 4%
thin       18,000     9.4%    12.00%          3%  Feed    230.00  4,140.00  Noodle        340.00  protein under 9.5%

The old estimate disappoints on 5 of 6 loads.
