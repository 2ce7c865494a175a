Load           kg  Protein  Moisture  Undersized  Grade   Price   Payment  Safe grade  Safe price   At risk  Old grade  Old price  Disappoints
dip        10,000    12.0%     12.0%          3%  Mill   290.00  2,900.00  Mill            290.00      0.00  Soft          300.00  protein over 10.5%
astride    10,000    10.5%     12.0%          3%  Soft   300.00  3,000.00  (rejected)        0.00  3,000.00  Soft          300.00
even       10,000    11.2%     12.8%          3%  Mill   300.00  3,000.00  Mill            300.00      0.00  Soft          300.00
past even  10,000    11.2%     12.8%          3%  Mill   300.00  3,000.00  (rejected)        0.00  3,000.00  Soft          300.00
tie        10,000    15.0%     12.0%          2%  Clean  320.00  3,200.00  Clean           305.00    150.00  Clean         320.00
other      10,000    15.0%     12.0%          3%  Clean  305.00  3,050.00  Strong          305.00      0.00  Clean         320.00  deductions
bone dry   10,000    15.0%      0.1%          0%  Clean  311.00  3,110.00  Clean           310.00     10.00  Clean         320.00  deductions

The old estimate disappoints on 3 of 7 loads.
At risk within the margins: 6,160.00.
