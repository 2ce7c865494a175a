Load              kg  Protein  Moisture  Undersized  Grade        Price   Payment  Safe grade  Safe price   At risk  Old grade   Old price  Disappoints
north         18,000    14.2%     11.8%        3.1%  Hard        346.00  6,228.00  Hard            345.00     18.00  Hard           340.00
south         40,000     8.8%     11.2%        2.4%  Feed        230.00  9,200.00  Feed            230.00      0.00  Feed           230.00
creek         24,500    12.9%     12.1%        4.2%  Standard    290.00  7,105.00  Standard        290.00      0.00  Hard           340.00  protein under 13%
flat          26,000    10.4%     13.1%        3.6%  Standard    290.00  7,540.00  Standard        290.00      0.00  Noodle         330.00  moisture over 12.5%
ridge         22,000    13.1%     13.3%        4.0%  Hard        334.10  7,350.20  Standard        290.00    970.20  Hard           340.00  deductions
gully          9,000    11.0%     14.6%        6.5%  (rejected)    0.00      0.00  (rejected)        0.00      0.00  (rejected)       0.00
on floor      10,000    13.2%     12.0%        3.0%  Hard        341.00  3,410.00  Hard            340.00     10.00  Hard           340.00
under floor   10,000    13.1%     12.0%        3.0%  Hard        340.50  3,405.00  Standard        290.00    505.00  Hard           340.00
on ceiling    10,000    11.3%     12.0%        3.0%  Noodle      330.00  3,300.00  Noodle          330.00      0.00  Noodle         330.00
over ceiling  10,000    11.4%     12.0%        3.0%  Noodle      330.00  3,300.00  Standard        290.00    400.00  Noodle         330.00
damp          10,000    10.0%     13.9%        3.0%  Feed        230.00  2,300.00  (rejected)        0.00  2,300.00  Feed           230.00
small         10,000    10.0%     12.0%        4.6%  Noodle      330.00  3,300.00  Feed            230.00  1,000.00  Noodle         330.00

The old estimate disappoints on 3 of 12 loads.
At risk within the margins: 5,203.20.
