Load       kg  Protein  Moisture  Undersized  Grade        Price   Payment  Old grade   Old price  Disappoints
north  18,000    14.2%     11.8%        3.1%  Hard        346.00  6,228.00  Hard           340.00
south  40,000     8.8%     11.2%        2.4%  Feed        230.00  9,200.00  Feed           230.00
creek  24,500    12.9%     12.1%        4.2%  Standard    290.00  7,105.00  Hard           340.00  protein under 13%
flat   26,000    10.4%     13.1%        3.6%  Standard    290.00  7,540.00  Noodle         330.00  moisture over 12.5%
ridge  22,000    13.1%     13.3%        4.0%  Hard        334.10  7,350.20  Hard           340.00  deductions
gully   9,000    11.0%     14.6%        6.5%  (rejected)    0.00      0.00  (rejected)       0.00

The old estimate disappoints on 3 of 6 loads.
