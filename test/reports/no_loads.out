Load  kg  Protein  Moisture  Undersized  Grade  Price  Payment  Safe grade  Safe price  At risk  Old grade  Old price  Disappoints

The old estimate disappoints on 0 of 0 loads.
At risk within the margins: 0.00.
