Bin     kg  Protein  Moisture  Undersized  Grade   Price
dry    600    11.0%     10.0%        3.0%  Mill   300.00
wet  1,000    13.0%     13.9%        3.0%  Prime  310.00

 kg of dry   kg of wet  Grade             Price  Upgrades  Safe grade        Safe price  Old grade  Old price  Disappoints
  1 to 217  999 to 783  Prime            310.00  dry       (rejected)              0.00  Prime         310.00
218 to 525  782 to 475  Mill   320.00 to 344.00  wet       Prime                 310.00  Prime         310.00
526 to 527  474 to 473  Mill             336.00  wet       Mill                  304.00  Prime         310.00
528 to 600  472 to 400  Mill   332.00 to 336.00  wet       Mill        304.00 to 308.00  Mill          300.00

The old estimate disappoints on 0 of 600 mixes.

Suggested blend: 525 kg of dry and 475 kg of wet.
It's Mill, with 12.0% protein, 11.9% moisture, 3.0% undersized.
It earns 340.00, against 304.75 unblended.
Within the margins it's safe as Prime, and earns at least 310.00.
With no margins, the best mix gains 38.75.
