# Reviews

## 2027-01-07, of commit c180023
One bug, in the suggestions for large shipments. No wrong stems, heights, deposits or shares were
seen.

### What was tried
- Over 400,000 drawn orders and shipments against a separate model of NOTES.md: both reports,
  restacking, rounded and fixed products, checks, shares and suggestions. The suggestions were also
  compared with trying the other changes that the tolerance allows, which is what found the bug.
- About 70,000 sheets with extreme numbers, of which a fifth were accepted. None crashed or hung.
- Odd sheets: other separators, line ends and encodings, quotes, look-alike ids, a sheet twice over,
  one cut short, links, pipes and a full disk.
- Speed: shipments of 2,000 orders took 3 to 21 seconds, and the slowest order of 24 shelves that a
  search turned up took 0.2.

Every input below uses example/setup, and this header:

    order,buyer,variety,length_cm,quantity,unit,confirmed_stems,shipment

### Bug: a shipment's plan misses a trolley that taking off its tallest flowers would save

    A,Blumen Meyer,Lily Siberia,90,108,buckets,,S
    B,Blumen Meyer,Lily Siberia,90,55,buckets,,S
    B,Blumen Meyer,Rose Red Naomi,50,63,buckets,,S

**The right answer** is to take one bucket off B's lilies, from 2,200 stems to 2,160, for 11 trolleys
instead of 12 and a deposit of €2,480.00. Confirming 2160 on that row gives just that. NOTES.md says
that dropping a trolley is suggested "if taking off the tallest buckets that the tolerance allows, up
to a shelf's worth, saves one", and these are the tallest. The earlier line only wins among changes
that are equally good, and these two differ by a trolley.

**The program** takes the bucket off A's lilies, says "That still takes 12 trolleys, with a deposit
of €2,630.00", and says nothing of dropping a trolley. With B's rows above A's, it finds the saving.

It isn't rare. The saving was missed in over 2% of drawn shipments of two orders that have the same
tallest product, with 10 to 140 buckets a row. Those were only checked above 24 shelves. Two more:

| Rows, in buckets | The plan | What the tolerance allows |
|-|-|-|
| A: 117 Rose Red Naomi 50, 87 Tulip Strong Gold 40. B: 65 and 35 of the same | Takes 7 buckets off A's roses, and still has 10 trolleys. | Confirming 6300 for B's roses, 2 buckets fewer, takes 9 trolleys. |
| A: 80 Lily Siberia 90, 123 Rose Red Naomi 50. B: 62 and 22 of the same | "Found no way to drop the last shelf by taking off 8 buckets, within the 10% tolerance." | Confirming 3040 and 2320 for the lilies, 4 buckets fewer each, drops it on the same 12 trolleys. |

### For the owner to decide
The program does what NOTES.md or README.md says in each of these, but they could hurt.

1. **Two ditto marks lose an order, with no warning.** In a hand-typed sheet:

       A,Blumen Meyer,Lily Siberia,90,9,buckets,,Oslo
       B,Blumen Meyer,Lily Siberia,90,9,buckets,,"
       C,Blumen Meyer,Lily Siberia,90,9,buckets,,"

   Order C is left out, and the exit code is 0. B travels in a shipment whose name is C's row. With
   the marks in a column of notes, C vanishes without even that sign. Should a cell that spans lines
   and reads like a row be refused?
2. **Above 24 shelves, one more bucket can cost two trolleys.** An order of 72 buckets of Lily
   Siberia 90 and 144 of Rose Red Naomi 50 takes 8 trolleys. With 145 it takes 10, where 9 would do.
   81 of Chrysanthemum Baltica 70 and 162 of Rose Avalanche 60 take 11, where 9 would do: €300 more
   in deposit. The plan doesn't say that fewer might do. Should it, or should the limit go up?
3. **"Found no way" doesn't mean that there is none.** Only two changes are tried: the fewest stems,
   and the tallest off or the shortest on. Take a shipment for Blumen Meyer in which A has 78 buckets
   of Rose Red Naomi 50, and B has 72 of those and 67 of Tulip Strong Gold 40. The plan finds no way
   to fill the last shelf, but confirming 8100 for A's roses and 28800 for the tulips fills it on
   the same 7 trolleys. Trolleys are missed in this way too, though seldom at 24 shelves or fewer.
4. **A slip in `confirmed_stems` reaches the loading list unmarked.** For 90 bunches of Lily Siberia
   90, someone who writes 80, meaning bunches, gets 80 stems of the 900. A file that's cut short
   inside that cell, where it's the last column, is taken as it stands too. Only the plan has the
   `Check:` line. Should the list have it as well?
5. **A dash for "no shipment" is a shipment.** Two of a buyer's orders with `-` or `n/a` there share
   one load and one deposit. The reports do show it, as "Shipment -".
