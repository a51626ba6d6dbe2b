# Reviews
Each review describes the commit that it names. The three bugs and item 1 have since been fixed, and
item 2 has its warning. The owner has chosen to leave items 3 to 6 as they are.

## 2027-01-07, of commit c180023
One bug, in the suggestions for large shipments. No wrong stems, heights, deposits or shares were
seen.

### What was tried
- Over 400,000 drawn orders and shipments against a separate model of NOTES.md: both reports,
  restacking, rounded and fixed products, checks, shares and suggestions. The suggestions were also
  compared with trying the other changes that the tolerance allows, which is what found the bug.
- About 70,000 sheets with extreme numbers, of which a fifth were accepted. None crashed or hung.
- Odd sheets: other separators, line ends and encodings, quotes, look-alike ids, a sheet twice over,
  one cut short, links, pipes and a full disk.
- Speed: shipments of 2,000 orders took 3 to 21 seconds, and the slowest order of 24 shelves that a
  search turned up took 0.2.

Every input below uses example/setup, and this header:

    order,buyer,variety,length_cm,quantity,unit,confirmed_stems,shipment

### Bug: a shipment's plan misses a trolley that taking off its tallest flowers would save

    A,Blumen Meyer,Lily Siberia,90,108,buckets,,S
    B,Blumen Meyer,Lily Siberia,90,55,buckets,,S
    B,Blumen Meyer,Rose Red Naomi,50,63,buckets,,S

**The right answer** is to take one bucket off B's lilies, from 2,200 stems to 2,160, for 11 trolleys
instead of 12 and a deposit of €2,480.00. Confirming 2160 on that row gives just that. NOTES.md says
that dropping a trolley is suggested "if taking off the tallest buckets that the tolerance allows, up
to a shelf's worth, saves one", and these are the tallest. The earlier line only wins among changes
that are equally good, and these two differ by a trolley.

**The program** takes the bucket off A's lilies, says "That still takes 12 trolleys, with a deposit
of €2,630.00", and says nothing of dropping a trolley. With B's rows above A's, it finds the saving.

It isn't rare. The saving was missed in over 2% of drawn shipments of two orders that have the same
tallest product, with 10 to 140 buckets a row. Those were only checked above 24 shelves. Two more:

| Rows, in buckets | The plan | What the tolerance allows |
|-|-|-|
| A: 117 Rose Red Naomi 50, 87 Tulip Strong Gold 40. B: 65 and 35 of the same | Takes 7 buckets off A's roses, and still has 10 trolleys. | Confirming 6300 for B's roses, 2 buckets fewer, takes 9 trolleys. |
| A: 80 Lily Siberia 90, 123 Rose Red Naomi 50. B: 62 and 22 of the same | "Found no way to drop the last shelf by taking off 8 buckets, within the 10% tolerance." | Confirming 3040 and 2320 for the lilies, 4 buckets fewer each, drops it on the same 12 trolleys. |

### For the owner to decide
The program does what NOTES.md or README.md says in each of these, but they could hurt.

1. **Two ditto marks lose an order, with no warning.** In a hand-typed sheet:

       A,Blumen Meyer,Lily Siberia,90,9,buckets,,Oslo
       B,Blumen Meyer,Lily Siberia,90,9,buckets,,"
       C,Blumen Meyer,Lily Siberia,90,9,buckets,,"

   Order C is left out, and the exit code is 0. B travels in a shipment whose name is C's row. With
   the marks in a column of notes, C vanishes without even that sign. Should a cell that spans lines
   and reads like a row be refused?
2. **Above 24 shelves, one more bucket can cost two trolleys.** An order of 72 buckets of Lily
   Siberia 90 and 144 of Rose Red Naomi 50 takes 8 trolleys. With 145 it takes 10, where 9 would do.
   81 of Chrysanthemum Baltica 70 and 162 of Rose Avalanche 60 take 11, where 9 would do: €300 more
   in deposit. The plan doesn't say that fewer might do. Should it, or should the limit go up?
3. **"Found no way" doesn't mean that there is none.** Only two changes are tried: the fewest stems,
   and the tallest off or the shortest on. Take a shipment for Blumen Meyer in which A has 78 buckets
   of Rose Red Naomi 50, and B has 72 of those and 67 of Tulip Strong Gold 40. The plan finds no way
   to fill the last shelf, but confirming 8100 for A's roses and 28800 for the tulips fills it on
   the same 7 trolleys. Trolleys are missed in this way too, though seldom at 24 shelves or fewer.
4. **A slip in `confirmed_stems` reaches the loading list unmarked.** For 90 bunches of Lily Siberia
   90, someone who writes 80, meaning bunches, gets 80 stems of the 900. A file that's cut short
   inside that cell, where it's the last column, is taken as it stands too. Only the plan has the
   `Check:` line. Should the list have it as well?
5. **A dash for "no shipment" is a shipment.** Two of a buyer's orders with `-` or `n/a` there share
   one load and one deposit. The reports do show it, as "Shipment -".

## 2027-01-07, a second review, of commit 37e00ae
Two bugs, both in suggestions. Each needs a product that's only rounded, on several rows, to more than
a bunch above its tolerance, so that the plan has a `Check:` line for it. Rounding as the program
advises never gets there. The code hasn't changed since the review above, so its bug is still open.

### What was tried
- 90,000 drawn orders and shipments of up to 24 shelves, on 600 drawn setups, with products rounded
  up or down on as many as seven rows. Their suggestions were compared with every change that the
  tolerance allows, taking off full and part-filled buckets in any mix. All the trolley counts agreed.
- The gap that README.md names in the shares: 20,000 shipments with deposits of a few cents, or
  none. The shares added up, each was within a cent, and more buckets never paid less.
- Mistakes: 200,000 in one sheet were all listed. Line numbers were right after blank rows and cells
  that span lines. An inch mark, a `sep=` line and a repeated `shipment` heading were refused.
- Speed with rounded products: a shipment of 2,000 orders and 100,000 rows took 2 seconds, or 24 with
  40 buckets to a shelf.

The inputs below use the same setup and header as above.

### Bug 1: a trolley is missed where a full bucket has to come off, and the part-filled one stay

    A,Fleurs Dupont,Lily Siberia,90,25,stems,30,       (this row seven times)
    A,Fleurs Dupont,Rose Red Naomi,50,13,buckets,,
    A,Fleurs Dupont,Tulip Strong Gold,40,9,buckets,,

**The right answer** is to drop the last shelf by taking off one full bucket of lilies, from 210 stems
to 170. That's within 5% of the 175 ordered, and takes 1 trolley instead of 2, with a deposit of
€249.60. Confirming 20 on four of the rows gives just that. NOTES.md says that a suggestion "takes off
whole buckets, full or part-filled", and that a trolley is dropped if taking off the tallest buckets
that the tolerance allows saves one. README.md says that buckets to take off "are found whenever the
tolerance allows them".

**The program** says "Found no way to drop the last shelf by taking off 1 bucket, within the 5%
tolerance", and keeps 2 trolleys and €414.40. This isn't item 3 above, since the change that it misses
is both the fewest stems and the tallest flowers. Two more:

| Rows | The plan | What the tolerance allows |
|-|-|-|
| Nordic Flora: five rows of 42 stems of Lily Siberia 90, each confirmed as 50, and 21 buckets of Rose Red Naomi 50 | Finds no way to take off 1 bucket, and keeps 2 trolleys. | One full bucket fewer is exactly the 210 ordered, on 1 trolley. |
| Blumen Meyer: the seven rows of lilies, with 9 buckets of Rose Red Naomi 50, 4 of Gerbera Kimsey 45 and 9 of Tulip Strong Gold 40 | Finds no way to take off 1 bucket, and then takes off 2, to 160 stems. | 170 stems, 1 bucket fewer, saves the same trolley. |

It missed a trolley in 182 of the 90,000 loads, which were drawn to have many rounded products.

### Bug 2: dropping a trolley takes off a bucket that it doesn't need to
Set `trolley_height_cm` to 200 for this one.

    A,Fleurs Dupont,Lily Siberia,90,24,buckets,,
    A,Fleurs Dupont,Tulip Strong Gold,40,52,buckets,,
    A,Fleurs Dupont,Rose Red Naomi,50,45,stems,60,     (this row seven times)

**The right answer** is to take off 2 buckets, both of roses, from 420 stems to 300, for 3 trolleys
instead of 4. Confirming 40 on six of the rows gives that. NOTES.md says that dropping a trolley
"takes off as few as it can".

**The program** takes off 3 buckets: those same roses, and 40 lilies as well, for the same 3 trolleys.
The buyer is asked to give up the lilies for nothing. It's rare: 5 of the 90,000 loads took off too
many in this way.

### For the owner to decide
6. **Rows that are pasted twice ship twice, with no warning.** An order's rows for one product are
   added up, as NOTES.md says, even if they're identical. With the example's eight rows pasted again
   below themselves, the plan has 19,000 stems on 7 trolleys, where it had 9,500 on 4. The exit code
   is 0, and there's no `Check:` line, since the ordered stems double too. That a product has several
   rows is only said if a suggestion changes it. Should the plan point out identical rows?
