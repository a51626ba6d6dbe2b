# Notes

## Open questions
- **May quotes with fewer separators than the header be refused, where they hide a complete row?** The
  ticket on stray quotes says that such cells are read as before. But ditto marks in different columns,
  or on a row that lacks its last cell, can hide the next row in one, which would break rule 13. The
  rule is kept: just those rows are refused as well.

## Rules that must always hold
1. The stems on the loading list equal the stems on the confirmed order, for every variety and
   length, however the shelves are stacked. In a shipment, each order's are under its own id.
2. A bunch is never split.
3. No trolley is loaded above its height, and no shelf gets more buckets than it holds.
4. A bucket holds one variety of one length for one order, and no more bunches than fit, in a
   suggestion too.
5. Every quantity that a suggestion changes ends within the buyer's tolerance of the stems that its
   own order asked for.
6. A suggested change does what it says, gives the trolleys and deposit that it promises, and never
   costs an extra trolley.
7. The deposit is for exactly the trolleys, shelves and buckets that leave. A shipment's is charged
   as its orders' shares, so they add up to it.
8. Shelves are filled tallest first. None is higher than it has to be, and no shelf or trolley leaves
   empty.
9. An order or a shipment of up to 24 shelves never leaves on more trolleys than its shelves need.
10. A shipment never takes more trolleys than its orders would apart.
11. A share is less than a cent from the order's exact part of the deposit.
12. In a shipment, an order with more buckets never has a smaller share than one with fewer.
13. Stray quotes never silently hide a complete row of the orders.
14. A load that takes more trolleys than its shelves need always has the warning in its plan.
15. Dropping a trolley never changes a product if the rest of that suggestion saves as many trolleys
    without it.

## Other rules
- Among the stackings with the fewest trolleys, each shelf, in the order that they were filled, goes
  on the earliest trolley that still lets all the rest fit. In an order of more than 24 shelves, each
  goes on the first trolley with room. A suggestion is judged by the same stacking, before and after.
- Only a load's own plan warns that fewer trolleys may do. Suggestions, the summary and the loading
  list don't.
- Orders share shelves and trolleys only if they name the same shipment. It's one load with one
  deposit, and what's said here of an order's shelves, trolleys and suggestions holds for it as a
  whole. Among flowers of one length, the order that appears first in the sheet goes first.
- A shipment of more than 24 shelves is stacked another way just when the first trolley with room
  would take more trolleys than its orders apart. That way needn't take the fewest, and may
  leave a shelf on a later trolley than the first with room.
- A shipment is printed where its first row appears, and as a shipment even if it has one order.
  What its orders would take apart is only said if it has two or more.
- An order's exact part of a shipment's deposit goes by the buckets that it leaves in. Its share is
  that to the nearest cent, with half a cent rounded up, whenever those add up to the deposit. If they
  don't, the parts with the largest fractions of a cent are rounded up, the earlier order's first on a
  tie, and the rest down.
- Only the plan for a shipment of two or more orders shows shares, and its suggestions show none.
- There's one size of bucket and of trolley. Every bucket takes one place on a shelf and has the same
  deposit.
- A loose bucket is one on the last shelf, when that shelf isn't full. It still travels on that
  shelf, which counts toward the trolleys and the deposits.
- The shelf with the loose buckets may fill a gap on an earlier trolley.
- Dropping and filling the last shelf are both tried whenever there are loose buckets. An order's
  only shelf is never dropped.
- Dropping a trolley is suggested if taking off the tallest buckets that the tolerance allows, up to
  a shelf's worth, saves one. It takes off as few of those as it can, and may only make a shelf lower.
  Then it puts back each product that isn't needed, the largest change first (rule 15). It's left out
  if dropping the loose buckets saves a trolley with no more buckets. That no way was found is only
  said if the last trolley carries just one full shelf.
- A suggestion changes the fewest stems. If taking off the tallest flowers, or adding the shortest,
  needs fewer trolleys, it does that instead. Every order's flowers of that length count. Fewer
  trolleys come first, then fewer stems, then the earlier line.
- A suggestion may change several orders of a shipment. Each product of each order has its own
  ordered stems and tolerance, and is fixed or only rounded by its own rows. Of changes that are
  equally good, the one to the earlier line of the product table is chosen.
- A suggestion takes off whole buckets, full or part-filled, and adds only full ones. It never adds
  a product or cancels one. A product's part-filled bucket comes off first, but stays where only
  taking as many full ones instead ends within the tolerance.
- A product's *ordered stems* are the quantities of all its rows in the order, in stems. It's *only
  rounded* if one of those quantities splits a bunch, and every row's `confirmed_stems` is less than
  a bunch from its quantity. Any other confirmed product is *fixed*, even at exactly its quantity.
- A suggestion may change a product that's only rounded, starting from its confirmed stems, but never
  a fixed one. The plan says "without changing confirmed stems" only if the order, or one in its
  shipment, has a fixed product.
- A product that rounding took outside the tolerance may stay there. If a suggestion changes it, that's
  by enough whole buckets to bring it inside.
- A tolerance is from 0 to 100%, and is never rounded up. Exactly on it is inside it. It applies to
  each product's ordered stems, up or down, and not to the order's total.
- `confirmed_stems` may lie outside the tolerance, since the buyer agreed to that number. The plan
  then has a "Check:" line for the product, even if it's only rounded. The loading list has none.
- A row that splits a bunch is refused, even if its product's rows add up to whole bunches. It's
  offered the whole bunches on either side of its `confirmed_stems`, or else of its quantity, if
  they're within the tolerance of its quantity.
- An order's rows for one product are added up, and share buckets. Each row has to be whole bunches,
  and either all of them have `confirmed_stems` or none does.
- An order has one buyer. An unknown buyer or product, or a flower too tall for the trolley, is a
  mistake, as is a product or a buyer that's listed twice.
- A shipment has one buyer, and an order's rows all name the same shipment or are all blank. A row
  that disagrees with an earlier one is a mistake. Later rows aren't compared with a refused one.
- A shipment's id is matched as an order's is, is printed as first spelled, and has nothing to do
  with an order of the same id.
- After any mistake nothing is printed but the mistakes, of the first sheet that has some.
- Names and headings are matched whatever their case. Spaces inside them and invisible characters
  count, so two ids that only look alike are two orders. Other columns and blank rows are ignored.
- Quotes that may be hiding rows are a mistake in the orders' header too, and in a row that's
  otherwise blank.
- It's a mistake to repeat a heading that the program reads, or for a row that isn't blank to have
  more or fewer cells than the header.
- Counts are plain digits, from 1 up, since 1.000 means different things in Dutch and English.
  Deposits, in euros, and tolerances take a decimal point or comma, and up to two places.
- The only limit on size is the arithmetic's: about 4.6 × 10^18 stems in a sheet, and 9.2 × 10^16
  euros of deposit.
