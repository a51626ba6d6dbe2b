# Notes

## Open questions
SPEC.md is a short brief, so these were decided here. Each says what the program does today.

- **May shelves be rearranged to save a trolley?** Today each shelf, tallest first, goes on the first
  trolley with room. So shelves of 80, 80, 70, 70, 70 and 70 cm take three trolleys of 220 cm, though
  two would hold 80, 70 and 70 each. The best arrangement would save a trolley on about 3% of random
  orders for the example's setup, but shelves would no longer be loaded strictly tallest first.
- **May a suggestion change confirmed stems?** Today it never does, even if they were only confirmed
  to round a split bunch. So 2,790 stems of the example's 50 cm roses, confirmed as 2,780, leave with
  one bucket on a second trolley, and 2,700 isn't suggested. The alternative is to go on suggesting,
  within the tolerance of what was first ordered.
- **May a shelf be filled with a part-filled bucket?** Today only full ones are added, since a bucket
  with one bunch costs a whole deposit. Allowing it would fill about one in six of the shelves for
  which no way is found, on those random orders.
- **How large may a change be that saves a trolley?** Today it's at most a shelf's worth of buckets,
  even if the tolerance allows more.
- **What if an order in stems isn't a whole number of bunches?** Rounding would load something that
  nobody confirmed, so the row is refused until a whole number of bunches is confirmed. That holds
  even if a product's rows add up to whole bunches.
- **What is a loose bucket?** One on the last shelf, when that shelf isn't full. It still travels on
  that shelf, which counts toward the trolleys and the deposits.
- **What does a tolerance apply to?** To the stems of each variety and length in an order, up or
  down, and not to the order's total. So one variety is never traded away for another.
- **Is there more than one size of bucket or trolley?** No. Every bucket takes one place on a shelf
  and has the same deposit.
- **May orders share a trolley?** No, not even two orders of one buyer.

## Rules that must always hold
1. The stems on the loading list equal the stems on the confirmed order, for every variety and
   length.
2. A bunch is never split.
3. No trolley is loaded above its height, and no shelf gets more buckets than it holds.
4. A bucket holds one variety of one length, and no more bunches than fit, in a suggestion too.
5. A suggested change stays within the buyer's tolerance.
6. A suggested change does what it says, and never costs an extra trolley.
7. The deposit is for exactly the trolleys, shelves and buckets that leave.
8. Shelves are filled tallest first. None is higher than it has to be, and no shelf or trolley leaves
   empty.

## Other rules
- The shelf with the loose buckets may fill a gap on an earlier trolley.
- Dropping and filling the last shelf are both tried whenever there are loose buckets. An order's
  only shelf is never dropped.
- Dropping a trolley is suggested if taking off the tallest buckets that the tolerance allows, up to
  a shelf's worth, saves one. It takes off as few as it can, and may only make a shelf lower. It's
  left out if dropping the loose buckets saves a trolley with no more buckets. That no way was found
  is only said if the last trolley carries just one full shelf.
- A suggestion changes the fewest stems. If taking off the tallest flowers, or adding the shortest,
  needs fewer trolleys, it does that instead.
- A suggestion takes off whole buckets, full or part-filled, and adds only full ones. It never adds
  a product or cancels one.
- A tolerance is from 0 to 100%, and is never rounded up. `confirmed_stems` may lie outside it, since
  the buyer agreed to that number.
- A row that splits a bunch is offered the whole bunches on either side of its `confirmed_stems`, or
  else of its quantity, if they're within the tolerance of its quantity.
- An order's rows for one product are added up, and share buckets. Each row has to be whole bunches,
  and either all of them have `confirmed_stems` or none does.
- An order has one buyer. An unknown buyer or product, or a flower too tall for the trolley, is a
  mistake, as is a product or a buyer that's listed twice.
- After any mistake nothing is printed but the mistakes, of the first sheet that has some.
- Names and headings are matched whatever their case. Spaces inside them and invisible characters
  count, so two ids that only look alike are two orders. Other columns and blank rows are ignored.
- A quoted cell may span lines, so in a hand-typed file, two stray quotes hide the rows between them.
- It's a mistake to repeat a heading that the program reads, or for a row that isn't blank to have
  more or fewer cells than the header.
- Counts are plain digits, from 1 up, since 1.000 means different things in Dutch and English.
  Deposits, in euros, and tolerances take a decimal point or comma, and up to two places.
- The only limit on size is the arithmetic's: about 4.6 × 10^18 stems in a sheet, and 9.2 × 10^16
  euros of deposit.
