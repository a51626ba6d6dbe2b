# Notes

## Open questions
None.

## Rules that must always hold
1. The stems on the loading list equal the stems on the confirmed order, for every variety and
   length, however the shelves are stacked.
2. A bunch is never split.
3. No trolley is loaded above its height, and no shelf gets more buckets than it holds.
4. A bucket holds one variety of one length, and no more bunches than fit, in a suggestion too.
5. Every quantity that a suggestion changes ends within the buyer's tolerance of the ordered stems.
6. A suggested change does what it says, and never costs an extra trolley.
7. The deposit is for exactly the trolleys, shelves and buckets that leave.
8. Shelves are filled tallest first. None is higher than it has to be, and no shelf or trolley leaves
   empty.
9. An order of up to 24 shelves never leaves on more trolleys than its shelves need.

## Other rules
- Among the stackings with the fewest trolleys, each shelf, in the order that they were filled, goes
  on the earliest trolley that still lets all the rest fit. In an order of more than 24 shelves, each
  goes on the first trolley with room. A suggestion is judged by the same stacking, before and after.
- Orders don't share trolleys, not even two orders of one buyer.
- There's one size of bucket and of trolley. Every bucket takes one place on a shelf and has the same
  deposit.
- A loose bucket is one on the last shelf, when that shelf isn't full. It still travels on that
  shelf, which counts toward the trolleys and the deposits.
- The shelf with the loose buckets may fill a gap on an earlier trolley.
- Dropping and filling the last shelf are both tried whenever there are loose buckets. An order's
  only shelf is never dropped.
- Dropping a trolley is suggested if taking off the tallest buckets that the tolerance allows, up to
  a shelf's worth, saves one. It takes off as few as it can, and may only make a shelf lower. It's
  left out if dropping the loose buckets saves a trolley with no more buckets. That no way was found
  is only said if the last trolley carries just one full shelf.
- A suggestion changes the fewest stems. If taking off the tallest flowers, or adding the shortest,
  needs fewer trolleys, it does that instead.
- A suggestion takes off whole buckets, full or part-filled, and adds only full ones. It never adds
  a product or cancels one.
- A product's *ordered stems* are the quantities of all its rows in the order, in stems. It's *only
  rounded* if one of those quantities splits a bunch, and every row's `confirmed_stems` is less than
  a bunch from its quantity. Any other confirmed product is *fixed*, even at exactly its quantity.
- A suggestion may change a product that's only rounded, starting from its confirmed stems, but never
  a fixed one. The plan says "without changing confirmed stems" only if the order has a fixed product.
- A product that rounding took outside the tolerance may stay there. If a suggestion changes it, that's
  by enough whole buckets to bring it inside.
- A tolerance is from 0 to 100%, and is never rounded up. Exactly on it is inside it. It applies to
  each product's ordered stems, up or down, and not to the order's total.
- `confirmed_stems` may lie outside the tolerance, since the buyer agreed to that number. The plan
  then has a "Check:" line for the product, even if it's only rounded. The loading list has none.
- A row that splits a bunch is refused, even if its product's rows add up to whole bunches. It's
  offered the whole bunches on either side of its `confirmed_stems`, or else of its quantity, if
  they're within the tolerance of its quantity.
- An order's rows for one product are added up, and share buckets. Each row has to be whole bunches,
  and either all of them have `confirmed_stems` or none does.
- An order has one buyer. An unknown buyer or product, or a flower too tall for the trolley, is a
  mistake, as is a product or a buyer that's listed twice.
- After any mistake nothing is printed but the mistakes, of the first sheet that has some.
- Names and headings are matched whatever their case. Spaces inside them and invisible characters
  count, so two ids that only look alike are two orders. Other columns and blank rows are ignored.
- A quoted cell may span lines, so in a hand-typed file, two stray quotes hide the rows between them.
- It's a mistake to repeat a heading that the program reads, or for a row that isn't blank to have
  more or fewer cells than the header.
- Counts are plain digits, from 1 up, since 1.000 means different things in Dutch and English.
  Deposits, in euros, and tolerances take a decimal point or comma, and up to two places.
- The only limit on size is the arithmetic's: about 4.6 × 10^18 stems in a sheet, and 9.2 × 10^16
  euros of deposit.
