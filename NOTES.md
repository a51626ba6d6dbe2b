# Notes
A *load* is a shipment, or an order that travels alone.

## Rules that must always hold
1. The stems on the loading list equal the stems on the confirmed order, for every variety and
   length, however the shelves are stacked. In a shipment, each order's are under its own id.
2. A bunch is never split. A bucket holds one variety of one length for one order, and no more
   bunches than fit, in a suggestion too.
3. No trolley is loaded above its height, and no shelf gets more buckets than it holds.
4. Shelves are filled tallest first. None is higher than it has to be, and no shelf or trolley leaves
   empty.
5. A load of up to 24 shelves never leaves on more trolleys than its shelves need. A larger one that
   does always has the warning in its plan.
6. A shipment never takes more trolleys than its orders would apart.
7. The deposit is for exactly the trolleys, shelves and buckets that leave.
8. A shipment's shares add up to its deposit. Each is less than a cent from the order's exact part,
   and an order with more buckets never has a smaller share than one with fewer.
9. Every quantity that a suggestion changes ends within the buyer's tolerance of the stems that its
   own order asked for.
10. A suggested change does what it says, gives the trolleys and deposit that it promises, and never
    costs an extra trolley.
11. Dropping a trolley never changes a product if the rest of that suggestion saves as many trolleys
    without it.
12. Stray quotes never silently hide a complete row of the orders.

## Other rules
These are the rules that neither SPEC.md nor README.md gives.

### Loads
- There's one size of bucket and of trolley. Every bucket takes one place on a shelf and has the same
  deposit.
- Among flowers of one length, the order that appears first in the sheet is shelved first.
- Among the stackings with the fewest trolleys, each shelf, in the order that they were filled, goes
  on the earliest trolley that still lets all the rest fit.
- A loose bucket is one on the last shelf, when that shelf isn't full. That shelf still travels and
  counts toward the trolleys and the deposits, and it may fill a gap on an earlier trolley.
- A shipment is printed where its first row appears, and as a shipment even if it has one order.
  What its orders would take apart is only said if it has two or more.

### Tolerances and confirmed stems
- A product's *ordered stems* are the quantities of all its rows in one order, in stems.
- A tolerance is from 0 to 100%, and is never rounded up. Exactly on it is inside it. It applies to
  each product's ordered stems, up or down, and not to the order's total.
- A product is *only rounded* if one of its quantities in the order splits a bunch, and every row's
  `confirmed_stems` is less than a bunch from its quantity. Any other confirmed product is *fixed*,
  even at exactly its quantity. The plan says "without changing confirmed stems" only if the load has
  a fixed product.
- A product that rounding took outside the tolerance may stay there, and has a `Check:` line. If a
  suggestion changes it, that's by enough whole buckets to bring it inside.

### Suggestions
- Dropping and filling the last shelf are both tried whenever there are loose buckets. A load's only
  shelf is never dropped.
- Dropping a trolley is suggested if taking off the tallest buckets that the tolerance allows, up to
  a shelf's worth, saves one. It takes off as few of those as it can, and may only make a shelf lower.
  Then it puts back each product that isn't needed, the largest change first. It's left out if
  dropping the loose buckets saves a trolley with no more buckets. That no way was found is only said
  if the last trolley carries just one full shelf.
- A suggestion changes the fewest stems. If taking off the tallest flowers, or adding the shortest,
  needs fewer trolleys, it does that instead. Of changes that are equally good, the one to the earlier
  line of the product table is chosen. Each is judged by the same stacking as any load.
- A suggestion takes off whole buckets, full or part-filled, and adds only full ones. It never adds
  a product or cancels one. A product's part-filled bucket comes off first, but stays where only
  taking as many full ones instead ends within the tolerance.

### Sheets
- An order's rows for one product are added up, and share buckets. Either all of them have
  `confirmed_stems` or none does.
- A row that splits a bunch is refused, even if its product's rows add up to whole bunches. It's
  offered the whole bunches on either side of its `confirmed_stems`, or else of its quantity, if
  they're within the tolerance of its quantity.
- An order has one buyer. A row that disagrees with an earlier one about a buyer or a shipment is a
  mistake. Later rows aren't compared with a refused one.
- An unknown buyer or product, or a flower too tall for the trolley, is a mistake, as is a product or
  a buyer that's listed twice.
- It's a mistake to repeat a heading that the program reads, or for a row that isn't blank to have
  more or fewer cells than the header. Other columns and blank rows are ignored.
- Quotes that may be hiding rows are a mistake in the orders' header too, and in a row that's
  otherwise blank.
- After any mistake nothing is printed but the mistakes, of the first sheet that has some.
- Names, ids and headings are matched whatever their case. Spaces inside them and invisible
  characters count, so two ids that only look alike are two orders. An id is printed as first spelled,
  and a shipment has nothing to do with an order of the same id.
- Counts are plain digits, from 1 up, since 1.000 means different things in Dutch and English.
  Deposits, in euros, and tolerances take a decimal point or comma, and up to two places.
- The only limit on size is the arithmetic's: about 4.6 × 10^18 stems in a sheet, and 9.2 × 10^16
  euros of deposit.
