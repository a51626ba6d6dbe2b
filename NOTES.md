# Notes

## Open questions
SPEC.md is a short brief, so these were decided here. Each says what the program does today.

- **What if an order in stems isn't a whole number of bunches?** Rounding would load something that
  nobody confirmed, so the row is refused until a whole number of bunches is confirmed.
- **What is a loose bucket?** One on the last shelf, when that shelf isn't full. It still travels on
  that shelf, which counts toward the trolleys and the deposits.
- **What does a tolerance apply to?** To the stems of each variety and length in an order, up or
  down, and not to the order's total. So one variety is never traded away for another.
- **Is there more than one size of bucket or trolley?** No. Every bucket takes one place on a shelf
  and has the same deposit.
- **May orders share a trolley?** No, not even two orders of one buyer.

## Rules that must always hold
1. The stems on the loading list equal the stems on the confirmed order, for every variety and
   length.
2. A bunch is never split.
3. No trolley is loaded above its height, and no shelf gets more buckets than it holds.
4. A bucket holds one variety of one length, and no more bunches than fit, in a suggestion too.
5. A suggested change stays within the buyer's tolerance.
6. A suggested change does what it says, and never costs an extra trolley.
7. The deposit is for exactly the trolleys, shelves and buckets that leave.
