# Stems to Trolleys

`trolleys` converts flower orders to bunches, buckets, shelves and trolleys, works out the deposits,
and suggests small changes that drop or fill the last shelf.

    stet build                                       # writes tmp/main
    tmp/main plan example/setup example/orders.csv   # conversions, deposits and suggestions
    tmp/main load example/setup example/orders.csv   # the loading list

For the example's first order, the plan ends:

    1 loose bucket on the last shelf, which holds 9.
    The last trolley has 1 shelf, and uses 50 of 220 cm.

    Suggestion: drop the last shelf by taking off 1 bucket, within the 10% tolerance.
      Product               Stems  Suggested  Change
      Rose Red Naomi 50 cm  1,800      1,700    -100
    That takes 1 trolley instead of 2, with a deposit of €249.60.

A suggestion changes nothing by itself, and an order's suggestions are alternatives. If the buyer
agrees to one, write its stems in `confirmed_stems`, here 1700. The loading list then carries that
number, and no later suggestion changes it.

## The sheets
They are CSV files in UTF-8, with commas or semicolons. example/ has one of each.

| File | Columns |
|-|-|
| the orders | `order`, `buyer`, `variety`, `length_cm`, `quantity`, `unit` (stems, bunches or buckets), `confirmed_stems` (blank if the quantity stands) |
| SETUP/products.csv | `variety`, `length_cm`, `stems_per_bunch`, `bunches_per_bucket` |
| SETUP/buyers.csv | `buyer`, `tolerance_percent` |
| SETUP/equipment.csv, with one row | `trolley_height_cm`, `shelf_clearance_cm`, `bucket_height_cm`, `buckets_per_shelf`, `trolley_deposit`, `shelf_deposit`, `bucket_deposit` |

A shelf takes the length of its tallest stem, or the bucket's height if that's more, plus the
clearance. A trolley's shelves have to fit in its height together.

The exit code is 1 for mistakes in a sheet, which are listed by line, 2 for a wrong command or a
file that can't be read, and 3 if the output couldn't be written.

## What's proved
- Quantities convert to stems exactly, and stems convert only to whole bunches.
- The trolleys that are worked out for an order carry exactly its stems, for every variety and length.
- No trolley is loaded above its height. Every shelf has the height for its flowers and buckets, and
  no more buckets than it holds.
- A bucket holds whole bunches of one variety and length, and no more than fit.
- A suggestion keeps each product's stems within the buyer's tolerance, and leaves confirmed ones
  alone. Its load follows the rules above, and takes no more trolleys than the order's own.
- A deposit is the counts of containers times their rates, to the cent.

## What's only tested
- Reading the sheets, adding up an order's rows, and printing. One test reads the printed loading
  list back and compares its stems with the order's.
- That shelves are filled tallest first, and the counts of trolleys, shelves and loose buckets, which
  the deposits and the comparison of trolleys rely on. These are compared with a model that packs
  one bunch at a time.
- That a suggestion really drops or fills the shelf, and that buckets to take off, or full ones to
  add, are found whenever the tolerance allows them.
- That damaged sheets and the largest numbers get a report or a message, and not a crash.

A million rows, in orders of 20 lines, take about 6 seconds to plan. One order of 100,000 different
products takes about 20.
