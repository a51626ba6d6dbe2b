# Stems to Trolleys

`trolleys` converts flower orders to bunches, buckets, shelves and trolleys, works out the deposits,
and suggests small changes that drop or fill the last shelf.

    stet build                                       # writes tmp/main
    tmp/main plan example/setup example/orders.csv   # conversions, deposits and suggestions
    tmp/main load example/setup example/orders.csv   # the loading list

For the example's first order, the plan ends:

    1 loose bucket on the last shelf, which holds 9.
    The last trolley has 1 shelf, and uses 50 of 220 cm.

    Suggestion: drop the last shelf by taking off 1 bucket, within the 10% tolerance.
      Product               Stems  Suggested  Change
      Rose Red Naomi 50 cm  1,800      1,700    -100
    That takes 1 trolley instead of 2, with a deposit of €249.60.

A suggestion changes nothing by itself, and an order's suggestions are alternatives. If the buyer
agrees to one, write its stems in `confirmed_stems`, here 1700. The loading list then carries that
number. If the product is on several rows of the order, the plan says so. Share the stems among them
in whole bunches, and delete any row that's left with none.

No suggestion changes confirmed stems, unless they only round a quantity that splits a bunch. Then
it starts from the confirmed stems, and ends within the tolerance of what was ordered.

A buyer may agree to anything, so any whole bunches can be confirmed. But if a product's confirmed
stems are outside the tolerance of what was ordered, the plan points that out in a `Check:` line.

## Shipments
Orders with the same `shipment` travel together, as A-103 and A-104 do in the example. A shipment has
one buyer, and an order's rows all name the same shipment, or are all blank.

It's one load with one deposit. Its orders share shelves and trolleys, but never a bucket. The plan
says what they would take apart, and the loading list says where each one is:

    Order A-103: 960 stems in 12 buckets, on trolley 1.
    Order A-104: 4,080 stems in 15 buckets, on trolley 1.

Suggestions are for the whole shipment, and one may change several orders. But each product of each
order keeps its own tolerance. When a suggestion takes off the tallest flowers or adds the shortest,
every order's flowers of that length count. Fewer trolleys come first, then fewer stems, then the
earlier line. A saving that shows neither in the usual stacking nor in the orders apart, and so only
comes from restacking, may still be missed.

### Shares of the deposit
For a shipment of two or more orders, the plan gives the deposit to charge on each order's invoice:

    Order  Buckets  Share of deposit
    A-103       12           €110.93
    A-104       15           €138.67

An order's exact part is the shipment's whole deposit, times the order's buckets, divided by the
shipment's buckets: here €249.60 × 12 / 27 for A-103. Its buckets are those that it leaves in, by its
confirmed stems if it has any, and a part-filled one counts as one. Its share is that part to the
nearest cent, with half a cent rounded up.

The shares always add up to the deposit. Where the nearest cents wouldn't, as few shares as possible
are rounded the other way: the parts with the largest fractions of a cent go up, the earlier order's
first on a tie, and the rest go down. So three equal orders share €100.00 as €33.34, €33.33 and €33.33.

A suggestion shows no shares. The next plan has them, once the change is confirmed.

## The sheets
They are CSV files in UTF-8, with commas, semicolons, tabs or bars. example/ has one of each.

| File | Columns |
|-|-|
| the orders | `order`, `buyer`, `variety`, `length_cm`, `quantity`, `unit` (stems, bunches or buckets), `confirmed_stems` (blank if the quantity stands), and if you like, `shipment` (blank if the order travels alone) |
| SETUP/products.csv | `variety`, `length_cm`, `stems_per_bunch`, `bunches_per_bucket` |
| SETUP/buyers.csv | `buyer`, `tolerance_percent` |
| SETUP/equipment.csv, with one row | `trolley_height_cm`, `shelf_clearance_cm`, `bucket_height_cm`, `buckets_per_shelf`, `trolley_deposit`, `shelf_deposit`, `bucket_deposit` |

Two stray quotes, such as `"` for "the same", make one cell of all that's between them. So in the
orders, it's a mistake for a quoted cell to span lines and hold at least as many separators as stand
between the header's cells. Quotes with fewer are a mistake too if they hide a *complete row*: a line
that, split at every separator, has a number for its quantity and no fewer cells than the header. The
mistake is listed by the line where the cell's row starts.

That rule has limits. A real note that spans lines with that many separators is refused. A row that
isn't complete can still be hidden without a warning, and so can a row of the sheets in SETUP.

A shelf takes the length of its tallest stem, or the bucket's height if that's more, plus the
clearance. A trolley's shelves have to fit in its height together.

An order of up to 24 shelves takes the fewest trolleys that can hold them. In a larger order, each
shelf, highest first, goes on the first trolley with room, which may take more trolleys. If that's
more than the shelves' total height divided by the trolley's, rounded up, the plan says so, for a
shipment too:

    Above 24 shelves, fewer trolleys may do. By height alone, these need at least 9.

It may then pay to restack them by hand, though that number can't always be reached.

A shipment is stacked the same way, unless that takes more trolleys than its orders would apart,
which only happens above 24 shelves. Then it's *restacked* on the trolleys that the orders would
have had, order by order. Each of their shelves leaves a place of its height. Each shared shelf,
highest first, goes on the first of those trolleys with a free place that's high enough, and a
trolley that gets none stays behind. There's always such a place, since for any height, sharing
never takes more shelves that high.

The exit code is 1 for mistakes in a sheet, which are listed by line, 2 for a wrong command or a
file that can't be read, 3 if the output couldn't be written, and 141 if its pipe was closed. A sheet
in SETUP can't be a link to a file outside that folder.

## What's proved
The proofs cover the working out: from a row's cells to the loads, deposits, shares and suggestions.
They don't rule out a crash. Splitting a file into rows and printing the reports are only tested.

**Orders**
- A row that's accepted is for the product and the buyer that it names, with the setup's counts and
  tolerance for them, and its flowers fit a trolley. It counts for its `confirmed_stems`, or if
  that's blank, for exactly its quantity, and only in whole bunches.
- A row that's refused stops the whole sheet.
- An order lists each product once, with the sum of that product's rows. The product counts as
  confirmed if its rows are.
- The stems that were ordered of a product are the sum of its rows' quantities, whatever is confirmed.
- A confirmed product counts as *only rounded* if one of its quantities splits a bunch, and every
  row is confirmed less than a bunch from its quantity. No other product does.
- An order's rows all name one shipment, or none, and a shipment's orders have one buyer.
- Every stem goes in exactly one load: its shipment's, or its order's if that travels alone.

**Loads**, of an order or of a shipment
- A load's trolleys carry exactly each order's stems under that order's id, for every variety and
  length.
- A bucket holds whole bunches of one variety and length for one order, and no more than fit.
- No trolley is loaded above its height. Every shelf has just the height that its flowers and
  buckets need, and no more buckets than it holds. No trolley or shelf is empty.
- A load takes the fewest buckets and shelves. At most one shelf isn't full, and the loose buckets
  are those on it.
- Shelves are filled tallest first: for any length, the flowers that are at least that tall are on
  the fewest shelves that can hold them. No shelf is higher than the one below it.
- A shipment never takes more trolleys than its orders would apart. It's only restacked if it
  otherwise would, and then every shelf finds a place.
- Unless a load is restacked, each trolley starts with the highest shelf that's left, and no shelf
  would have fitted on an earlier trolley.
- If a load has up to 24 shelves, there's no way to stack them on fewer trolleys. A larger load may
  take more trolleys than it needs, and the number for its warning is its shelves' total height
  divided by the trolley's, rounded up.
- The counts of trolleys, shelves and buckets are those of the load, and a deposit is those counts
  times their rates, to the cent.

**Shares**
- Each order of a shipment has one share, which counts all of that order's buckets.
- The shares add up to exactly the deposit, and each is less than a cent from the order's exact part.
- An order with more buckets never has a smaller share, if the deposit is nothing, or at least a cent
  for each bucket. For a deposit in between, that's only tested.

**Suggestions**
- Every quantity that a suggestion changes ends within the buyer's tolerance of the stems that
  its own order asked for. A confirmed product is left alone, unless it's only rounded.
- Where a change is spread over a shipment's orders to save trolleys, the tolerance and the number of
  buckets are checked on every call, and the program would stop if they were wrong.
- A suggestion's load follows the rules above, and takes no more trolleys than the present one.
- A suggestion takes off, or adds, exactly the buckets that it says. Dropping the last shelf leaves
  one shelf fewer and no loose buckets. Filling it leaves as many shelves and no loose buckets.
  Dropping the last trolley leaves fewer trolleys, and leaving out any one of its changes would take
  more than it does.
- Whenever there are loose buckets, there's an answer on filling their shelf, and one on dropping it,
  unless it's the only shelf. The answer may be "Found no way".

So a suggestion is proved to be safe, but not to be the best. Only a few changes are tried, and the
plan can miss one that would fill a shelf, drop it or save a trolley, even where it says "Found no
way". That mostly happens above 24 shelves. Item 3 in REVIEWS.md has an example.

## What's only tested
- Splitting a sheet into rows and cells, the words for the units, reading the setup's sheets, and
  that a valid sheet is accepted.
- That stray quotes never hide a complete row of the orders.
- Printing, and that each report prints the right load, counts and deposit. Tests generate
  all four sheets, run both commands and read their output back. The loading list has to carry the
  sheet's stems and fit the equipment, and the plan has to count and charge for what's on that list.
- That the plan prints the warning for every load that takes more trolleys than it needs.
- Which of the stackings with the fewest trolleys is chosen. Tests compare it with trial and error.
- In a shipment, that the earlier order's flowers go first, which place a restacked shelf takes, and
  the lines that say where each order is and what the orders would take apart.
- Which way each share is rounded, and that the plan prints the shares of the right deposit, in the
  sheet's order, for just the shipments of two or more orders.
- That the plan has a `Check:` line for just the products that are confirmed outside the tolerance.
  Only the comparison with the tolerance is proved.
- That a printed suggestion, written into `confirmed_stems`, gives the trolleys and the deposit that
  it promised. The same generated sheets are used.
- That buckets to take off, or full ones to add, are found whenever the tolerance allows them, and
  which change is chosen.
- That dropping a trolley is suggested whenever taking off the tallest buckets that the tolerance
  allows, up to a shelf's worth, would save one.
- That every order's tallest or shortest flowers count. Tests compare small shipments with trying every
  choice of them, in the usual stacking and with the orders apart.
- The advice on a split bunch. Choosing the whole bunches beside a number is proved, but not that
  the advice starts from the right number.
- That damaged sheets and the largest numbers get a report or a message, and not a crash.

2,000 orders of about 24 shelves take under a second to plan, or 2 to 10 seconds if every shelf in
each has a different height. A million rows, in orders of 20 lines, take about 15 seconds. An order's
time grows with the square of its products: 10,000 different ones take about a second, and 100,000
about a minute.

In shipments of five, the 2,000 orders take about a second, and the million rows about 50 seconds. A
shipment's time also grows with the square of its size: one of 2,000 orders takes about 3 seconds, and
one of 10,000 about 30. If a shelf holds a thousand buckets or more, a restacked shipment of a few
dozen orders can take seconds, and a larger one much longer.
