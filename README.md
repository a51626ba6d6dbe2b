# Stems to Trolleys

`trolleys` is a command for a flower exporter. It reads a sheet of orders, and works out how each
order's stems go into bunches, buckets, shelves and trolleys, and what deposit is due on those. If a
small change would save a nearly empty trolley, or drop or fill the last shelf, it suggests that
change, within the buyer's tolerance. Then it prints the loading list for the packers.

## A first order
Run these commands in the project's folder. They use the products, buyers and equipment that are in
example/setup. First build the program, which is written to tmp/main:

    stet build

### Plan the order
Write the order in a sheet, with a row for each product. A quantity can be in stems, bunches or
buckets.

    $ cat > tmp/orders.csv <<END
    order,buyer,variety,length_cm,quantity,unit,confirmed_stems
    A-101,Blumen Meyer,Lily Siberia,90,9,buckets,
    A-101,Blumen Meyer,Rose Red Naomi,50,1800,stems,
    A-101,Blumen Meyer,Tulip Strong Gold,40,8,bunches,
    END
    $ tmp/main plan example/setup tmp/orders.csv
    == Order A-101 for Blumen Meyer ==

    Product                  Stems  Bunches  Buckets
    Lily Siberia 90 cm         360       36        9
    Rose Red Naomi 50 cm     1,800       90       18
    Tulip Strong Gold 40 cm    400        8        1
    Total                    2,560      134       28

    Returnable  Count     Each  Deposit
    Trolleys        2  €150.00  €300.00
    Shelves         4   €12.50   €50.00
    Buckets        28    €2.30   €64.40
    Total                       €414.40

    1 loose bucket on the last shelf, which holds 9.
    The last trolley has 1 shelf, and uses 50 of 220 cm.

    Suggestion: drop the last shelf by taking off 1 bucket, within the 10% tolerance.
      Product               Stems  Suggested  Change
      Rose Red Naomi 50 cm  1,800      1,700    -100
    That takes 1 trolley instead of 2, with a deposit of €249.60.

    Found no way to fill the last shelf by adding 8 full buckets, within the 10% tolerance and on the same trolleys.

    == Summary ==

    Order  Buyer         Stems  Trolleys  Shelves  Buckets  Loose  Deposit
    A-101  Blumen Meyer  2,560         2        4       28      1  €414.40
    Total                2,560         2        4       28      1  €414.40

The second trolley would leave with just one bucket, and 100 fewer roses would save it.

"Found no way" covers only the changes that are tried: moving the fewest stems, and taking off the
tallest flowers or adding the shortest. So the plan can miss another change that would fill a shelf,
drop it or save a trolley. That mostly happens above 24 shelves.

### Confirm a suggestion
A suggestion changes nothing by itself, and an order's suggestions are alternatives. If the buyer
agrees to one, write its stems in `confirmed_stems`. Here, that's 1700 for the roses:

    $ cat > tmp/orders.csv <<END
    order,buyer,variety,length_cm,quantity,unit,confirmed_stems
    A-101,Blumen Meyer,Lily Siberia,90,9,buckets,
    A-101,Blumen Meyer,Rose Red Naomi,50,1800,stems,1700
    A-101,Blumen Meyer,Tulip Strong Gold,40,8,bunches,
    END

If the product is on several rows of the order, the plan says so. Share the stems among them in whole
bunches, and delete any row that's left with none.

A quantity that splits a bunch is refused until whole bunches are confirmed in the same way. No
suggestion changes confirmed stems, unless they only round such a quantity. Then it starts from the
confirmed stems, and ends within the tolerance of what was ordered.

A buyer may agree to anything, so any whole bunches can be confirmed. But if a product's confirmed
stems are outside the tolerance of what was ordered, the plan points that out in a `Check:` line. The
loading list has no such line.

### Print the loading list
The list carries the confirmed stems, or the quantity where none are confirmed.

    $ tmp/main load example/setup tmp/orders.csv
    == Loading list: order A-101 for Blumen Meyer ==

    Trolley 1 (220 of 220 cm), from the bottom up:
    Where    Height  Product                  Buckets  Bunches each  Stems
    Shelf 1  100 cm  Lily Siberia 90 cm             9             4    360
    Shelf 2   60 cm  Rose Red Naomi 50 cm           9             5    900
    Shelf 3   60 cm  Rose Red Naomi 50 cm           8             5    800
                     Tulip Strong Gold 40 cm        1             8    400

    In all: 2,460 stems in 27 buckets on 1 trolley.

## The sheets
Both commands take SETUP, a folder with three sheets that seldom change, and then the sheet of
orders. All four are CSV files in UTF-8, with commas, semicolons, tabs or bars, and their columns can
be in any order. The folder example/ has one of each.

| File | Columns |
|-|-|
| the orders | `order`, `buyer`, `variety`, `length_cm`, `quantity`, `unit` (stems, bunches or buckets), `confirmed_stems` (blank if the quantity stands), and if you like, `shipment` (blank if the order travels alone) |
| SETUP/products.csv | `variety`, `length_cm`, `stems_per_bunch`, `bunches_per_bucket` |
| SETUP/buyers.csv | `buyer`, `tolerance_percent` |
| SETUP/equipment.csv, with one row | `trolley_height_cm`, `shelf_clearance_cm`, `bucket_height_cm`, `buckets_per_shelf`, `trolley_deposit`, `shelf_deposit`, `bucket_deposit` |

Two stray quotes, such as `"` for "the same", make one cell of all that's between them. So in the
orders, it's a mistake for a quoted cell to span lines and hold at least as many separators as stand
between the header's cells. Quotes with fewer are a mistake too if they hide a *complete row*: a line
that, split at every separator, has a number for its quantity and no fewer cells than the header. The
mistake is listed by the line where the cell's row starts.

That rule has limits. A real note that spans lines with that many separators is refused. A row that
isn't complete can still be hidden without a warning, and so can a row of the sheets in SETUP.

The exit code is 1 for mistakes in a sheet, which are listed by line, 2 for a wrong command or a
file that can't be read, 3 if the output couldn't be written, and 141 if its pipe was closed. A sheet
in SETUP can't be a link to a file outside that folder.

## How shelves are stacked
A shelf takes the length of its tallest stem, or the bucket's height if that's more, plus the
clearance. A trolley's shelves have to fit in its height together.

An order of up to 24 shelves takes the fewest trolleys that can hold them. In a larger order, each
shelf, highest first, goes on the first trolley with room, which may take more trolleys. If that's
more than the shelves' total height divided by the trolley's, rounded up, the order's own part of the
plan says so, though its suggestions don't:

    Above 24 shelves, fewer trolleys may do. By height alone, these need at least 9.

It may then pay to restack them by hand, though that number can't always be reached.

## Shipments
Orders with the same `shipment` travel together, as A-103 and A-104 do in example/orders.csv. A
shipment has one buyer, and an order's rows all name the same shipment, or are all blank.

It's one load with one deposit. Its orders share shelves and trolleys, but never a bucket. The plan
says what they would take apart, and the loading list says where each one is:

    Order A-103: 960 stems in 12 buckets, on trolley 1.
    Order A-104: 4,080 stems in 15 buckets, on trolley 1.

Suggestions are for the whole shipment, and one may change several orders. But each product of each
order keeps its own tolerance. When a suggestion takes off the tallest flowers or adds the shortest,
every order's flowers of that length count. Fewer trolleys come first, then fewer stems, then the
earlier line. A saving that shows neither in the usual stacking nor in the orders apart, and so only
comes from restacking, may still be missed.

### Restacking
A shipment is stacked as one order is, with the same warning, unless that takes more trolleys than
its orders would apart. That only happens above 24 shelves. Then it's *restacked* on the trolleys
that the orders would have had, order by order. Each of their shelves leaves a place of its height.
Each shared shelf, highest first, goes on the first of those trolleys with a free place that's high
enough, and a trolley that gets none stays behind. There's always such a place, since for any height,
sharing never takes more shelves that high.

### Shares of the deposit
For a shipment of two or more orders, the plan gives the deposit to charge on each order's invoice:

    Order  Buckets  Share of deposit
    A-103       12           €110.93
    A-104       15           €138.67

An order's exact part is the shipment's whole deposit, times the order's buckets, divided by the
shipment's buckets: here €249.60 × 12 / 27 for A-103. Its buckets are those that it leaves in, by its
confirmed stems if it has any, and a part-filled one counts as one. Its share is that part to the
nearest cent, with half a cent rounded up.

The shares always add up to the deposit. Where the nearest cents wouldn't, as few shares as possible
are rounded the other way: the parts with the largest fractions of a cent go up, the earlier order's
first on a tie, and the rest go down. So three equal orders share €100.00 as €33.34, €33.33 and €33.33.

A suggestion shows no shares. The next plan has them, once the change is confirmed.

## What's proved
The proofs cover the working out, from a row's cells to the loads, deposits, shares and suggestions.
They don't rule out a crash. A *load* is a shipment, or an order that travels alone.

- **Stems.** A row counts for its confirmed stems, or else its quantity, and a refused row stops the
  whole sheet. The trolleys carry exactly each order's stems, in whole bunches, and no bucket mixes
  products or orders.
- **Loads.** No bucket, shelf or trolley is overfilled. A load takes the fewest buckets and shelves,
  filled tallest first, and up to 24 shelves take the fewest trolleys. A shipment never takes more
  trolleys than its orders would apart.
- **Money.** A deposit is for exactly the trolleys, shelves and buckets that leave. A shipment's
  shares add up to it, and each is less than a cent from the order's exact part.
- **Suggestions.** A suggestion does what it says, stays within the tolerance, and never costs a
  trolley. Dropping a trolley needs every change that it makes. Where a change is spread over a
  shipment's orders, its tolerance and its number of buckets are checked on every call instead, and the
  program would stop if they were wrong.

## What's only tested
- Reading the sheets is only tested. That covers splitting them into cells, the words for the units,
  the setup, stray quotes, the advice on a split bunch, and that a valid sheet is accepted. Damaged
  sheets and the largest numbers are tested to get a report or a message, and not a crash.
- So is all that's printed, including the warning and the `Check:` lines. Tests generate sheets, run
  both commands, read the reports back, and confirm each suggestion to see that it keeps its promise.
- So is the choice among the answers that keep to the rules: which stacking is used, which way a
  share is rounded, and which change is suggested, if any. A suggestion is proved to be safe, but not
  to be the best.
- That an order with more buckets never has a smaller share is proved if the deposit is nothing, or
  at least a cent for each bucket. In between, it's only tested.

## How long it takes
2,000 orders of about 24 shelves take under a second to plan, or 2 to 10 seconds if every shelf in
each has a different height. A million rows, in orders of 20 lines, take about 15 seconds. An order's
time grows with the square of its products: 10,000 different ones take about a second, and 100,000
about a minute.

In shipments of five, the 2,000 orders take about a second, and the million rows about 50 seconds. A
shipment's time also grows with the square of its size: one of 2,000 orders takes about 3 seconds, and
one of 10,000 about 30. If a shelf holds a thousand buckets or more, a restacked shipment of a few
dozen orders can take seconds, and a larger one much longer.
