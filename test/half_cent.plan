== Shipment Bergen for Nordic Flora ==

Order  Product               Stems  Bunches  Buckets
P-1    Rose Red Naomi 50 cm    900       45        9
P-2    Rose Red Naomi 50 cm  1,000       50       10
P-3    Rose Red Naomi 50 cm    500       25        5
Total                        2,400      120       24

Returnable  Count     Each  Deposit
Trolleys        1  €150.00  €150.00
Shelves         3   €12.50   €37.50
Buckets        24    €2.30   €55.20
Total                       €242.70

Order  Buckets  Share of deposit
P-1          9            €91.01
P-2         10           €101.13
P-3          5            €50.56

6 loose buckets on the last shelf, which holds 9.
The last trolley has 3 shelves, and uses 180 of 220 cm.
Apart, these orders would take 3 trolleys, with a deposit of €555.20.

Found no way to drop the last shelf by taking off 6 buckets, within the 0% tolerance.

Found no way to fill the last shelf by adding 3 full buckets, within the 0% tolerance and on the same trolleys.

== Summary ==

Order            Buyer         Stems  Trolleys  Shelves  Buckets  Loose  Deposit
Shipment Bergen  Nordic Flora  2,400         1        3       24      6  €242.70
Total                          2,400         1        3       24      6  €242.70
