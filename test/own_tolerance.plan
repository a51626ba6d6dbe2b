== Shipment Wed for Blumen Meyer ==

Order  Product               Stems  Bunches  Buckets
G-1    Rose Red Naomi 50 cm    900       45        9
G-2    Rose Red Naomi 50 cm    900       45        9
G-3    Rose Red Naomi 50 cm  1,000       50       10
Total                        2,800      140       28

Check: in order G-3, Rose Red Naomi 50 cm is confirmed as 1,000 stems, outside the 10% tolerance of the 900 ordered.

Returnable  Count     Each  Deposit
Trolleys        2  €150.00  €300.00
Shelves         4   €12.50   €50.00
Buckets        28    €2.30   €64.40
Total                       €414.40

Order  Buckets  Share of deposit
G-1          9           €133.20
G-2          9           €133.20
G-3         10           €148.00

1 loose bucket on the last shelf, which holds 9.
The last trolley has 1 shelf, and uses 60 of 220 cm.
Apart, these orders would take 3 trolleys, with a deposit of €564.40.

Found no way to drop the last shelf by taking off 1 bucket, within the 10% tolerance, without changing confirmed stems.

Found no way to fill the last shelf by adding 8 full buckets, within the 10% tolerance and on the same trolleys, without changing confirmed stems.

== Shipment Thu for Blumen Meyer ==

Order  Product               Stems  Bunches  Buckets
G-4    Rose Red Naomi 50 cm    900       45        9
G-5    Rose Red Naomi 50 cm  1,000       50       10
G-6    Rose Red Naomi 50 cm  1,000       50       10
Total                        2,900      145       29

Returnable  Count     Each  Deposit
Trolleys        2  €150.00  €300.00
Shelves         4   €12.50   €50.00
Buckets        29    €2.30   €66.70
Total                       €416.70

Order  Buckets  Share of deposit
G-4          9           €129.32
G-5         10           €143.69
G-6         10           €143.69

2 loose buckets on the last shelf, which holds 9.
The last trolley has 1 shelf, and uses 60 of 220 cm.
Apart, these orders would take 3 trolleys, with a deposit of €579.20.

Suggestion: drop the last shelf by taking off 2 buckets, within the 10% tolerance.
  Order  Product               Stems  Suggested  Change
  G-5    Rose Red Naomi 50 cm  1,000        900    -100  to share among its 2 rows
  G-6    Rose Red Naomi 50 cm  1,000        900    -100
That takes 1 trolley instead of 2, with a deposit of €249.60.

Found no way to fill the last shelf by adding 7 full buckets, within the 10% tolerance and on the same trolleys, without changing confirmed stems.

== Summary ==

Order         Buyer         Stems  Trolleys  Shelves  Buckets  Loose  Deposit
Shipment Wed  Blumen Meyer  2,800         2        4       28      1  €414.40
Shipment Thu  Blumen Meyer  2,900         2        4       29      2  €416.70
Total                       5,700         4        8       57      3  €831.10
