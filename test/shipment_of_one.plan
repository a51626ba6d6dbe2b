== Shipment J-2 for Fleurs Dupont ==

Order  Product               Stems  Bunches  Buckets
J-1    Rose Avalanche 60 cm  1,700      170       22
Total                        1,700      170       22

Returnable  Count     Each  Deposit
Trolleys        1  €150.00  €150.00
Shelves         3   €12.50   €37.50
Buckets        22    €2.30   €50.60
Total                       €238.10

4 loose buckets on the last shelf, which holds 9.
The last trolley has 3 shelves, and uses 210 of 220 cm.

Found no way to drop the last shelf by taking off 4 buckets, within the 5% tolerance.

Found no way to fill the last shelf by adding 5 full buckets, within the 5% tolerance and on the same trolleys.

== Order J-2 for Fleurs Dupont ==

Product               Stems  Bunches  Buckets
Rose Avalanche 60 cm    720       72        9
Total                   720       72        9

Returnable  Count     Each  Deposit
Trolleys        1  €150.00  €150.00
Shelves         1   €12.50   €12.50
Buckets         9    €2.30   €20.70
Total                       €183.20

No loose buckets: every shelf is full.
The last trolley has 1 shelf, and uses 70 of 220 cm.

== Shipment Fri for Fleurs Dupont ==

Order  Product               Stems  Bunches  Buckets
J-3    Rose Red Naomi 50 cm  2,200      110       22
J-4    Rose Red Naomi 50 cm  2,200      110       22
Total                        4,400      220       44

Returnable  Count     Each  Deposit
Trolleys        2  €150.00  €300.00
Shelves         5   €12.50   €62.50
Buckets        44    €2.30  €101.20
Total                       €463.70

Order  Buckets  Share of deposit
J-3         22           €231.85
J-4         22           €231.85

8 loose buckets on the last shelf, which holds 9.
The last trolley has 2 shelves, and uses 120 of 220 cm.
Apart, these orders would take 2 trolleys, with a deposit of €476.20.

Found no way to drop the last shelf by taking off 8 buckets, within the 5% tolerance.

Suggestion: fill the last shelf by adding 1 full bucket, within the 5% tolerance.
  Order  Product               Stems  Suggested  Change
  J-3    Rose Red Naomi 50 cm  2,200      2,300    +100
That still takes 2 trolleys, with a deposit of €466.00.

== Summary ==

Order         Buyer          Stems  Trolleys  Shelves  Buckets  Loose  Deposit
Shipment J-2  Fleurs Dupont  1,700         1        3       22      4  €238.10
J-2           Fleurs Dupont    720         1        1        9      0  €183.20
Shipment Fri  Fleurs Dupont  4,400         2        5       44      8  €463.70
Total                        6,820         4        9       75     12  €885.00
