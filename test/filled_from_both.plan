== Shipment S for Blumen Meyer ==

Order  Product                Stems  Bunches  Buckets
A      Rose Red Naomi 70 cm   2,880      288       36
A      Rose Avalanche 60 cm   5,680      568       71
B      Rose Red Naomi 70 cm   3,600      360       45
B      Rose Avalanche 60 cm   6,960      696       87
Total                        19,120    1,912      239

Returnable  Count     Each    Deposit
Trolleys        9  €150.00  €1,350.00
Shelves        27   €12.50    €337.50
Buckets       239    €2.30    €549.70
Total                       €2,237.20

Order  Buckets  Share of deposit
A          107         €1,001.59
B          132         €1,235.61

5 loose buckets on the last shelf, which holds 9.
The last trolley has 3 shelves, and uses 220 of 220 cm.
Apart, these orders would take 9 trolleys, with a deposit of €2,237.20.

Suggestion: drop the last shelf by taking off 5 buckets, within the 10% tolerance.
  Order  Product               Stems  Suggested  Change
  A      Rose Red Naomi 70 cm  2,880      2,640    -240
  B      Rose Red Naomi 70 cm  3,600      3,440    -160
That still takes 9 trolleys, with a deposit of €2,213.20.

Suggestion: fill the last shelf by adding 4 full buckets, within the 10% tolerance.
  Order  Product               Stems  Suggested  Change
  A      Rose Avalanche 60 cm  5,680      5,760     +80
  B      Rose Avalanche 60 cm  6,960      7,200    +240
That still takes 9 trolleys, with a deposit of €2,246.40.

== Summary ==

Order       Buyer          Stems  Trolleys  Shelves  Buckets  Loose    Deposit
Shipment S  Blumen Meyer  19,120         9       27      239      5  €2,237.20
Total                     19,120         9       27      239      5  €2,237.20
