== Order A for Meyer ==

Product      Stems  Bunches  Buckets
Tulip 40 cm     30        3        1
Rose 90 cm     400       40        8
Total          430       43        9

Returnable  Count     Each  Deposit
Trolleys        2  €100.00  €200.00
Shelves         3    €7.50   €22.50
Buckets         9    €1.35   €12.15
Total                       €234.65

1 loose bucket on the last shelf, which holds 4.
The last trolley has 1 shelf, and uses 50 of 200 cm.

Suggestion: drop the last shelf by taking off 1 bucket, within the 20% tolerance.
  Product     Stems  Suggested  Change
  Rose 90 cm    400        350     -50
That takes 1 trolley instead of 2, with a deposit of €125.80.

Found no way to fill the last shelf by adding 3 full buckets, within the 20% tolerance and on the same trolleys.

== Order B for Dupont ==

Product     Stems  Bunches  Buckets
Rose 50 cm  1,280       64       16
Total       1,280       64       16

Returnable  Count     Each  Deposit
Trolleys        2  €100.00  €200.00
Shelves         4    €7.50   €30.00
Buckets        16    €1.35   €21.60
Total                       €251.60

No loose buckets: every shelf is full.
The last trolley has 1 shelf, and uses 60 of 200 cm.

Found no way to drop the last trolley by taking off 4 buckets, within the 2% tolerance.

== Summary ==

Order  Buyer   Stems  Trolleys  Shelves  Buckets  Loose  Deposit
A      Meyer     430         2        3        9      1  €234.65
B      Dupont  1,280         2        4       16      0  €251.60
Total          1,710         4        7       25      1  €486.25
