== Order B-2 for Blumen Meyer ==

Product               Stems  Bunches  Buckets
Rose Red Naomi 70 cm  1,440      144       18
Rose Avalanche 60 cm  2,240      224       28
Total                 3,680      368       46

Returnable  Count     Each  Deposit
Trolleys        2  €150.00  €300.00
Shelves         6   €12.50   €75.00
Buckets        46    €2.30  €105.80
Total                       €480.80

1 loose bucket on the last shelf, which holds 9.
The last trolley has 3 shelves, and uses 220 of 220 cm.

Suggestion: drop the last shelf by taking off 1 bucket, within the 10% tolerance.
  Product               Stems  Suggested  Change
  Rose Red Naomi 70 cm  1,440      1,360     -80
That still takes 2 trolleys, with a deposit of €466.00.

Found no way to fill the last shelf by adding 8 full buckets, within the 10% tolerance and on the same trolleys.

== Order B-3 for Blumen Meyer ==

Product               Stems  Bunches  Buckets
Rose Red Naomi 70 cm  1,440      144       18
Rose Avalanche 60 cm  2,960      296       37
Total                 4,400      440       55

Returnable  Count     Each  Deposit
Trolleys        3  €150.00  €450.00
Shelves         7   €12.50   €87.50
Buckets        55    €2.30  €126.50
Total                       €664.00

1 loose bucket on the last shelf, which holds 9.
The last trolley has 2 shelves, and uses 140 of 220 cm.

Suggestion: drop the last shelf by taking off 1 bucket, within the 10% tolerance.
  Product               Stems  Suggested  Change
  Rose Red Naomi 70 cm  1,440      1,360     -80
That takes 2 trolleys instead of 3, with a deposit of €499.20.

Found no way to fill the last shelf by adding 8 full buckets, within the 10% tolerance and on the same trolleys.

== Summary ==

Order  Buyer         Stems  Trolleys  Shelves  Buckets  Loose    Deposit
B-2    Blumen Meyer  3,680         2        6       46      1    €480.80
B-3    Blumen Meyer  4,400         3        7       55      1    €664.00
Total                8,080         5       13      101      2  €1,144.80
