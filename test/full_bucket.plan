== Order A for Fleurs Dupont ==

Product                  Stems  Bunches  Buckets
Lily Siberia 90 cm         210       21        6
Rose Red Naomi 50 cm     1,300       65       13
Tulip Strong Gold 40 cm  3,600       72        9
Total                    5,110      158       28

Check: Lily Siberia 90 cm is confirmed as 210 stems, outside the 5% tolerance of the 175 ordered.

Returnable  Count     Each  Deposit
Trolleys        2  €150.00  €300.00
Shelves         4   €12.50   €50.00
Buckets        28    €2.30   €64.40
Total                       €414.40

1 loose bucket on the last shelf, which holds 9.
The last trolley has 1 shelf, and uses 50 of 220 cm.

Suggestion: drop the last shelf by taking off 1 bucket, within the 5% tolerance.
  Product             Stems  Suggested  Change
  Lily Siberia 90 cm    210        170     -40  to share among its 7 rows
That takes 1 trolley instead of 2, with a deposit of €249.60.

Found no way to fill the last shelf by adding 8 full buckets, within the 5% tolerance and on the same trolleys.

== Summary ==

Order  Buyer          Stems  Trolleys  Shelves  Buckets  Loose  Deposit
A      Fleurs Dupont  5,110         2        4       28      1  €414.40
Total                 5,110         2        4       28      1  €414.40
