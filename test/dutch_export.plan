== Order A for Fleurs Dupont ==

Product               Stems  Bunches  Buckets
Rose Red Naomi 50 cm  2,240      112       23
Lily Siberia 90 cm      200       20        5
Total                 2,440      132       28

Returnable  Count     Each  Deposit
Trolleys        2  €150.00  €300.00
Shelves         4   €12.50   €50.00
Buckets        28    €2.30   €64.40
Total                       €414.40

1 loose bucket on the last shelf, which holds 9.
The last trolley has 1 shelf, and uses 60 of 220 cm.

Suggestion: drop the last shelf by taking off 1 bucket, within the 2.5% tolerance.
  Product               Stems  Suggested  Change
  Rose Red Naomi 50 cm  2,240      2,200     -40
That takes 1 trolley instead of 2, with a deposit of €249.60.

Found no way to fill the last shelf by adding 8 full buckets, within the 2.5% tolerance and on the same trolleys.

== Summary ==

Order  Buyer          Stems  Trolleys  Shelves  Buckets  Loose  Deposit
A      Fleurs Dupont  2,440         2        4       28      1  €414.40
Total                 2,440         2        4       28      1  €414.40
