== Order C-1 for Blumen Meyer ==

Product               Stems  Bunches  Buckets
Rose Red Naomi 50 cm  2,780      139       28
Total                 2,780      139       28

Returnable  Count     Each  Deposit
Trolleys        2  €150.00  €300.00
Shelves         4   €12.50   €50.00
Buckets        28    €2.30   €64.40
Total                       €414.40

1 loose bucket on the last shelf, which holds 9.
The last trolley has 1 shelf, and uses 60 of 220 cm.

Suggestion: drop the last shelf by taking off 1 bucket, within the 10% tolerance.
  Product               Stems  Suggested  Change
  Rose Red Naomi 50 cm  2,780      2,700     -80
That takes 1 trolley instead of 2, with a deposit of €249.60.

Found no way to fill the last shelf by adding 8 full buckets, within the 10% tolerance and on the same trolleys.

== Order C-2 for Blumen Meyer ==

Product               Stems  Bunches  Buckets
Rose Red Naomi 50 cm  2,760      138       28
Total                 2,760      138       28

Returnable  Count     Each  Deposit
Trolleys        2  €150.00  €300.00
Shelves         4   €12.50   €50.00
Buckets        28    €2.30   €64.40
Total                       €414.40

1 loose bucket on the last shelf, which holds 9.
The last trolley has 1 shelf, and uses 60 of 220 cm.

Found no way to drop the last shelf by taking off 1 bucket, within the 10% tolerance, without changing confirmed stems.

Found no way to fill the last shelf by adding 8 full buckets, within the 10% tolerance and on the same trolleys, without changing confirmed stems.

== Order C-3 for Blumen Meyer ==

Product               Stems  Bunches  Buckets
Rose Red Naomi 50 cm  2,780      139       28
Total                 2,780      139       28

Returnable  Count     Each  Deposit
Trolleys        2  €150.00  €300.00
Shelves         4   €12.50   €50.00
Buckets        28    €2.30   €64.40
Total                       €414.40

1 loose bucket on the last shelf, which holds 9.
The last trolley has 1 shelf, and uses 60 of 220 cm.

Found no way to drop the last shelf by taking off 1 bucket, within the 10% tolerance, without changing confirmed stems.

Found no way to fill the last shelf by adding 8 full buckets, within the 10% tolerance and on the same trolleys, without changing confirmed stems.

== Summary ==

Order  Buyer         Stems  Trolleys  Shelves  Buckets  Loose    Deposit
C-1    Blumen Meyer  2,780         2        4       28      1    €414.40
C-2    Blumen Meyer  2,760         2        4       28      1    €414.40
C-3    Blumen Meyer  2,780         2        4       28      1    €414.40
Total                8,320         6       12       84      3  €1,243.20
