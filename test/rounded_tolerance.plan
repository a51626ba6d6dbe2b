== Order C-4 for Fleurs Dupont ==

Product               Stems  Bunches  Buckets
Rose Red Naomi 50 cm  2,840      142       29
Total                 2,840      142       29

Returnable  Count     Each  Deposit
Trolleys        2  €150.00  €300.00
Shelves         4   €12.50   €50.00
Buckets        29    €2.30   €66.70
Total                       €416.70

2 loose buckets on the last shelf, which holds 9.
The last trolley has 1 shelf, and uses 60 of 220 cm.

Found no way to drop the last shelf by taking off 2 buckets, within the 5% tolerance.

Found no way to fill the last shelf by adding 7 full buckets, within the 5% tolerance and on the same trolleys.

== Order C-5 for Fleurs Dupont ==

Product               Stems  Bunches  Buckets
Rose Red Naomi 50 cm  2,860      143       29
Total                 2,860      143       29

Returnable  Count     Each  Deposit
Trolleys        2  €150.00  €300.00
Shelves         4   €12.50   €50.00
Buckets        29    €2.30   €66.70
Total                       €416.70

2 loose buckets on the last shelf, which holds 9.
The last trolley has 1 shelf, and uses 60 of 220 cm.

Suggestion: drop the last shelf by taking off 2 buckets, within the 5% tolerance.
  Product               Stems  Suggested  Change
  Rose Red Naomi 50 cm  2,860      2,700    -160  to share among its 2 rows
That takes 1 trolley instead of 2, with a deposit of €249.60.

Found no way to fill the last shelf by adding 7 full buckets, within the 5% tolerance and on the same trolleys.

== Summary ==

Order  Buyer          Stems  Trolleys  Shelves  Buckets  Loose  Deposit
C-4    Fleurs Dupont  2,840         2        4       29      2  €416.70
C-5    Fleurs Dupont  2,860         2        4       29      2  €416.70
Total                 5,700         4        8       58      4  €833.40
