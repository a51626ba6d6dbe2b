== Order A for Fleurs Dupont ==

Product                   Stems  Bunches  Buckets
Lily Siberia 90 cm          960       96       24
Tulip Strong Gold 40 cm  20,800      416       52
Rose Red Naomi 50 cm        420       21        5
Total                    22,180      533       81

Check: Rose Red Naomi 50 cm is confirmed as 420 stems, outside the 5% tolerance of the 315 ordered.

Returnable  Count     Each  Deposit
Trolleys        4  €150.00  €600.00
Shelves         9   €12.50  €112.50
Buckets        81    €2.30  €186.30
Total                       €898.80

No loose buckets: every shelf is full.
The last trolley has 1 shelf, and uses 50 of 200 cm.

Suggestion: drop the last trolley by taking off 2 buckets, within the 5% tolerance.
  Product               Stems  Suggested  Change
  Rose Red Naomi 50 cm    420        300    -120  to share among its 7 rows
That takes 3 trolleys instead of 4, with a deposit of €744.20.

== Order B for Fleurs Dupont ==

Product                   Stems  Bunches  Buckets
Lily Siberia 90 cm        1,000      100       25
Tulip Strong Gold 40 cm  20,800      416       52
Rose Red Naomi 50 cm        400       20        4
Total                    22,200      536       81

Check: Rose Red Naomi 50 cm is confirmed as 400 stems, outside the 5% tolerance of the 210 ordered.

Returnable  Count     Each  Deposit
Trolleys        4  €150.00  €600.00
Shelves         9   €12.50  €112.50
Buckets        81    €2.30  €186.30
Total                       €898.80

No loose buckets: every shelf is full.
The last trolley has 1 shelf, and uses 50 of 200 cm.

Suggestion: drop the last trolley by taking off 2 buckets, within the 5% tolerance.
  Product               Stems  Suggested  Change
  Rose Red Naomi 50 cm    400        200    -200  to share among its 10 rows
That takes 3 trolleys instead of 4, with a deposit of €744.20.

== Summary ==

Order  Buyer           Stems  Trolleys  Shelves  Buckets  Loose    Deposit
A      Fleurs Dupont  22,180         4        9       81      0    €898.80
B      Fleurs Dupont  22,200         4        9       81      0    €898.80
Total                 44,380         8       18      162      0  €1,797.60
