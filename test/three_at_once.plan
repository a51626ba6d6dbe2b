== Order A for Blumen Meyer ==

Product               Stems  Bunches  Buckets
Lily Siberia 90 cm      120       12        3
Rose Avalanche 60 cm    240       24        3
Total                   360       36        6

Check: Lily Siberia 90 cm is confirmed as 120 stems, outside the 10% tolerance of the 228 ordered.

Returnable  Count     Each  Deposit
Trolleys        1  €150.00  €150.00
Shelves         1   €12.50   €12.50
Buckets         6    €2.30   €13.80
Total                       €176.30

6 loose buckets on the last shelf, which holds 9.
The last trolley has 1 shelf, and uses 100 of 220 cm.

Suggestion: fill the last shelf by adding 3 full buckets, within the 10% tolerance.
  Product             Stems  Suggested  Change
  Lily Siberia 90 cm    120        240    +120  to share among its 12 rows
That still takes 1 trolley, with a deposit of €183.20.

== Summary ==

Order  Buyer         Stems  Trolleys  Shelves  Buckets  Loose  Deposit
A      Blumen Meyer    360         1        1        6      6  €176.30
Total                  360         1        1        6      6  €176.30
