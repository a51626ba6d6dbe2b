== Shipment Tue for Blumen Meyer ==

Order  Product               Stems  Bunches  Buckets
N-20   Rose Red Naomi 50 cm    280       14        3
N-20   Gerbera Kimsey 45 cm    160       16        4
N-3    Lily Siberia 90 cm      360       36        9
N-1    Rose Red Naomi 50 cm  1,220       61       13
Total                        2,020      127       29

Check: in order N-20, Gerbera Kimsey 45 cm is confirmed as 160 stems, outside the 10% tolerance of the 100 ordered.

Returnable  Count     Each  Deposit
Trolleys        2  €150.00  €300.00
Shelves         4   €12.50   €50.00
Buckets        29    €2.30   €66.70
Total                       €416.70

Order  Buckets  Share of deposit
N-20         7           €100.58
N-3          9           €129.32
N-1         13           €186.80

2 loose buckets on the last shelf, which holds 9.
The last trolley has 1 shelf, and uses 55 of 220 cm.
Apart, these orders would take 3 trolleys, with a deposit of €566.70.

Suggestion: drop the last shelf by taking off 2 buckets, within the 10% tolerance.
  Order  Product               Stems  Suggested  Change
  N-1    Rose Red Naomi 50 cm  1,220      1,100    -120
That takes 1 trolley instead of 2, with a deposit of €249.60.

Found no way to fill the last shelf by adding 7 full buckets, within the 10% tolerance and on the same trolleys, without changing confirmed stems.

== Summary ==

Order         Buyer         Stems  Trolleys  Shelves  Buckets  Loose  Deposit
Shipment Tue  Blumen Meyer  2,020         2        4       29      2  €416.70
Total                       2,020         2        4       29      2  €416.70
