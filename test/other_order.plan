== Shipment S for Blumen Meyer ==

Order  Product                Stems  Bunches  Buckets
A      Lily Siberia 90 cm     4,320      432      108
B      Lily Siberia 90 cm     2,200      220       55
B      Rose Red Naomi 50 cm   6,300      315       63
Total                        12,820      967      226

Returnable  Count     Each    Deposit
Trolleys       12  €150.00  €1,800.00
Shelves        26   €12.50    €325.00
Buckets       226    €2.30    €519.80
Total                       €2,644.80

Order  Buckets  Share of deposit
A          108         €1,263.89
B          118         €1,380.91

1 loose bucket on the last shelf, which holds 9.
The last trolley has 2 shelves, and uses 120 of 220 cm.
Above 24 shelves, fewer trolleys may do. By height alone, these need at least 11.
Apart, these orders would take 12 trolleys, with a deposit of €2,644.80.

Suggestion: drop the last shelf by taking off 1 bucket, within the 10% tolerance.
  Order  Product             Stems  Suggested  Change
  B      Lily Siberia 90 cm  2,200      2,160     -40
That takes 11 trolleys instead of 12, with a deposit of €2,480.00.

Suggestion: fill the last shelf by adding 8 full buckets, within the 10% tolerance.
  Order  Product             Stems  Suggested  Change
  A      Lily Siberia 90 cm  4,320      4,640    +320
That still takes 12 trolleys, with a deposit of €2,663.20.

== Summary ==

Order       Buyer          Stems  Trolleys  Shelves  Buckets  Loose    Deposit
Shipment S  Blumen Meyer  12,820        12       26      226      1  €2,644.80
Total                     12,820        12       26      226      1  €2,644.80
