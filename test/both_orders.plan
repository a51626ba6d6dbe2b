== Shipment S for Blumen Meyer ==

Order  Product                Stems  Bunches  Buckets
A      Lily Siberia 90 cm     3,200      320       80
A      Rose Red Naomi 50 cm  12,300      615      123
B      Lily Siberia 90 cm     2,480      248       62
B      Rose Red Naomi 50 cm   2,200      110       22
Total                        20,180    1,293      287

Returnable  Count     Each    Deposit
Trolleys       12  €150.00  €1,800.00
Shelves        32   €12.50    €400.00
Buckets       287    €2.30    €660.10
Total                       €2,860.10

Order  Buckets  Share of deposit
A          203         €2,023.00
B           84           €837.10

8 loose buckets on the last shelf, which holds 9.
The last trolley has 3 shelves, and uses 220 of 220 cm.
Apart, these orders would take 13 trolleys, with a deposit of €3,022.60.

Suggestion: drop the last shelf by taking off 8 buckets, within the 10% tolerance.
  Order  Product             Stems  Suggested  Change
  A      Lily Siberia 90 cm  3,200      3,000    -200
  B      Lily Siberia 90 cm  2,480      2,360    -120
That still takes 12 trolleys, with a deposit of €2,829.20.

Suggestion: fill the last shelf by adding 1 full bucket, within the 10% tolerance.
  Order  Product             Stems  Suggested  Change
  A      Lily Siberia 90 cm  3,200      3,240     +40
That still takes 12 trolleys, with a deposit of €2,862.40.

== Summary ==

Order       Buyer          Stems  Trolleys  Shelves  Buckets  Loose    Deposit
Shipment S  Blumen Meyer  20,180        12       32      287      8  €2,860.10
Total                     20,180        12       32      287      8  €2,860.10
