== Shipment Oslo for Nordic Flora ==

Order  Product             Stems  Bunches  Buckets
R-1    Lily Siberia 90 cm    160       16        4
R-2    Lily Siberia 90 cm    200       20        5
Total                        360       36        9

Returnable  Count   Each  Deposit
Trolleys        1  €0.00    €0.00
Shelves         1  €0.00    €0.00
Buckets         9  €0.00    €0.00
Total                       €0.00

Order  Buckets  Share of deposit
R-1          4             €0.00
R-2          5             €0.00

No loose buckets: every shelf is full.
The last trolley has 1 shelf, and uses 100 of 220 cm.
Apart, these orders would take 2 trolleys, with a deposit of €0.00.

== Summary ==

Order          Buyer         Stems  Trolleys  Shelves  Buckets  Loose  Deposit
Shipment Oslo  Nordic Flora    360         1        1        9      0    €0.00
Total                          360         1        1        9      0    €0.00
