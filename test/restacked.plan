== Shipment Bergen for Nordic Flora ==

Order  Product                Stems  Bunches  Buckets
H-1    Rose Red Naomi 70 cm   1,440      144       18
H-1    Rose Avalanche 60 cm   2,880      288       36
H-2    Rose Red Naomi 70 cm   1,440      144       18
H-2    Rose Avalanche 60 cm   2,880      288       36
H-3    Rose Red Naomi 70 cm   1,440      144       18
H-3    Rose Avalanche 60 cm   2,880      288       36
H-4    Rose Red Naomi 70 cm   1,440      144       18
H-4    Rose Avalanche 60 cm   2,880      288       36
H-5    Rose Red Naomi 70 cm   1,440      144       18
H-5    Rose Avalanche 60 cm   2,880      288       36
Total                        21,600    2,160      270

Returnable  Count     Each    Deposit
Trolleys       10  €150.00  €1,500.00
Shelves        30   €12.50    €375.00
Buckets       270    €2.30    €621.00
Total                       €2,496.00

Order  Buckets  Share of deposit
H-1         54           €499.20
H-2         54           €499.20
H-3         54           €499.20
H-4         54           €499.20
H-5         54           €499.20

No loose buckets: every shelf is full.
The last trolley has 3 shelves, and uses 220 of 220 cm.
Apart, these orders would take 10 trolleys, with a deposit of €2,496.00.

== Summary ==

Order            Buyer          Stems  Trolleys  Shelves  Buckets  Loose    Deposit
Shipment Bergen  Nordic Flora  21,600        10       30      270      0  €2,496.00
Total                          21,600        10       30      270      0  €2,496.00
