== Shipment Oslo for Nordic Flora ==

Order  Product               Stems  Bunches  Buckets
S-1    Rose Red Naomi 50 cm  1,600       80       16
S-2    Rose Red Naomi 50 cm  1,100       55       11
Total                        2,700      135       27

Returnable  Count                        Each                     Deposit
Trolleys        1  €10,000,000,000,000,000.00  €10,000,000,000,000,000.00
Shelves         3                      €12.50                      €37.50
Buckets        27                       €2.30                      €62.10
Total                                          €10,000,000,000,000,099.60

Order  Buckets           Share of deposit
S-1         16  €5,925,925,925,925,984.95
S-2         11  €4,074,074,074,074,114.65

No loose buckets: every shelf is full.
The last trolley has 3 shelves, and uses 180 of 220 cm.
Apart, these orders would take 2 trolleys, with a deposit of €20,000,000,000,000,112.10.

== Summary ==

Order          Buyer         Stems  Trolleys  Shelves  Buckets  Loose                     Deposit
Shipment Oslo  Nordic Flora  2,700         1        3       27      0  €10,000,000,000,000,099.60
Total                        2,700         1        3       27      0  €10,000,000,000,000,099.60
