== Shipment Oslo for Nordic Flora ==

Order  Product                 Stems  Bunches  Buckets
Q-1    Rose Red Naomi 50 cm  120,500    6,025    1,205
Q-2    Gerbera Kimsey 45 cm       10        1        1
Total                        120,510    6,026    1,206

Returnable  Count     Each     Deposit
Trolleys       45  €150.00   €6,750.00
Shelves       134   €12.50   €1,675.00
Buckets     1,206    €2.30   €2,773.80
Total                       €11,198.80

Order  Buckets  Share of deposit
Q-1      1,205        €11,189.51
Q-2          1             €9.29

No loose buckets: every shelf is full.
The last trolley has 2 shelves, and uses 120 of 220 cm.
Above 24 shelves, fewer trolleys may do. By height alone, these need at least 37.
Apart, these orders would take 46 trolleys, with a deposit of €11,361.30.

== Summary ==

Order          Buyer           Stems  Trolleys  Shelves  Buckets  Loose     Deposit
Shipment Oslo  Nordic Flora  120,510        45      134    1,206      0  €11,198.80
Total                        120,510        45      134    1,206      0  €11,198.80
