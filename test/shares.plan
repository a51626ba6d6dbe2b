== Shipment Oslo for Nordic Flora ==

Order  Product                      Stems  Bunches  Buckets
M-1    Chrysanthemum Baltica 70 cm    960      192       12
M-2    Rose Avalanche 60 cm           480       48        6
M-2    Tulip Strong Gold 40 cm      3,600       72        9
Total                               5,040      312       27

Returnable  Count     Each  Deposit
Trolleys        1  €150.00  €150.00
Shelves         3   €12.50   €37.50
Buckets        27    €2.30   €62.10
Total                       €249.60

Order  Buckets  Share of deposit
M-1         12           €110.93
M-2         15           €138.67

No loose buckets: every shelf is full.
The last trolley has 3 shelves, and uses 210 of 220 cm.
Apart, these orders would take 2 trolleys, with a deposit of €412.10.

== Order M-3 for Fleurs Dupont ==

Product               Stems  Bunches  Buckets
Gerbera Kimsey 45 cm    450       45        9
Total                   450       45        9

Returnable  Count     Each  Deposit
Trolleys        1  €150.00  €150.00
Shelves         1   €12.50   €12.50
Buckets         9    €2.30   €20.70
Total                       €183.20

No loose buckets: every shelf is full.
The last trolley has 1 shelf, and uses 55 of 220 cm.

== Shipment Lyon for Fleurs Dupont ==

Order  Product             Stems  Bunches  Buckets
M-4    Lily Siberia 90 cm    360       36        9
Total                        360       36        9

Returnable  Count     Each  Deposit
Trolleys        1  €150.00  €150.00
Shelves         1   €12.50   €12.50
Buckets         9    €2.30   €20.70
Total                       €183.20

No loose buckets: every shelf is full.
The last trolley has 1 shelf, and uses 100 of 220 cm.

== Summary ==

Order          Buyer          Stems  Trolleys  Shelves  Buckets  Loose  Deposit
Shipment Oslo  Nordic Flora   5,040         1        3       27      0  €249.60
M-3            Fleurs Dupont    450         1        1        9      0  €183.20
Shipment Lyon  Fleurs Dupont    360         1        1        9      0  €183.20
Total                         5,850         3        5       45      0  €616.00
