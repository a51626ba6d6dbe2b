== Shipment Tue for Blumen Meyer ==

Order  Product                  Stems  Bunches  Buckets
E-1    Rose Red Naomi 50 cm     1,100       55       11
E-1    Lily Siberia 90 cm         120       12        3
E-3    Lily Siberia 90 cm         200       20        5
E-3    Tulip Strong Gold 40 cm    800       16        2
E-4    Rose Red Naomi 50 cm       640       32        7
Total                           2,860      135       28

Returnable  Count     Each  Deposit
Trolleys        2  €150.00  €300.00
Shelves         4   €12.50   €50.00
Buckets        28    €2.30   €64.40
Total                       €414.40

Order  Buckets  Share of deposit
E-1         14           €207.20
E-3          7           €103.60
E-4          7           €103.60

1 loose bucket on the last shelf, which holds 9.
The last trolley has 1 shelf, and uses 50 of 220 cm.
Apart, these orders would take 3 trolleys, with a deposit of €564.40.

Suggestion: drop the last shelf by taking off 1 bucket, within the 10% tolerance.
  Order  Product               Stems  Suggested  Change
  E-4    Rose Red Naomi 50 cm    640        600     -40
That takes 1 trolley instead of 2, with a deposit of €249.60.

Found no way to fill the last shelf by adding 8 full buckets, within the 10% tolerance and on the same trolleys.

== Order E-2 for Fleurs Dupont ==

Product               Stems  Bunches  Buckets
Gerbera Kimsey 45 cm    450       45        9
Total                   450       45        9

Returnable  Count     Each  Deposit
Trolleys        1  €150.00  €150.00
Shelves         1   €12.50   €12.50
Buckets         9    €2.30   €20.70
Total                       €183.20

No loose buckets: every shelf is full.
The last trolley has 1 shelf, and uses 55 of 220 cm.

== Summary ==

Order         Buyer          Stems  Trolleys  Shelves  Buckets  Loose  Deposit
Shipment Tue  Blumen Meyer   2,860         2        4       28      1  €414.40
E-2           Fleurs Dupont    450         1        1        9      0  €183.20
Total                        3,310         3        5       37      1  €597.60
