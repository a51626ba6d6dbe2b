== Shipment Oslo for Nordic Flora ==

Order  Product               Stems  Bunches  Buckets
A      Lily Siberia 90 cm      120       12        3
B      Lily Siberia 90 cm      360       36        9
C      Rose Red Naomi 50 cm    400       20        4
D      Rose Red Naomi 50 cm  1,300       65       13
Total                        2,180      133       29

Returnable  Count     Each  Deposit
Trolleys        2  €150.00  €300.00
Shelves         4   €12.50   €50.00
Buckets        29    €2.30   €66.70
Total                       €416.70

Order  Buckets  Share of deposit
A            3            €43.11
B            9           €129.32
C            4            €57.47
D           13           €186.80

2 loose buckets on the last shelf, which holds 9.
The last trolley has 2 shelves, and uses 120 of 220 cm.
Apart, these orders would take 4 trolleys, with a deposit of €729.20.

Found no way to drop the last shelf by taking off 2 buckets, within the 0% tolerance.

Found no way to fill the last shelf by adding 7 full buckets, within the 0% tolerance and on the same trolleys.

== Summary ==

Order          Buyer         Stems  Trolleys  Shelves  Buckets  Loose  Deposit
Shipment Oslo  Nordic Flora  2,180         2        4       29      2  €416.70
Total                        2,180         2        4       29      2  €416.70
