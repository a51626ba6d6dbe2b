== Order D-1 for Blumen Meyer ==

Product               Stems  Bunches  Buckets
Rose Red Naomi 50 cm  5,400      270       54
Lily Siberia 90 cm      360       36        9
Rose Avalanche 60 cm     80        8        1
Total                 5,840      314       64

Check: Rose Red Naomi 50 cm is confirmed as 5,400 stems, outside the 10% tolerance of the 2,800 ordered.
Check: Rose Avalanche 60 cm is confirmed as 80 stems, outside the 10% tolerance of the 900 ordered.

Returnable  Count     Each  Deposit
Trolleys        3  €150.00  €450.00
Shelves         8   €12.50  €100.00
Buckets        64    €2.30  €147.20
Total                       €697.20

1 loose bucket on the last shelf, which holds 9.
The last trolley has 3 shelves, and uses 180 of 220 cm.

Found no way to drop the last shelf by taking off 1 bucket, within the 10% tolerance, without changing confirmed stems.

Found no way to fill the last shelf by adding 8 full buckets, within the 10% tolerance and on the same trolleys, without changing confirmed stems.

== Order D-2 for Nordic Flora ==

Product               Stems  Bunches  Buckets
Gerbera Kimsey 45 cm    200       20        4
Total                   200       20        4

Check: Gerbera Kimsey 45 cm is confirmed as 200 stems, outside the 0% tolerance of the 195 ordered.

Returnable  Count     Each  Deposit
Trolleys        1  €150.00  €150.00
Shelves         1   €12.50   €12.50
Buckets         4    €2.30    €9.20
Total                       €171.70

4 loose buckets on the last shelf, which holds 9.
The last trolley has 1 shelf, and uses 55 of 220 cm.

Found no way to fill the last shelf by adding 5 full buckets, within the 0% tolerance and on the same trolleys.

== Summary ==

Order  Buyer         Stems  Trolleys  Shelves  Buckets  Loose  Deposit
D-1    Blumen Meyer  5,840         3        8       64      1  €697.20
D-2    Nordic Flora    200         1        1        4      4  €171.70
Total                6,040         4        9       68      5  €868.90
