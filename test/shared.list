== Loading list: shipment Tue for Blumen Meyer ==

Trolley 1 (220 of 220 cm), from the bottom up:
Where    Height  Order  Product                  Buckets  Bunches each  Stems
Shelf 1  100 cm  E-1    Lily Siberia 90 cm             3             4    120
                 E-3    Lily Siberia 90 cm             5             4    200
                 E-1    Rose Red Naomi 50 cm           1             5    100
Shelf 2   60 cm  E-1    Rose Red Naomi 50 cm           9             5    900
Shelf 3   60 cm  E-1    Rose Red Naomi 50 cm           1             5    100
                 E-4    Rose Red Naomi 50 cm           6             5    600
                 E-4    Rose Red Naomi 50 cm           1             2     40
                 E-3    Tulip Strong Gold 40 cm        1             8    400

Trolley 2 (50 of 220 cm), from the bottom up:
Where    Height  Order  Product                  Buckets  Bunches each  Stems
Shelf 1   50 cm  E-3    Tulip Strong Gold 40 cm        1             8    400

Order E-1: 1,220 stems in 14 buckets, on trolley 1.
Order E-3: 1,000 stems in 7 buckets, on trolleys 1-2.
Order E-4: 640 stems in 7 buckets, on trolley 1.
In all: 2,860 stems in 28 buckets on 2 trolleys.

== Loading list: order E-2 for Fleurs Dupont ==

Trolley 1 (55 of 220 cm), from the bottom up:
Where    Height  Product               Buckets  Bunches each  Stems
Shelf 1   55 cm  Gerbera Kimsey 45 cm        9             5    450

In all: 450 stems in 9 buckets on 1 trolley.
