== Loading list: shipment S for Blumen Meyer ==

Each of trolleys 1-3 (220 of 220 cm), from the bottom up:
Where                Height  Order  Product               Buckets  Bunches each  Stems
Shelf 1               80 cm  A      Rose Red Naomi 70 cm        9             8    720
Each of shelves 2-3   70 cm  A      Rose Avalanche 60 cm        9             8    720

Trolley 4 (220 of 220 cm), from the bottom up:
Where    Height  Order  Product               Buckets  Bunches each  Stems
Shelf 1   80 cm  A      Rose Red Naomi 70 cm        9             8    720
Shelf 2   70 cm  A      Rose Avalanche 60 cm        9             8    720
Shelf 3   70 cm  A      Rose Avalanche 60 cm        8             8    640
                 B      Rose Avalanche 60 cm        1             8     80

Each of trolleys 5-8 (220 of 220 cm), from the bottom up:
Where                Height  Order  Product               Buckets  Bunches each  Stems
Shelf 1               80 cm  B      Rose Red Naomi 70 cm        9             8    720
Each of shelves 2-3   70 cm  B      Rose Avalanche 60 cm        9             8    720

Trolley 9 (220 of 220 cm), from the bottom up:
Where    Height  Order  Product               Buckets  Bunches each  Stems
Shelf 1   80 cm  B      Rose Red Naomi 70 cm        9             8    720
Shelf 2   70 cm  B      Rose Avalanche 60 cm        9             8    720
Shelf 3   70 cm  B      Rose Avalanche 60 cm        5             8    400

Order A: 8,560 stems in 107 buckets, on trolleys 1-4.
Order B: 10,560 stems in 132 buckets, on trolleys 4-9.
In all: 19,120 stems in 239 buckets on 9 trolleys.
