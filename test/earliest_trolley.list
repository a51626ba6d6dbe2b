== Loading list: order B-4 for Nordic Flora ==

Trolley 1 (200 of 220 cm), from the bottom up:
Where                Height  Product             Buckets  Bunches each  Stems
Each of shelves 1-2  100 cm  Lily Siberia 90 cm        9             4    360

Trolley 2 (215 of 220 cm), from the bottom up:
Where    Height  Product               Buckets  Bunches each  Stems
Shelf 1  100 cm  Lily Siberia 90 cm          9             4    360
Shelf 2   60 cm  Rose Red Naomi 50 cm        9             5    900
Shelf 3   55 cm  Gerbera Kimsey 45 cm        4             5    200

Trolley 3 (220 of 220 cm), from the bottom up:
Where                Height  Product               Buckets  Bunches each  Stems
Shelf 1               80 cm  Rose Red Naomi 70 cm        9             8    720
Each of shelves 2-3   70 cm  Rose Avalanche 60 cm        9             8    720

In all: 4,340 stems in 67 buckets on 3 trolleys.
