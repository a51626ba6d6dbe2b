== Loading list: order B-1 for Blumen Meyer ==

Each of trolleys 1-2 (220 of 220 cm), from the bottom up:
Where                Height  Product               Buckets  Bunches each  Stems
Shelf 1               80 cm  Rose Red Naomi 70 cm        9             8    720
Each of shelves 2-3   70 cm  Rose Avalanche 60 cm        9             8    720

In all: 4,320 stems in 54 buckets on 2 trolleys.
