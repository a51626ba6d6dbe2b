== Loading list: order A for Nordic Flora ==

Trolley 1 (180 of 220 cm), from the bottom up:
Where    Height  Product                  Buckets  Bunches each  Stems
Shelf 1   60 cm  Gerbera Kimsey 45 cm           9             5    450
Shelf 2   60 cm  Gerbera Kimsey 45 cm           7             5    350
                 Tulip Strong Gold 40 cm        2             8    800
Shelf 3   60 cm  Tulip Strong Gold 40 cm        9             8  3,600

Trolley 2 (60 of 220 cm), from the bottom up:
Where    Height  Product                  Buckets  Bunches each  Stems
Shelf 1   60 cm  Tulip Strong Gold 40 cm        9             8  3,600

In all: 8,800 stems in 36 buckets on 2 trolleys.
