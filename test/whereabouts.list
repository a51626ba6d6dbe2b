== Loading list: shipment Oslo for Nordic Flora ==

Trolley 1 (200 of 220 cm), from the bottom up:
Where                Height  Order  Product             Buckets  Bunches each  Stems
Each of shelves 1-2  100 cm  F-3    Lily Siberia 90 cm        9             4    360

Each of trolleys 2-3 (210 of 220 cm), from the bottom up:
Where                Height  Order  Product               Buckets  Bunches each  Stems
Each of shelves 1-3   70 cm  F-1    Rose Avalanche 60 cm        9             8    720

Trolley 4 (210 of 220 cm), from the bottom up:
Where                Height  Order  Product               Buckets  Bunches each  Stems
Each of shelves 1-2   70 cm  F-2    Rose Avalanche 60 cm        9             8    720
Shelf 3               70 cm  F-3    Rose Avalanche 60 cm        9             8    720

Trolley 5 (125 of 220 cm), from the bottom up:
Where    Height  Order  Product               Buckets  Bunches each  Stems
Shelf 1   70 cm  F-3    Rose Avalanche 60 cm        9             8    720
Shelf 2   55 cm  F-1    Gerbera Kimsey 45 cm        1             3     30
                 F-2    Gerbera Kimsey 45 cm        1             2     20

Order F-1: 4,350 stems in 55 buckets, on trolleys 2-3, 5.
Order F-2: 1,460 stems in 19 buckets, on trolleys 4-5.
Order F-3: 2,160 stems in 36 buckets, on trolleys 1, 4-5.
In all: 7,970 stems in 110 buckets on 5 trolleys.
