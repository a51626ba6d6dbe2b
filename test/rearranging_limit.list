== Loading list: order B-5 for Nordic Flora ==

Each of trolleys 1-8 (220 of 220 cm), from the bottom up:
Where                Height  Product               Buckets  Bunches each  Stems
Shelf 1               80 cm  Rose Red Naomi 70 cm        9             8    720
Each of shelves 2-3   70 cm  Rose Avalanche 60 cm        9             8    720

In all: 17,280 stems in 216 buckets on 8 trolleys.

== Loading list: order B-6 for Nordic Flora ==

Each of trolleys 1-4 (160 of 220 cm), from the bottom up:
Where                Height  Product               Buckets  Bunches each  Stems
Each of shelves 1-2   80 cm  Rose Red Naomi 70 cm        9             8    720

Each of trolleys 5-9 (210 of 220 cm), from the bottom up:
Where                Height  Product               Buckets  Bunches each  Stems
Each of shelves 1-3   70 cm  Rose Avalanche 60 cm        9             8    720

Trolley 10 (140 of 220 cm), from the bottom up:
Where                Height  Product               Buckets  Bunches each  Stems
Each of shelves 1-2   70 cm  Rose Avalanche 60 cm        9             8    720

In all: 18,000 stems in 225 buckets on 10 trolleys.
