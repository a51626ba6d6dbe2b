== Order A for Nordic Flora ==

Product                       Stems  Bunches  Buckets
Chrysanthemum Baltica 70 cm   6,480    1,296       81
Rose Avalanche 60 cm         12,960    1,296      162
Total                        19,440    2,592      243

Returnable  Count     Each    Deposit
Trolleys       11  €150.00  €1,650.00
Shelves        27   €12.50    €337.50
Buckets       243    €2.30    €558.90
Total                       €2,546.40

No loose buckets: every shelf is full.
The last trolley has 1 shelf, and uses 70 of 220 cm.
Above 24 shelves, fewer trolleys may do. By height alone, these need at least 9.

Found no way to drop the last trolley by taking off 9 buckets, within the 0% tolerance.

== Order B for Nordic Flora ==

Product             Stems  Bunches  Buckets
Lily Siberia 90 cm  8,640      864      216
Total               8,640      864      216

Returnable  Count     Each    Deposit
Trolleys       12  €150.00  €1,800.00
Shelves        24   €12.50    €300.00
Buckets       216    €2.30    €496.80
Total                       €2,596.80

No loose buckets: every shelf is full.
The last trolley has 2 shelves, and uses 200 of 220 cm.

== Order C for Nordic Flora ==

Product                Stems  Bunches  Buckets
Rose Avalanche 60 cm  19,440    1,944      243
Total                 19,440    1,944      243

Returnable  Count     Each    Deposit
Trolleys        9  €150.00  €1,350.00
Shelves        27   €12.50    €337.50
Buckets       243    €2.30    €558.90
Total                       €2,246.40

No loose buckets: every shelf is full.
The last trolley has 3 shelves, and uses 210 of 220 cm.

== Summary ==

Order  Buyer          Stems  Trolleys  Shelves  Buckets  Loose    Deposit
A      Nordic Flora  19,440        11       27      243      0  €2,546.40
B      Nordic Flora   8,640        12       24      216      0  €2,596.80
C      Nordic Flora  19,440         9       27      243      0  €2,246.40
Total                47,520        32       78      702      0  €7,389.60
