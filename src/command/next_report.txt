Promising: 4,541 of 176,851 blends (2.6%)

Measure             Target       Met by      All blends       Promising
formers     mol %   66 to 76      28.3%   0.00 to 99.94  66.01 to 75.99
stiffeners  mol %   6 to 10       28.5%   0.00 to 32.23   6.00 to 10.00
melters     mol %   16 to 25      20.5%  0.00 to 100.00  16.01 to 25.00
expansion   ppm/°C  6.2 to 7.4    28.7%   3.50 to 14.71    6.20 to 7.40
cost        per kg  3.4 or less   80.5%    2.10 to 4.20    2.62 to 3.40
Kaolin %            8 or more     78.3%  0.00 to 100.00   8.00 to 34.00

Fired: 4 tiles, 2 good, 1 bad

Stiffeners
        │······································································
        │······································································
    10% ┤······░░░░░░░░░░░░░░░░░░░░░░░░░░░░░░░░░░░░░░░░░░░░░░░░░░░░············
        │······░░░░░░░░░░░░░░░░░░░░░░░░░░░░░░░░░░░░░░░░░░░░░░░░░░░░░░··········
        │······░░░░░░░░░░░░░░░░░░░░░░░░░░░░░░░░░░░░░░░░░░░░░░░░░░░░░░░·········
        │······░░░░░░░░░░░░░░░░░░░░░░░░░░░░░░░░░░░░░░░░░░░░░░░░░░░░░░░░········
     9% ┤······░░░░░░░░░░░░░░░░░░░░░░░░░░░░░░░░░░░░░░░░░░░░░░░░░░░░░░░░░░······
        │······░░░░░░░29░░░░░░░░░░░░░░░░░░░░░░░░░░░░░░░░░░░░░░░░░░░░░░░+░······
        │······░░░░░░░░░░░░░░░░░░░░░░░░░░░░░░░░░x░░░░░░░░░░░░░░░░░░░░░░░░······
        │······░░░░░░░░░░░░░░░░░░░░░░░░░░░░░░░░░░░░░░░░░░░░░░░░░░░░░░░░░░······
        │······░░░░░░░░░░░░░░░░░░░░░░░░░░░░░░░░░░░░░░░░░░░░░░░░░░░░░░░░░░······
     8% ┤······░░░░░░░░░░░░░░░░░░░░░░░░░░░░░░░░░░░░░░░░░░░░░░░░░░░░░░░░░░······
        │········░░░░░░░░░░░░░░░░░░░░░░░░░░░░░░░░░░░░░░░░░░░░░░░░░░░░░░░░······
        │·········░28░░░░░░░░░░░░░░░░░░░░░░░░░░░░░░░░░░░░░░░░░░░░░░░░░░░░······
        │···········░░░░░░░░░░░░░░░░░░░░░+░░░░░░░░░░░░░░░░░░░░░░░░░░░27░░······
     7% ┤·············░░░░░░░░░░░░░░░░░░░░░░░░░░░░░░░░░░░░░░░░░░░░░░░░░░░······
        │··············░░░░░░░░░░░░░░░░░░░░░░░░░░░░░░░░░░░░░░░░░░░░░░░░░░······
        │···············░░░░░░░░░░░░░░░░░░░░░░░░░░░░░░░░░░░░░░░░░30░░░░░░······
        │·················░░░░░░░░░░░░░░░░░░░░░░░░░░░░░░░░░░░░░░░░░░░░░░░······
     6% ┤··················░░░░░░░░░░░░░░░░░░░░░░░░░░░░░░░░░░░░░░░░░░░░░░······
        │······································································
        │······································································
        └──────┬───────────┬────────────┬────────────┬────────────┬────────────
              16%         18%          20%          22%          24%
                                                                        Melters
░ promising   · off target   Numbers are tiles, moved a little where they crowd.
+ good   x bad   These are fired tiles, also moved a little, where there's room.

┌─ Tile 27 ───────────────────┐ ┌─ Tile 28 ───────────────────┐
│                add    total │ │                add    total │
│ ☐ Feldspar   0.0 g    0.0 g │ │ ☐ Feldspar  20.0 g   20.0 g │
│ ☐ Silica    42.0 g   42.0 g │ │ ☐ Silica    41.0 g   61.0 g │
│ ☐ Whiting   32.0 g   74.0 g │ │ ☐ Whiting   20.0 g   81.0 g │
│ ☐ Kaolin    26.0 g  100.0 g │ │ ☐ Kaolin    19.0 g  100.0 g │
│                             │ │                             │
│ formers     68.13  mol %    │ │ formers     75.73  mol %    │
│ stiffeners   7.29  mol %    │ │ stiffeners   7.44  mol %    │
│ melters     24.57  mol %    │ │ melters     16.83  mol %    │
│ expansion    6.37  ppm/°C   │ │ expansion    6.24  ppm/°C   │
│ cost         2.65  per kg   │ │ cost         2.97  per kg   │
│                             │ │                             │
│ Nearest good tile: 2        │ │ Nearest good tile: 16       │
└─────────────────────────────┘ └─────────────────────────────┘
┌─ Tile 29 ───────────────────┐ ┌─ Tile 30 ───────────────────┐
│                add    total │ │                add    total │
│ ☐ Feldspar  29.0 g   29.0 g │ │ ☐ Feldspar  29.0 g   29.0 g │
│ ☐ Silica    32.0 g   61.0 g │ │ ☐ Silica    32.0 g   61.0 g │
│ ☐ Whiting   19.0 g   80.0 g │ │ ☐ Whiting   28.0 g   89.0 g │
│ ☐ Kaolin    20.0 g  100.0 g │ │ ☐ Kaolin    11.0 g  100.0 g │
│                             │ │                             │
│ formers     73.77  mol %    │ │ formers     69.42  mol %    │
│ stiffeners   8.88  mol %    │ │ stiffeners   6.54  mol %    │
│ melters     17.35  mol %    │ │ melters     24.05  mol %    │
│ expansion    6.64  ppm/°C   │ │ expansion    7.25  ppm/°C   │
│ cost         3.13  per kg   │ │ cost         3.01  per kg   │
│                             │ │                             │
│ Nearest good tile: 16       │ │ Nearest good tile: 16       │
└─────────────────────────────┘ └─────────────────────────────┘

Material  On the shelf     Used      Left  Cost
Feldspar      1500.0 g   78.0 g  1422.0 g  0.33
Silica        1000.0 g  147.0 g   853.0 g  0.38
Whiting        800.0 g   99.0 g   701.0 g  0.21
Kaolin         600.0 g   76.0 g   524.0 g  0.26
Total                   400.0 g            1.18
