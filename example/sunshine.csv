hour,clear,dull
6,30,10
7,160,50
8,360,110
9,550,170
10,690,210
11,760,230
12,760,230
13,690,210
14,550,170
15,360,110
16,160,50
17,30,10
