SINES OF DEGREES TO 5 PLACES                                         page 1 of 4

Every entry is correctly rounded. Read down each column. Where an entry's first
digits are blank, take them from the nearest full entry above it. Column d is
the difference to the next entry, in units of 0.00001.

To read between rows:
  1. Find the last row whose x is not above your number.
  2. Work out exactly what fraction of a step your number is past that row.
  3. Multiply the row's d by that fraction, and round to a whole number.
  4. Add that many units to the row's entry.
Your answer is then within the error stated for the section, which counts the
bend of the curve, the rounding of the entries and your rounding in step 3.
Other angles: sin (180 - x) = sin x, sin (-x) = -sin x, cos x = sin (90 - x).

To read backwards, from a value of 5 places to its x:
  1. Find the last row whose entry is not above your value.
  2. Count the units from that entry to your value.
  3. Divide by the row's d, and round to as many places as d has digits.
  4. Add that fraction of a step to the row's x. If it has no d, add nothing.
For a negative sine, change the sign of x. 180 - x has the same sine as x, and
90 - x has that value as its cosine.
If your value is exact, the x that you find has an error of at most:
    0.001 for x from 0 to 30
    0.002 for x from 30 to 64
    0.005 for x from 64 to 80
    0.01 for x from 80 to 85
    0.02 for x from 85 to 87
    0.05 for x from 87 to 88
    0.1 for x from 88 to 89
    0.5 for x from 89 to 90

Section 1: x from 0 to 7 in steps of 1. Error at most 1.47 units.

Example: 3.37 is 0.37 of a step past the row for 3.
    that row's entry                0.05234
    0.37 * 1742 = 644.54, rounded      +645
    sin 3.37                        0.05879
    true value, to 2 more places    0.0587837

Backwards: 0.05879 is 645 units past the row for 3.
    645 / 1742, rounded             0.3703
    3 + 0.3703 * 1                  3.3703
    true x, to 2 more places        3.370362

x    sin x     d | x    sin x     d
-----------------+-----------------
0  0.00000  1745 | 5  0.08716  1737
1    01745  1745 | 6    10453  1734
2    03490  1744
3    05234  1742
4    06976  1740
SINES OF DEGREES TO 5 PLACES                                         page 2 of 4

Section 2: x from 7 to 31 in steps of 0.5. Error at most 1.50 units.

Example: 8.81 is 0.62 of a step past the row for 8.5.
    that row's entry                0.14781
    0.62 * 862 = 534.44, rounded       +534
    sin 8.81                        0.15315
    true value, to 2 more places    0.1531583

Backwards: 0.15315 is 534 units past the row for 8.5.
    534 / 862, rounded              0.619
    8.5 + 0.619 * 0.5               8.8095
    true x, to 2 more places        8.809518

   x   sin x   d |    x   sin x   d |    x   sin x   d |    x   sin x   d
-----------------+------------------+------------------+-----------------
 7.0 0.12187 866 | 14.5 0.25038 844 | 22.0 0.37461 807 | 29.5 0.49242 758
 7.5    3053 864 | 15.0    5882 842 | 22.5    8268 805 | 30.0 0.50000 754
 8.0    3917 864 | 15.5    6724 840 | 23.0    9073 802 | 30.5    0754 750
 8.5    4781 862 | 16.0    7564 838 | 23.5    9875 799
 9.0    5643 862 | 16.5    8402 835 | 24.0 0.40674 795
 9.5    6505 860 | 17.0    9237 834 | 24.5    1469 793
10.0    7365 859 | 17.5 0.30071 831 | 25.0    2262 789
10.5    8224 857 | 18.0    0902 828 | 25.5    3051 786
11.0    9081 856 | 18.5    1730 827 | 26.0    3837 783
11.5    9937 854 | 19.0    2557 824 | 26.5    4620 779

12.0 0.20791 853 | 19.5 0.33381 821 | 27.0 0.45399 776
12.5    1644 851 | 20.0    4202 819 | 27.5    6175 772
13.0    2495 850 | 20.5    5021 816 | 28.0    6947 769
13.5    3345 847 | 21.0    5837 813 | 28.5    7716 765
14.0    4192 846 | 21.5    6650 811 | 29.0    8481 761

Section 3: x from 31 to 90 in steps of 0.2. Error at most 1.16 units.

Example: 31.77 is 0.85 of a step past the row for 31.6.
    that row's entry                0.52399
    0.85 * 297 = 252.45, rounded       +252
    sin 31.77                       0.52651
    true value, to 2 more places    0.5265107

Backwards: 0.52651 is 252 units past the row for 31.6.
    252 / 297, rounded              0.848
    31.6 + 0.848 * 0.2              31.7696
    true x, to 2 more places        31.769951

   x   sin x   d |    x   sin x   d |    x   sin x   d |    x   sin x   d
-----------------+------------------+------------------+-----------------
31.0 0.51504 299 | 33.0 0.54464 292 | 35.0 0.57358 285 | 37.0 0.60182 278
31.2    1803 298 | 33.2    4756 292 | 35.2    7643 285 | 37.2    0460 278
31.4    2101 298 | 33.4    5048 291 | 35.4    7928 284 | 37.4    0738 277
31.6    2399 297 | 33.6    5339 291 | 35.6    8212 284 | 37.6    1015 276
31.8    2696 296 | 33.8    5630 289 | 35.8    8496 283 | 37.8    1291 275
32.0    2992 296 | 34.0    5919 289 | 36.0    8779 282 | 38.0    1566 275
32.2    3288 295 | 34.2    6208 289 | 36.2    9061 281 | 38.2    1841 274
32.4    3583 294 | 34.4    6497 287 | 36.4    9342 280 | 38.4    2115 273
32.6    3877 294 | 34.6    6784 287 | 36.6    9622 280 | 38.6    2388 272
32.8    4171 293 | 34.8    7071 287 | 36.8    9902 280 | 38.8    2660 272
SINES OF DEGREES TO 5 PLACES                                         page 3 of 4

Section 3: x from 31 to 90 in steps of 0.2. Error at most 1.16 units.

   x   sin x   d |    x   sin x   d |    x   sin x   d |    x   sin x   d
-----------------+------------------+------------------+-----------------
39.0 0.62932 271 | 49.0 0.75471 229 | 59.0 0.85717 179 | 69.0 0.93358 125
39.2    3203 270 | 49.2    5700 227 | 59.2    5896 178 | 69.2    3483 123
39.4    3473 269 | 49.4    5927 227 | 59.4    6074 177 | 69.4    3606 122
39.6    3742 269 | 49.6    6154 226 | 59.6    6251 176 | 69.6    3728 121
39.8    4011 268 | 49.8    6380 224 | 59.8    6427 176 | 69.8    3849 120
40.0    4279 267 | 50.0    6604 224 | 60.0    6603 174 | 70.0    3969 119
40.2    4546 266 | 50.2    6828 223 | 60.2    6777 172 | 70.2    4088 118
40.4    4812 265 | 50.4    7051 222 | 60.4    6949 172 | 70.4    4206 116
40.6    5077 265 | 50.6    7273 221 | 60.6    7121 171 | 70.6    4322 116
40.8    5342 264 | 50.8    7494 221 | 60.8    7292 170 | 70.8    4438 114

41.0 0.65606 263 | 51.0 0.77715 219 | 61.0 0.87462 169 | 71.0 0.94552 113
41.2    5869 262 | 51.2    7934 218 | 61.2    7631 167 | 71.2    4665 112
41.4    6131 262 | 51.4    8152 217 | 61.4    7798 167 | 71.4    4777 111
41.6    6393 260 | 51.6    8369 217 | 61.6    7965 165 | 71.6    4888 109
41.8    6653 260 | 51.8    8586 215 | 61.8    8130 165 | 71.8    4997 109
42.0    6913 259 | 52.0    8801 215 | 62.0    8295 163 | 72.0    5106 107
42.2    7172 258 | 52.2    9016 213 | 62.2    8458 162 | 72.2    5213 106
42.4    7430 258 | 52.4    9229 212 | 62.4    8620 162 | 72.4    5319 105
42.6    7688 256 | 52.6    9441 212 | 62.6    8782 160 | 72.6    5424 104
42.8    7944 256 | 52.8    9653 211 | 62.8    8942 159 | 72.8    5528 102

43.0 0.68200 255 | 53.0 0.79864 209 | 63.0 0.89101 158 | 73.0 0.95630 102
43.2    8455 254 | 53.2 0.80073 209 | 63.2    9259 156 | 73.2    5732 100
43.4    8709 253 | 53.4    0282 207 | 63.4    9415 156 | 73.4    5832  99
43.6    8962 252 | 53.6    0489 207 | 63.6    9571 155 | 73.6    5931  98
43.8    9214 252 | 53.8    0696 206 | 63.8    9726 153 | 73.8    6029  97
44.0    9466 251 | 54.0    0902 204 | 64.0    9879 153 | 74.0    6126  96
44.2    9717 249 | 54.2    1106 204 | 64.2 0.90032 151 | 74.2    6222  94
44.4    9966 249 | 54.4    1310 203 | 64.4    0183 151 | 74.4    6316  94
44.6 0.70215 248 | 54.6    1513 201 | 64.6    0334 149 | 74.6    6410  92
44.8    0463 248 | 54.8    1714 201 | 64.8    0483 148 | 74.8    6502  91

45.0 0.70711 246 | 55.0 0.81915 200 | 65.0 0.90631 147 | 75.0 0.96593  89
45.2    0957 246 | 55.2    2115 199 | 65.2    0778 146 | 75.2    6682  89
45.4    1203 244 | 55.4    2314 197 | 65.4    0924 144 | 75.4    6771  87
45.6    1447 244 | 55.6    2511 197 | 65.6    1068 144 | 75.6    6858  87
45.8    1691 243 | 55.8    2708 196 | 65.8    1212 143 | 75.8    6945  85
46.0    1934 242 | 56.0    2904 194 | 66.0    1355 141 | 76.0    7030  83
46.2    2176 241 | 56.2    3098 194 | 66.2    1496 140 | 76.2    7113  83
46.4    2417 240 | 56.4    3292 193 | 66.4    1636 139 | 76.4    7196  82
46.6    2657 240 | 56.6    3485 191 | 66.6    1775 139 | 76.6    7278  80
46.8    2897 238 | 56.8    3676 191 | 66.8    1914 136 | 76.8    7358  79

47.0 0.73135 238 | 57.0 0.83867 190 | 67.0 0.92050 136 | 77.0 0.97437  78
47.2    3373 237 | 57.2    4057 188 | 67.2    2186 135 | 77.2    7515  77
47.4    3610 236 | 57.4    4245 188 | 67.4    2321 134 | 77.4    7592  75
47.6    3846 234 | 57.6    4433 186 | 67.6    2455 132 | 77.6    7667  75
47.8    4080 234 | 57.8    4619 186 | 67.8    2587 131 | 77.8    7742  73
48.0    4314 234 | 58.0    4805 184 | 68.0    2718 131 | 78.0    7815  72
48.2    4548 232 | 58.2    4989 184 | 68.2    2849 129 | 78.2    7887  71
48.4    4780 231 | 58.4    5173 182 | 68.4    2978 128 | 78.4    7958  69
48.6    5011 230 | 58.6    5355 181 | 68.6    3106 126 | 78.6    8027  69
48.8    5241 230 | 58.8    5536 181 | 68.8    3232 126 | 78.8    8096  67
SINES OF DEGREES TO 5 PLACES                                         page 4 of 4

Section 3: x from 31 to 90 in steps of 0.2. Error at most 1.16 units.

   x   sin x   d |    x   sin x   d |    x   sin x   d |    x   sin x   d
-----------------+------------------+------------------+-----------------
79.0 0.98163  66 | 82.0 0.99027  48 | 85.0 0.99619  30 | 88.0 0.99939  12
79.2    8229  65 | 82.2    9075  47 | 85.2    9649  29 | 88.2    9951  10
79.4    8294  63 | 82.4    9122  45 | 85.4    9678  27 | 88.4    9961   9
79.6    8357  63 | 82.6    9167  44 | 85.6    9705  26 | 88.6    9970   8
79.8    8420  61 | 82.8    9211  44 | 85.8    9731  25 | 88.8    9978   7
80.0    8481  60 | 83.0    9255  42 | 86.0    9756  24 | 89.0    9985   5
80.2    8541  59 | 83.2    9297  40 | 86.2    9780  23 | 89.2    9990   5
80.4    8600  57 | 83.4    9337  40 | 86.4    9803  21 | 89.4    9995   3
80.6    8657  57 | 83.6    9377  38 | 86.6    9824  20 | 89.6    9998   1
80.8    8714  55 | 83.8    9415  37 | 86.8    9844  19 | 89.8    9999   1

81.0 0.98769  54 | 84.0 0.99452  36 | 87.0 0.99863  18 | 90.0 1.00000    
81.2    8823  53 | 84.2    9488  35 | 87.2    9881  16
81.4    8876  51 | 84.4    9523  33 | 87.4    9897  15
81.6    8927  51 | 84.6    9556  32 | 87.6    9912  14
81.8    8978  49 | 84.8    9588  31 | 87.8    9926  13
