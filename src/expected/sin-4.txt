SINES OF DEGREES TO 4 PLACES                                         page 1 of 1

Every entry is correctly rounded. Read down each column. Where an entry's first
digits are blank, take them from the nearest full entry above it. Column d is
the difference to the next entry, in units of 0.0001.

To read between rows:
  1. Find the last row whose x is not above your number.
  2. Work out exactly what fraction of a step your number is past that row.
  3. Multiply the row's d by that fraction, and round to a whole number.
  4. Add that many units to the row's entry.
Your answer is then within the error stated for the section, which counts the
bend of the curve, the rounding of the entries and your rounding in step 3.
Other angles: sin (180 - x) = sin x, sin (-x) = -sin x, cos x = sin (90 - x).

Section 1: x from 0 to 90 in steps of 1. Error at most 1.39 units.

Example: 3.37 is 0.37 of a step past the row for 3.
    that row's entry                0.0523
    0.37 * 175 = 64.75, rounded        +65
    sin 3.37                        0.0588
    true value, to 2 more places    0.058784

 x  sin x   d |  x  sin x   d |  x  sin x   d |  x  sin x   d |  x  sin x   d
--------------+---------------+---------------+---------------+--------------
 0 0.0000 175 | 20 0.3420 164 | 40 0.6428 133 | 60 0.8660  86 | 80 0.9848  29
 1   0175 174 | 21   3584 162 | 41   6561 130 | 61   8746  83 | 81   9877  26
 2   0349 174 | 22   3746 161 | 42   6691 129 | 62   8829  81 | 82   9903  22
 3   0523 175 | 23   3907 160 | 43   6820 127 | 63   8910  78 | 83   9925  20
 4   0698 174 | 24   4067 159 | 44   6947 124 | 64   8988  75 | 84   9945  17
 5   0872 173 | 25   4226 158 | 45   7071 122 | 65   9063  72 | 85   9962  14
 6   1045 174 | 26   4384 156 | 46   7193 121 | 66   9135  70 | 86   9976  10
 7   1219 173 | 27   4540 155 | 47   7314 117 | 67   9205  67 | 87   9986   8
 8   1392 172 | 28   4695 153 | 48   7431 116 | 68   9272  64 | 88   9994   4
 9   1564 172 | 29   4848 152 | 49   7547 113 | 69   9336  61 | 89   9998   2

10 0.1736 172 | 30 0.5000 150 | 50 0.7660 111 | 70 0.9397  58 | 90 1.0000    
11   1908 171 | 31   5150 149 | 51   7771 109 | 71   9455  56
12   2079 171 | 32   5299 147 | 52   7880 106 | 72   9511  52
13   2250 169 | 33   5446 146 | 53   7986 104 | 73   9563  50
14   2419 169 | 34   5592 144 | 54   8090 102 | 74   9613  46
15   2588 168 | 35   5736 142 | 55   8192  98 | 75   9659  44
16   2756 168 | 36   5878 140 | 56   8290  97 | 76   9703  41
17   2924 166 | 37   6018 139 | 57   8387  93 | 77   9744  37
18   3090 166 | 38   6157 136 | 58   8480  92 | 78   9781  35
19   3256 164 | 39   6293 135 | 59   8572  88 | 79   9816  32
