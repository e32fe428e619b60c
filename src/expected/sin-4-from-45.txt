SINES OF DEGREES TO 4 PLACES, FROM 45 TO 90                          page 1 of 1

Every entry is correctly rounded. Read down each column. Where an entry's first
digits are blank, take them from the nearest full entry above it. Column d is
the difference to the next entry, in units of 0.0001.

To read between rows (only for x from 45 to 90):
  1. Find the last row whose x is not above your number.
  2. Work out exactly what fraction of a step your number is past that row.
  3. Multiply the row's d by that fraction, and round to a whole number.
  4. Add that many units to the row's entry.
Your answer is then within the error stated for the section, which counts the
bend of the curve, the rounding of the entries and your rounding in step 3.
Other angles: sin (180 - x) = sin x, sin (-x) = -sin x, cos x = sin (90 - x).

Section 1: x from 45 to 90 in steps of 1. Error at most 1.39 units.

Example: 48.37 is 0.37 of a step past the row for 48.
    that row's entry                0.7431
    0.37 * 116 = 42.92, rounded        +43
    sin 48.37                       0.7474
    true value, to 2 more places    0.747450

 x  sin x   d |  x  sin x   d |  x  sin x   d |  x  sin x   d |  x  sin x   d
--------------+---------------+---------------+---------------+--------------
45 0.7071 122 | 55 0.8192  98 | 65 0.9063  72 | 75 0.9659  44 | 85 0.9962  14
46   7193 121 | 56   8290  97 | 66   9135  70 | 76   9703  41 | 86   9976  10
47   7314 117 | 57   8387  93 | 67   9205  67 | 77   9744  37 | 87   9986   8
48   7431 116 | 58   8480  92 | 68   9272  64 | 78   9781  35 | 88   9994   4
49   7547 113 | 59   8572  88 | 69   9336  61 | 79   9816  32 | 89   9998   2
50   7660 111 | 60   8660  86 | 70   9397  58 | 80   9848  29 | 90 1.0000    
51   7771 109 | 61   8746  83 | 71   9455  56 | 81   9877  26
52   7880 106 | 62   8829  81 | 72   9511  52 | 82   9903  22
53   7986 104 | 63   8910  78 | 73   9563  50 | 83   9925  20
54   8090 102 | 64   8988  75 | 74   9613  46 | 84   9945  17
