SINES OF DEGREES TO 2 PLACES                                         page 1 of 2

Every entry is correctly rounded. Read down each column. Where an entry's first
digits are blank, take them from the nearest full entry above it. Column d is
the difference to the next entry, in units of 0.01.

To read between rows:
  1. Find the last row whose x is not above your number.
  2. Work out exactly what fraction of a step your number is past that row.
  3. Multiply the row's d by that fraction, and round to a whole number.
  4. Add that many units to the row's entry.
Your answer is then within the error stated for the section, which counts the
bend of the curve, the rounding of the entries and your rounding in step 3.
Other angles: sin (180 - x) = sin x, sin (-x) = -sin x, cos x = sin (90 - x).

To read backwards, from a value of 2 places to its x:
  1. Find the last row whose entry is not above your value.
  2. Count the units from that entry to your value.
  3. Divide by the row's d, and round to as many places as d has digits.
  4. Add that fraction of a step to the row's x. If it has no d, add nothing.
For a negative sine, change the sign of x. 180 - x has the same sine as x, and
90 - x has that value as its cosine.
If your value is exact, the x that you find has an error of at most:
    1 for x from 0 to 54
    2 for x from 54 to 72
    5 for x from 72 to 80
    10 for x from 80 to 90

Section 1: x from 0 to 90 in steps of 1. Error at most 1.01 units.

Example: 3.37 is 0.37 of a step past the row for 3.
    that row's entry                0.05
    0.37 * 2 = 0.74, rounded          +1
    sin 3.37                        0.06
    true value, to 2 more places    0.0588

Backwards: 0.06 is 1 unit past the row for 3.
    1 / 2, rounded                  0.5
    3 + 0.5 * 1                     3.5
    true x, to 2 more places        3.440

 x sin x d |  x sin x d |  x sin x d |  x sin x d |  x sin x d |  x sin x d
-----------+------------+------------+------------+------------+-----------
 0  0.00 2 | 10  0.17 2 | 20  0.34 2 | 30  0.50 2 | 40  0.64 2 | 50  0.77 1
 1    02 1 | 11    19 2 | 21    36 1 | 31    52 1 | 41    66 1 | 51    78 1
 2    03 2 | 12    21 1 | 22    37 2 | 32    53 1 | 42    67 1 | 52    79 1
 3    05 2 | 13    22 2 | 23    39 2 | 33    54 2 | 43    68 1 | 53    80 1
 4    07 2 | 14    24 2 | 24    41 1 | 34    56 1 | 44    69 2 | 54    81 1
 5    09 1 | 15    26 2 | 25    42 2 | 35    57 2 | 45    71 1 | 55    82 1
 6    10 2 | 16    28 1 | 26    44 1 | 36    59 1 | 46    72 1 | 56    83 1
 7    12 2 | 17    29 2 | 27    45 2 | 37    60 2 | 47    73 1 | 57    84 1
 8    14 2 | 18    31 2 | 28    47 1 | 38    62 1 | 48    74 1 | 58    85 1
 9    16 1 | 19    33 1 | 29    48 2 | 39    63 1 | 49    75 2 | 59    86 1
SINES OF DEGREES TO 2 PLACES                                         page 2 of 2

Section 1: x from 0 to 90 in steps of 1. Error at most 1.01 units.

 x sin x d |  x sin x d |  x sin x d |  x sin x d
-----------+------------+------------+-----------
60  0.87 0 | 70  0.94 1 | 80  0.98 1 | 90  1.00  
61    87 1 | 71    95 0 | 81    99 0
62    88 1 | 72    95 1 | 82    99 0
63    89 1 | 73    96 0 | 83    99 0
64    90 1 | 74    96 1 | 84    99 1
65    91 0 | 75    97 0 | 85  1.00 0
66    91 1 | 76    97 0 | 86    00 0
67    92 1 | 77    97 1 | 87    00 0
68    93 0 | 78    98 0 | 88    00 0
69    93 1 | 79    98 0 | 89    00 0
