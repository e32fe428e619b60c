SINES OF DEGREES TO 3 PLACES                                         page 1 of 1

Every entry is correctly rounded. Read down each column. Where an entry's first
digits are blank, take them from the nearest full entry above it. Column d is
the difference to the next entry, in units of 0.001.

To read between rows:
  1. Find the last row whose x is not above your number.
  2. Work out exactly what fraction of a step your number is past that row.
  3. Multiply the row's d by that fraction, and round to a whole number.
  4. Add that many units to the row's entry.
Your answer is then within the error stated for the section, which counts the
bend of the curve, the rounding of the entries and your rounding in step 3.
Other angles: sin (180 - x) = sin x, sin (-x) = -sin x, cos x = sin (90 - x).

Section 1: x from 0 to 90 in steps of 1. Error at most 1.04 units.

Example: 3.37 is 0.37 of a step past the row for 3.
    that row's entry                0.052
    0.37 * 18 = 6.66, rounded          +7
    sin 3.37                        0.059
    true value, to 2 more places    0.05878

 x  sin x   d |  x  sin x   d |  x  sin x   d |  x  sin x   d |  x  sin x   d
--------------+---------------+---------------+---------------+--------------
 0  0.000  17 | 20  0.342  16 | 40  0.643  13 | 60  0.866   9 | 80  0.985   3
 1    017  18 | 21    358  17 | 41    656  13 | 61    875   8 | 81    988   2
 2    035  17 | 22    375  16 | 42    669  13 | 62    883   8 | 82    990   3
 3    052  18 | 23    391  16 | 43    682  13 | 63    891   8 | 83    993   2
 4    070  17 | 24    407  16 | 44    695  12 | 64    899   7 | 84    995   1
 5    087  18 | 25    423  15 | 45    707  12 | 65    906   8 | 85    996   2
 6    105  17 | 26    438  16 | 46    719  12 | 66    914   7 | 86    998   1
 7    122  17 | 27    454  15 | 47    731  12 | 67    921   6 | 87    999   0
 8    139  17 | 28    469  16 | 48    743  12 | 68    927   7 | 88    999   1
 9    156  18 | 29    485  15 | 49    755  11 | 69    934   6 | 89  1.000   0

10  0.174  17 | 30  0.500  15 | 50  0.766  11 | 70  0.940   6 | 90  1.000    
11    191  17 | 31    515  15 | 51    777  11 | 71    946   5
12    208  17 | 32    530  15 | 52    788  11 | 72    951   5
13    225  17 | 33    545  14 | 53    799  10 | 73    956   5
14    242  17 | 34    559  15 | 54    809  10 | 74    961   5
15    259  17 | 35    574  14 | 55    819  10 | 75    966   4
16    276  16 | 36    588  14 | 56    829  10 | 76    970   4
17    292  17 | 37    602  14 | 57    839   9 | 77    974   4
18    309  17 | 38    616  13 | 58    848   9 | 78    978   4
19    326  16 | 39    629  14 | 59    857   9 | 79    982   3
