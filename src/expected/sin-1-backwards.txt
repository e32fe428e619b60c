SINES OF DEGREES TO 1 PLACE                                          page 1 of 2

Every entry is correctly rounded. Read down each column. Where an entry's first
digits are blank, take them from the nearest full entry above it. Column d is
the difference to the next entry, in units of 0.1.

To read between rows:
  1. Find the last row whose x is not above your number.
  2. Work out exactly what fraction of a step your number is past that row.
  3. Multiply the row's d by that fraction, and round to a whole number.
  4. Add that many units to the row's entry.
Your answer is then within the error stated for the section, which counts the
bend of the curve, the rounding of the entries and your rounding in step 3.
Other angles: sin (180 - x) = sin x, sin (-x) = -sin x, cos x = sin (90 - x).

To read backwards, from a value of 1 place to its x:
  1. Find the last row whose entry is not above your value.
  2. Count the units from that entry to your value.
  3. Divide by the row's d, and round to as many places as d has digits.
  4. Add that fraction of a step to the row's x. If it has no d, add nothing.
For a negative sine, change the sign of x. 180 - x has the same sine as x, and
90 - x has that value as its cosine.
If your value is exact, the x that you find has an error of at most:
    10 for x from 0 to 49
    20 for x from 49 to 63
    50 for x from 63 to 90

Section 1: x from 0 to 90 in steps of 1. Error at most 1.01 units.

Example: 3.37 is 0.37 of a step past the row for 3.
    that row's entry                0.1
    0.37 * 0 = 0.00, rounded         +0
    sin 3.37                        0.1
    true value, to 2 more places    0.059

Backwards: 0.1 is 0 units past the row for 8.
    0 / 1, rounded                  0.0
    8 + 0.0 * 1                     8.0
    true x, to 2 more places        5.739

 x sin x d |  x sin x d |  x sin x d |  x sin x d |  x sin x d |  x sin x d
-----------+------------+------------+------------+------------+-----------
 0   0.0 0 | 10   0.2 0 | 20   0.3 1 | 30   0.5 0 | 40   0.6 1 | 50   0.8 0
 1     0 0 | 11     2 0 | 21     4 0 | 31     5 0 | 41     7 0 | 51     8 0
 2     0 1 | 12     2 0 | 22     4 0 | 32     5 0 | 42     7 0 | 52     8 0
 3     1 0 | 13     2 0 | 23     4 0 | 33     5 1 | 43     7 0 | 53     8 0
 4     1 0 | 14     2 1 | 24     4 0 | 34     6 0 | 44     7 0 | 54     8 0
 5     1 0 | 15     3 0 | 25     4 0 | 35     6 0 | 45     7 0 | 55     8 0
 6     1 0 | 16     3 0 | 26     4 1 | 36     6 0 | 46     7 0 | 56     8 0
 7     1 0 | 17     3 0 | 27     5 0 | 37     6 0 | 47     7 0 | 57     8 0
 8     1 1 | 18     3 0 | 28     5 0 | 38     6 0 | 48     7 1 | 58     8 1
 9     2 0 | 19     3 0 | 29     5 0 | 39     6 0 | 49     8 0 | 59     9 0
SINES OF DEGREES TO 1 PLACE                                          page 2 of 2

Section 1: x from 0 to 90 in steps of 1. Error at most 1.01 units.

 x sin x d |  x sin x d |  x sin x d |  x sin x d
-----------+------------+------------+-----------
60   0.9 0 | 70   0.9 0 | 80   1.0 0 | 90   1.0  
61     9 0 | 71     9 1 | 81     0 0
62     9 0 | 72   1.0 0 | 82     0 0
63     9 0 | 73     0 0 | 83     0 0
64     9 0 | 74     0 0 | 84     0 0
65     9 0 | 75     0 0 | 85     0 0
66     9 0 | 76     0 0 | 86     0 0
67     9 0 | 77     0 0 | 87     0 0
68     9 0 | 78     0 0 | 88     0 0
69     9 0 | 79     0 0 | 89     0 0
