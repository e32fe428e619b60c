SINES OF DEGREES TO 1 PLACE, FROM 80 TO 85                           page 1 of 1

Every entry is correctly rounded. Read down each column. Where an entry's first
digits are blank, take them from the nearest full entry above it. Column d is
the difference to the next entry, in units of 0.1.

To read between rows (only for x from 80 to 85):
  1. Find the last row whose x is not above your number.
  2. Work out exactly what fraction of a step your number is past that row.
  3. Multiply the row's d by that fraction, and round to a whole number.
  4. Add that many units to the row's entry.
Your answer is then within the error stated for the section, which counts the
bend of the curve, the rounding of the entries and your rounding in step 3.
Other angles: sin (180 - x) = sin x, sin (-x) = -sin x, cos x = sin (90 - x).

To read backwards, from a value of 1 place to its x:
  1. Find the last row whose entry is not above your value.
  2. Count the units from that entry to your value.
  3. Divide by the row's d, and round to as many places as d has digits.
  4. Add that fraction of a step to the row's x. If it has no d, add nothing.
For a negative sine, change the sign of x. 180 - x has the same sine as x, and
90 - x has that value as its cosine.
If your value is exact, the x that you find has an error of at most:
    50 for x from 80 to 85

Section 1: x from 80 to 85 in steps of 1. Error at most 1.01 units.

Example: 83.37 is 0.37 of a step past the row for 83.
    that row's entry                1.0
    0.37 * 0 = 0.00, rounded         +0
    sin 83.37                       1.0
    true value, to 2 more places    0.993

Backwards: 1.0 is 0 units past the row for 85.
    no d, so add nothing            0
    85 + 0 * 1                      85
    true x, to 2 more places        90.00

 x sin x d |  x sin x d
-----------+-----------
80   1.0 0 | 85   1.0  
81     0 0
82     0 0
83     0 0
84     0 0
