COMMON LOGARITHMS TO 5 PLACES, FROM 1 TO 1.1                         page 1 of 1

Every entry is correctly rounded. Read down each column. Where an entry's first
digits are blank, take them from the nearest full entry above it. Column d is
the difference to the next entry, in units of 0.00001.

To read between rows (only for x from 1 to 1.1):
  1. Find the last row whose x is not above your number.
  2. Work out exactly what fraction of a step your number is past that row.
  3. Multiply the row's d by that fraction, and round to a whole number.
  4. Add that many units to the row's entry.
Your answer is then within the error stated for the section, which counts the
bend of the curve, the rounding of the entries and your rounding in step 3.
For other numbers, move the point: log 10x = log x + 1.

Section 1: x from 1 to 1.1 in steps of 0.005. Error at most 1.14 units.

Example: 1.01685 is 0.37 of a step past the row for 1.015.
    that row's entry                0.00647
    0.37 * 213 = 78.81, rounded         +79
    log 1.01685                     0.00726
    true value, to 2 more places    0.0072569

    x   log x   d |     x   log x   d |     x   log x   d
------------------+-------------------+------------------
1.000 0.00000 217 | 1.050 0.02119 206 | 1.100 0.04139    
1.005    0217 215 | 1.055    2325 206
1.010    0432 215 | 1.060    2531 204
1.015    0647 213 | 1.065    2735 203
1.020    0860 212 | 1.070    2938 203
1.025    1072 212 | 1.075    3141 201
1.030    1284 210 | 1.080    3342 201
1.035    1494 209 | 1.085    3543 200
1.040    1703 209 | 1.090    3743 198
1.045    1912 207 | 1.095    3941 198
