COMMON LOGARITHMS TO 3 PLACES, FROM 2 TO 3                           page 1 of 1

Every entry is correctly rounded. Read down each column. Where an entry's first
digits are blank, take them from the nearest full entry above it. Column d is
the difference to the next entry, in units of 0.001.

To read between rows (only for x from 2 to 3):
  1. Find the last row whose x is not above your number.
  2. Work out exactly what fraction of a step your number is past that row.
  3. Multiply the row's d by that fraction, and round to a whole number.
  4. Add that many units to the row's entry.
Your answer is then within the error stated for the section, which counts the
bend of the curve, the rounding of the entries and your rounding in step 3.
For other numbers, move the point: log 10x = log x + 1.

Section 1: x from 2 to 3 in steps of 0.1. Error at most 1.14 units.

Example: 2.337 is 0.37 of a step past the row for 2.3.
    that row's entry                0.362
    0.37 * 18 = 6.66, rounded          +7
    log 2.337                       0.369
    true value, to 2 more places    0.36866

  x log x  d |   x log x  d |   x log x  d
-------------+--------------+-------------
2.0 0.301 21 | 2.5 0.398 17 | 3.0 0.477   
2.1   322 20 | 2.6   415 16
2.2   342 20 | 2.7   431 16
2.3   362 18 | 2.8   447 15
2.4   380 18 | 2.9   462 15
