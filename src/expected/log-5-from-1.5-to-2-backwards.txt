COMMON LOGARITHMS TO 5 PLACES, FROM 1.5 TO 2                         page 1 of 1

Every entry is correctly rounded. Read down each column. Where an entry's first
digits are blank, take them from the nearest full entry above it. Column d is
the difference to the next entry, in units of 0.00001.

To read between rows (only for x from 1.5 to 2):
  1. Find the last row whose x is not above your number.
  2. Work out exactly what fraction of a step your number is past that row.
  3. Multiply the row's d by that fraction, and round to a whole number.
  4. Add that many units to the row's entry.
Your answer is then within the error stated for the section, which counts the
bend of the curve, the rounding of the entries and your rounding in step 3.
For other numbers, move the point: log 10x = log x + 1.

To read backwards, from a value of 5 places (up to the last entry) to its x:
  1. Find the last row whose entry is not above your value.
  2. Count the units from that entry to your value.
  3. Divide by the row's d, and round to as many places as d has digits.
  4. Add that fraction of a step to the row's x. If it has no d, add nothing.
For other logs, add or subtract 1s to reach 0 to 1. Move the point of x, and of
its error, one place right for each 1 subtracted, or left for each 1 added.
If your value is exact, the x that you find has an error of at most:
    0.00005 for x from 1.5 to 1.7
    0.0001 for x from 1.7 to 2

Section 1: x from 1.5 to 2 in steps of 0.01. Error at most 1.25 units.

Example: 1.5337 is 0.37 of a step past the row for 1.53.
    that row's entry                0.18469
    0.37 * 283 = 104.71, rounded       +105
    log 1.5337                      0.18574
    true value, to 2 more places    0.1857404

Backwards: 0.18574 is 105 units past the row for 1.53.
    105 / 283, rounded              0.371
    1.53 + 0.371 * 0.01             1.53371
    true x, to 2 more places        1.5336985

   x   log x   d |    x   log x   d |    x   log x   d |    x   log x   d
-----------------+------------------+------------------+-----------------
1.50 0.17609 289 | 1.65 0.21748 263 | 1.80 0.25527 241 | 1.95 0.29003 223
1.51    7898 286 | 1.66    2011 261 | 1.81    5768 239 | 1.96    9226 221
1.52    8184 285 | 1.67    2272 259 | 1.82    6007 238 | 1.97    9447 220
1.53    8469 283 | 1.68    2531 258 | 1.83    6245 237 | 1.98    9667 218
1.54    8752 281 | 1.69    2789 256 | 1.84    6482 235 | 1.99    9885 218
1.55    9033 279 | 1.70    3045 255 | 1.85    6717 234 | 2.00 0.30103    
1.56    9312 278 | 1.71    3300 253 | 1.86    6951 233
1.57    9590 276 | 1.72    3553 252 | 1.87    7184 232
1.58    9866 274 | 1.73    3805 250 | 1.88    7416 230
1.59 0.20140 272 | 1.74    4055 249 | 1.89    7646 229

1.60 0.20412 271 | 1.75 0.24304 247 | 1.90 0.27875 228
1.61    0683 269 | 1.76    4551 246 | 1.91    8103 227
1.62    0952 267 | 1.77    4797 245 | 1.92    8330 226
1.63    1219 265 | 1.78    5042 243 | 1.93    8556 224
1.64    1484 264 | 1.79    5285 242 | 1.94    8780 223
