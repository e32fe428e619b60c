SINES OF DEGREES TO 5 PLACES, FROM 20 TO 60                          page 1 of 2

Every entry is correctly rounded. Read down each column. Where an entry's first
digits are blank, take them from the nearest full entry above it. Column d is
the difference to the next entry, in units of 0.00001.

To read between rows (only for x from 20 to 60):
  1. Find the last row whose x is not above your number.
  2. Work out exactly what fraction of a step your number is past that row.
  3. Multiply the row's d by that fraction, and round to a whole number.
  4. Add that many units to the row's entry.
Your answer is then within the error stated for the section, which counts the
bend of the curve, the rounding of the entries and your rounding in step 3.
Other angles: sin (180 - x) = sin x, sin (-x) = -sin x, cos x = sin (90 - x).

Section 1: x from 20 to 31 in steps of 0.5. Error at most 1.50 units.

Example: 21.685 is 0.37 of a step past the row for 21.5.
    that row's entry                0.36650
    0.37 * 811 = 300.07, rounded       +300
    sin 21.685                      0.36950
    true value, to 2 more places    0.3695035

   x   sin x   d |    x   sin x   d |    x   sin x   d
-----------------+------------------+-----------------
20.0 0.34202 819 | 25.0 0.42262 789 | 30.0 0.50000 754
20.5    5021 816 | 25.5    3051 786 | 30.5    0754 750
21.0    5837 813 | 26.0    3837 783
21.5    6650 811 | 26.5    4620 779
22.0    7461 807 | 27.0    5399 776
22.5    8268 805 | 27.5    6175 772
23.0    9073 802 | 28.0    6947 769
23.5    9875 799 | 28.5    7716 765
24.0 0.40674 795 | 29.0    8481 761
24.5    1469 793 | 29.5    9242 758

Section 2: x from 31 to 60 in steps of 0.2. Error at most 1.14 units.

Example: 31.724 is 0.62 of a step past the row for 31.6.
    that row's entry                0.52399
    0.62 * 297 = 184.14, rounded       +184
    sin 31.724                      0.52583
    true value, to 2 more places    0.5258280

   x   sin x   d |    x   sin x   d |    x   sin x   d |    x   sin x   d
-----------------+------------------+------------------+-----------------
31.0 0.51504 299 | 33.0 0.54464 292 | 35.0 0.57358 285 | 37.0 0.60182 278
31.2    1803 298 | 33.2    4756 292 | 35.2    7643 285 | 37.2    0460 278
31.4    2101 298 | 33.4    5048 291 | 35.4    7928 284 | 37.4    0738 277
31.6    2399 297 | 33.6    5339 291 | 35.6    8212 284 | 37.6    1015 276
31.8    2696 296 | 33.8    5630 289 | 35.8    8496 283 | 37.8    1291 275
32.0    2992 296 | 34.0    5919 289 | 36.0    8779 282 | 38.0    1566 275
32.2    3288 295 | 34.2    6208 289 | 36.2    9061 281 | 38.2    1841 274
32.4    3583 294 | 34.4    6497 287 | 36.4    9342 280 | 38.4    2115 273
32.6    3877 294 | 34.6    6784 287 | 36.6    9622 280 | 38.6    2388 272
32.8    4171 293 | 34.8    7071 287 | 36.8    9902 280 | 38.8    2660 272
SINES OF DEGREES TO 5 PLACES, FROM 20 TO 60                          page 2 of 2

Section 2: x from 31 to 60 in steps of 0.2. Error at most 1.14 units.

   x   sin x   d |    x   sin x   d |    x   sin x   d |    x   sin x   d
-----------------+------------------+------------------+-----------------
39.0 0.62932 271 | 45.0 0.70711 246 | 51.0 0.77715 219 | 57.0 0.83867 190
39.2    3203 270 | 45.2    0957 246 | 51.2    7934 218 | 57.2    4057 188
39.4    3473 269 | 45.4    1203 244 | 51.4    8152 217 | 57.4    4245 188
39.6    3742 269 | 45.6    1447 244 | 51.6    8369 217 | 57.6    4433 186
39.8    4011 268 | 45.8    1691 243 | 51.8    8586 215 | 57.8    4619 186
40.0    4279 267 | 46.0    1934 242 | 52.0    8801 215 | 58.0    4805 184
40.2    4546 266 | 46.2    2176 241 | 52.2    9016 213 | 58.2    4989 184
40.4    4812 265 | 46.4    2417 240 | 52.4    9229 212 | 58.4    5173 182
40.6    5077 265 | 46.6    2657 240 | 52.6    9441 212 | 58.6    5355 181
40.8    5342 264 | 46.8    2897 238 | 52.8    9653 211 | 58.8    5536 181

41.0 0.65606 263 | 47.0 0.73135 238 | 53.0 0.79864 209 | 59.0 0.85717 179
41.2    5869 262 | 47.2    3373 237 | 53.2 0.80073 209 | 59.2    5896 178
41.4    6131 262 | 47.4    3610 236 | 53.4    0282 207 | 59.4    6074 177
41.6    6393 260 | 47.6    3846 234 | 53.6    0489 207 | 59.6    6251 176
41.8    6653 260 | 47.8    4080 234 | 53.8    0696 206 | 59.8    6427 176
42.0    6913 259 | 48.0    4314 234 | 54.0    0902 204 | 60.0    6603    
42.2    7172 258 | 48.2    4548 232 | 54.2    1106 204
42.4    7430 258 | 48.4    4780 231 | 54.4    1310 203
42.6    7688 256 | 48.6    5011 230 | 54.6    1513 201
42.8    7944 256 | 48.8    5241 230 | 54.8    1714 201

43.0 0.68200 255 | 49.0 0.75471 229 | 55.0 0.81915 200
43.2    8455 254 | 49.2    5700 227 | 55.2    2115 199
43.4    8709 253 | 49.4    5927 227 | 55.4    2314 197
43.6    8962 252 | 49.6    6154 226 | 55.6    2511 197
43.8    9214 252 | 49.8    6380 224 | 55.8    2708 196
44.0    9466 251 | 50.0    6604 224 | 56.0    2904 194
44.2    9717 249 | 50.2    6828 223 | 56.2    3098 194
44.4    9966 249 | 50.4    7051 222 | 56.4    3292 193
44.6 0.70215 248 | 50.6    7273 221 | 56.6    3485 191
44.8    0463 248 | 50.8    7494 221 | 56.8    3676 191
