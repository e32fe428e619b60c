COMMON LOGARITHMS TO 5 PLACES                                        page 1 of 4

Every entry is correctly rounded. Read down each column. Where an entry's first
digits are blank, take them from the nearest full entry above it. Column d is
the difference to the next entry, in units of 0.00001.

To read between rows:
  1. Find the last row whose x is not above your number.
  2. Work out exactly what fraction of a step your number is past that row.
  3. Multiply the row's d by that fraction, and round to a whole number.
  4. Add that many units to the row's entry.
Your answer is then within the error stated for the section, which counts the
bend of the curve, the rounding of the entries and your rounding in step 3.
For other numbers, move the point: log 10x = log x + 1.

To read backwards, from a value of 5 places to its x:
  1. Find the last row whose entry is not above your value.
  2. Count the units from that entry to your value.
  3. Divide by the row's d, and round to as many places as d has digits.
  4. Add that fraction of a step to the row's x. If it has no d, add nothing.
For other logs, add or subtract 1s to reach 0 to 1. Move the point of x, and of
its error, one place right for each 1 subtracted, or left for each 1 added.
If your value is exact, the x that you find has an error of at most:
    0.00005 for x from 1 to 1.4
    0.0001 for x from 1.4 to 2.8
    0.0002 for x from 2.8 to 5.7
    0.0005 for x from 5.7 to 10

Section 1: x from 1 to 1.1 in steps of 0.005. Error at most 1.14 units.

Example: 1.01685 is 0.37 of a step past the row for 1.015.
    that row's entry                0.00647
    0.37 * 213 = 78.81, rounded         +79
    log 1.01685                     0.00726
    true value, to 2 more places    0.0072569

Backwards: 0.00726 is 79 units past the row for 1.015.
    79 / 213, rounded               0.371
    1.015 + 0.371 * 0.005           1.016855
    true x, to 2 more places        1.01685727

    x   log x   d |     x   log x   d |     x   log x   d |     x   log x   d
------------------+-------------------+-------------------+------------------
1.000 0.00000 217 | 1.025 0.01072 212 | 1.050 0.02119 206 | 1.075 0.03141 201
1.005    0217 215 | 1.030    1284 210 | 1.055    2325 206 | 1.080    3342 201
1.010    0432 215 | 1.035    1494 209 | 1.060    2531 204 | 1.085    3543 200
1.015    0647 213 | 1.040    1703 209 | 1.065    2735 203 | 1.090    3743 198
1.020    0860 212 | 1.045    1912 207 | 1.070    2938 203 | 1.095    3941 198
COMMON LOGARITHMS TO 5 PLACES                                        page 2 of 4

Section 2: x from 1.1 to 2.1 in steps of 0.01. Error at most 1.45 units.

Example: 1.1362 is 0.62 of a step past the row for 1.13.
    that row's entry                0.05308
    0.62 * 382 = 236.84, rounded       +237
    log 1.1362                      0.05545
    true value, to 2 more places    0.0554548

Backwards: 0.05545 is 237 units past the row for 1.13.
    237 / 382, rounded              0.620
    1.13 + 0.620 * 0.01             1.13620
    true x, to 2 more places        1.1361875

   x   log x   d |    x   log x   d |    x   log x   d |    x   log x   d
-----------------+------------------+------------------+-----------------
1.10 0.04139 393 | 1.35 0.13033 321 | 1.60 0.20412 271 | 1.85 0.26717 234
1.11    4532 390 | 1.36    3354 318 | 1.61    0683 269 | 1.86    6951 233
1.12    4922 386 | 1.37    3672 316 | 1.62    0952 267 | 1.87    7184 232
1.13    5308 382 | 1.38    3988 313 | 1.63    1219 265 | 1.88    7416 230
1.14    5690 380 | 1.39    4301 312 | 1.64    1484 264 | 1.89    7646 229
1.15    6070 376 | 1.40    4613 309 | 1.65    1748 263 | 1.90    7875 228
1.16    6446 373 | 1.41    4922 307 | 1.66    2011 261 | 1.91    8103 227
1.17    6819 369 | 1.42    5229 305 | 1.67    2272 259 | 1.92    8330 226
1.18    7188 367 | 1.43    5534 302 | 1.68    2531 258 | 1.93    8556 224
1.19    7555 363 | 1.44    5836 301 | 1.69    2789 256 | 1.94    8780 223

1.20 0.07918 361 | 1.45 0.16137 298 | 1.70 0.23045 255 | 1.95 0.29003 223
1.21    8279 357 | 1.46    6435 297 | 1.71    3300 253 | 1.96    9226 221
1.22    8636 355 | 1.47    6732 294 | 1.72    3553 252 | 1.97    9447 220
1.23    8991 351 | 1.48    7026 293 | 1.73    3805 250 | 1.98    9667 218
1.24    9342 349 | 1.49    7319 290 | 1.74    4055 249 | 1.99    9885 218
1.25    9691 346 | 1.50    7609 289 | 1.75    4304 247 | 2.00 0.30103 217
1.26 0.10037 343 | 1.51    7898 286 | 1.76    4551 246 | 2.01    0320 215
1.27    0380 341 | 1.52    8184 285 | 1.77    4797 245 | 2.02    0535 215
1.28    0721 338 | 1.53    8469 283 | 1.78    5042 243 | 2.03    0750 213
1.29    1059 335 | 1.54    8752 281 | 1.79    5285 242 | 2.04    0963 212

1.30 0.11394 333 | 1.55 0.19033 279 | 1.80 0.25527 241 | 2.05 0.31175 212
1.31    1727 330 | 1.56    9312 278 | 1.81    5768 239 | 2.06    1387 210
1.32    2057 328 | 1.57    9590 276 | 1.82    6007 238 | 2.07    1597 209
1.33    2385 325 | 1.58    9866 274 | 1.83    6245 237 | 2.08    1806 209
1.34    2710 323 | 1.59 0.20140 272 | 1.84    6482 235 | 2.09    2015 207
COMMON LOGARITHMS TO 5 PLACES                                        page 3 of 4

Section 3: x from 2.1 to 5.3 in steps of 0.02. Error at most 1.50 units.

Example: 2.177 is 0.85 of a step past the row for 2.16.
    that row's entry                0.33445
    0.85 * 401 = 340.85, rounded       +341
    log 2.177                       0.33786
    true value, to 2 more places    0.3378584

Backwards: 0.33786 is 341 units past the row for 2.16.
    341 / 401, rounded              0.850
    2.16 + 0.850 * 0.02             2.17700
    true x, to 2 more places        2.1770079

   x   log x   d |    x   log x   d |    x   log x   d |    x   log x   d
-----------------+------------------+------------------+-----------------
2.10 0.32222 412 | 2.90 0.46240 298 | 3.70 0.56820 234 | 4.50 0.65321 193
2.12    2634 407 | 2.92    6538 297 | 3.72    7054 233 | 4.52    5514 192
2.14    3041 404 | 2.94    6835 294 | 3.74    7287 232 | 4.54    5706 190
2.16    3445 401 | 2.96    7129 293 | 3.76    7519 230 | 4.56    5896 191
2.18    3846 396 | 2.98    7422 290 | 3.78    7749 229 | 4.58    6087 189
2.20    4242 393 | 3.00    7712 289 | 3.80    7978 228 | 4.60    6276 188
2.22    4635 390 | 3.02    8001 286 | 3.82    8206 227 | 4.62    6464 188
2.24    5025 386 | 3.04    8287 285 | 3.84    8433 226 | 4.64    6652 187
2.26    5411 382 | 3.06    8572 283 | 3.86    8659 224 | 4.66    6839 186
2.28    5793 380 | 3.08    8855 281 | 3.88    8883 223 | 4.68    7025 185

2.30 0.36173 376 | 3.10 0.49136 279 | 3.90 0.59106 223 | 4.70 0.67210 184
2.32    6549 373 | 3.12    9415 278 | 3.92    9329 221 | 4.72    7394 184
2.34    6922 369 | 3.14    9693 276 | 3.94    9550 220 | 4.74    7578 183
2.36    7291 367 | 3.16    9969 274 | 3.96    9770 218 | 4.76    7761 182
2.38    7658 363 | 3.18 0.50243 272 | 3.98    9988 218 | 4.78    7943 181
2.40    8021 361 | 3.20    0515 271 | 4.00 0.60206 217 | 4.80    8124 181
2.42    8382 357 | 3.22    0786 269 | 4.02    0423 215 | 4.82    8305 180
2.44    8739 355 | 3.24    1055 267 | 4.04    0638 215 | 4.84    8485 179
2.46    9094 351 | 3.26    1322 265 | 4.06    0853 213 | 4.86    8664 178
2.48    9445 349 | 3.28    1587 264 | 4.08    1066 212 | 4.88    8842 178

2.50 0.39794 346 | 3.30 0.51851 263 | 4.10 0.61278 212 | 4.90 0.69020 177
2.52 0.40140 343 | 3.32    2114 261 | 4.12    1490 210 | 4.92    9197 176
2.54    0483 341 | 3.34    2375 259 | 4.14    1700 209 | 4.94    9373 175
2.56    0824 338 | 3.36    2634 258 | 4.16    1909 209 | 4.96    9548 175
2.58    1162 335 | 3.38    2892 256 | 4.18    2118 207 | 4.98    9723 174
2.60    1497 333 | 3.40    3148 255 | 4.20    2325 206 | 5.00    9897 173
2.62    1830 330 | 3.42    3403 253 | 4.22    2531 206 | 5.02 0.70070 173
2.64    2160 328 | 3.44    3656 252 | 4.24    2737 204 | 5.04    0243 172
2.66    2488 325 | 3.46    3908 250 | 4.26    2941 203 | 5.06    0415 171
2.68    2813 323 | 3.48    4158 249 | 4.28    3144 203 | 5.08    0586 171

2.70 0.43136 321 | 3.50 0.54407 247 | 4.30 0.63347 201 | 5.10 0.70757 170
2.72    3457 318 | 3.52    4654 246 | 4.32    3548 201 | 5.12    0927 169
2.74    3775 316 | 3.54    4900 245 | 4.34    3749 200 | 5.14    1096 169
2.76    4091 313 | 3.56    5145 243 | 4.36    3949 198 | 5.16    1265 168
2.78    4404 312 | 3.58    5388 242 | 4.38    4147 198 | 5.18    1433 167
2.80    4716 309 | 3.60    5630 241 | 4.40    4345 197 | 5.20    1600 167
2.82    5025 307 | 3.62    5871 239 | 4.42    4542 196 | 5.22    1767 166
2.84    5332 305 | 3.64    6110 238 | 4.44    4738 195 | 5.24    1933 166
2.86    5637 302 | 3.66    6348 237 | 4.46    4933 195 | 5.26    2099 164
2.88    5939 301 | 3.68    6585 235 | 4.48    5128 193 | 5.28    2263 165
COMMON LOGARITHMS TO 5 PLACES                                        page 4 of 4

Section 4: x from 5.3 to 10 in steps of 0.05. Error at most 1.49 units.

Example: 5.462 is 0.24 of a step past the row for 5.45.
    that row's entry                0.73640
    0.24 * 396 = 95.04, rounded         +95
    log 5.462                       0.73735
    true value, to 2 more places    0.7373517

Backwards: 0.73735 is 95 units past the row for 5.45.
    95 / 396, rounded               0.240
    5.45 + 0.240 * 0.05             5.46200
    true x, to 2 more places        5.4619787

    x   log x   d |     x   log x   d |     x   log x   d |     x   log x   d
------------------+-------------------+-------------------+------------------
 5.30 0.72428 407 |  6.55 0.81624 330 |  7.80 0.89209 278 |  9.05 0.95665 239
 5.35    2835 404 |  6.60    1954 328 |  7.85    9487 276 |  9.10    5904 238
 5.40    3239 401 |  6.65    2282 325 |  7.90    9763 274 |  9.15    6142 237
 5.45    3640 396 |  6.70    2607 323 |  7.95 0.90037 272 |  9.20    6379 235
 5.50    4036 393 |  6.75    2930 321 |  8.00    0309 271 |  9.25    6614 234
 5.55    4429 390 |  6.80    3251 318 |  8.05    0580 269 |  9.30    6848 233
 5.60    4819 386 |  6.85    3569 316 |  8.10    0849 267 |  9.35    7081 232
 5.65    5205 382 |  6.90    3885 313 |  8.15    1116 265 |  9.40    7313 230
 5.70    5587 380 |  6.95    4198 312 |  8.20    1381 264 |  9.45    7543 229
 5.75    5967 376 |  7.00    4510 309 |  8.25    1645 263 |  9.50    7772 228

 5.80 0.76343 373 |  7.05 0.84819 307 |  8.30 0.91908 261 |  9.55 0.98000 227
 5.85    6716 369 |  7.10    5126 305 |  8.35    2169 259 |  9.60    8227 226
 5.90    7085 367 |  7.15    5431 302 |  8.40    2428 258 |  9.65    8453 224
 5.95    7452 363 |  7.20    5733 301 |  8.45    2686 256 |  9.70    8677 223
 6.00    7815 361 |  7.25    6034 298 |  8.50    2942 255 |  9.75    8900 223
 6.05    8176 357 |  7.30    6332 297 |  8.55    3197 253 |  9.80    9123 221
 6.10    8533 355 |  7.35    6629 294 |  8.60    3450 252 |  9.85    9344 220
 6.15    8888 351 |  7.40    6923 293 |  8.65    3702 250 |  9.90    9564 218
 6.20    9239 349 |  7.45    7216 290 |  8.70    3952 249 |  9.95    9782 218
 6.25    9588 346 |  7.50    7506 289 |  8.75    4201 247 | 10.00 1.00000    

 6.30 0.79934 343 |  7.55 0.87795 286 |  8.80 0.94448 246
 6.35 0.80277 341 |  7.60    8081 285 |  8.85    4694 245
 6.40    0618 338 |  7.65    8366 283 |  8.90    4939 243
 6.45    0956 335 |  7.70    8649 281 |  8.95    5182 242
 6.50    1291 333 |  7.75    8930 279 |  9.00    5424 241
