COMMON LOGARITHMS TO 4 PLACES                                        page 1 of 3

Every entry is correctly rounded. Read down each column. Where an entry's first
digits are blank, take them from the nearest full entry above it. Column d is
the difference to the next entry, in units of 0.0001.

To read between rows:
  1. Find the last row whose x is not above your number.
  2. Work out exactly what fraction of a step your number is past that row.
  3. Multiply the row's d by that fraction, and round to a whole number.
  4. Add that many units to the row's entry.
Your answer is then within the error stated for the section, which counts the
bend of the curve, the rounding of the entries and your rounding in step 3.
For other numbers, move the point: log 10x = log x + 1.

To read backwards, from a value of 4 places to its x:
  1. Find the last row whose entry is not above your value.
  2. Count the units from that entry to your value.
  3. Divide by the row's d, and round to as many places as d has digits.
  4. Add that fraction of a step to the row's x. If it has no d, add nothing.
For other logs, add or subtract 1s to reach 0 to 1. Move the point of x, and of
its error, one place right for each 1 subtracted, or left for each 1 added.
If your value is exact, the x that you find has an error of at most:
    0.0005 for x from 1 to 1.4
    0.001 for x from 1.4 to 2.8
    0.002 for x from 2.8 to 5.7
    0.005 for x from 5.7 to 10

Section 1: x from 1 to 1.7 in steps of 0.02. Error at most 1.22 units.

Example: 1.0674 is 0.37 of a step past the row for 1.06.
    that row's entry                0.0253
    0.37 * 81 = 29.97, rounded         +30
    log 1.0674                      0.0283
    true value, to 2 more places    0.028327

Backwards: 0.0283 is 30 units past the row for 1.06.
    30 / 81, rounded                0.37
    1.06 + 0.37 * 0.02              1.0674
    true x, to 2 more places        1.067333

   x   log x   d |    x   log x   d |    x   log x   d |    x   log x   d
-----------------+------------------+------------------+-----------------
1.00  0.0000  86 | 1.20  0.0792  72 | 1.40  0.1461  62 | 1.60  0.2041  54
1.02     086  84 | 1.22     864  70 | 1.42     523  61 | 1.62     095  53
1.04     170  83 | 1.24     934  70 | 1.44     584  60 | 1.64     148  53
1.06     253  81 | 1.26  0.1004  68 | 1.46     644  59 | 1.66     201  52
1.08     334  80 | 1.28     072  67 | 1.48     703  58 | 1.68     253  51
1.10     414  78 | 1.30     139  67 | 1.50     761  57
1.12     492  77 | 1.32     206  65 | 1.52     818  57
1.14     569  76 | 1.34     271  64 | 1.54     875  56
1.16     645  74 | 1.36     335  64 | 1.56     931  56
1.18     719  73 | 1.38     399  62 | 1.58     987  54
COMMON LOGARITHMS TO 4 PLACES                                        page 2 of 3

Section 2: x from 1.7 to 3.3 in steps of 0.05. Error at most 1.47 units.

Example: 1.881 is 0.62 of a step past the row for 1.85.
    that row's entry                0.2672
    0.62 * 116 = 71.92, rounded        +72
    log 1.881                       0.2744
    true value, to 2 more places    0.274389

Backwards: 0.2744 is 72 units past the row for 1.85.
    72 / 116, rounded               0.621
    1.85 + 0.621 * 0.05             1.88105
    true x, to 2 more places        1.8810485

   x   log x    d |    x   log x    d |    x   log x    d |    x   log x    d
------------------+-------------------+-------------------+------------------
1.70  0.2304  126 | 2.20  0.3424   98 | 2.70  0.4314   79 | 3.20  0.5051   68
1.75    2430  123 | 2.25    3522   95 | 2.75    4393   79 | 3.25    5119   66
1.80    2553  119 | 2.30    3617   94 | 2.80    4472   76
1.85    2672  116 | 2.35    3711   91 | 2.85    4548   76
1.90    2788  112 | 2.40    3802   90 | 2.90    4624   74
1.95    2900  110 | 2.45    3892   87 | 2.95    4698   73
2.00    3010  108 | 2.50    3979   86 | 3.00    4771   72
2.05    3118  104 | 2.55    4065   85 | 3.05    4843   71
2.10    3222  102 | 2.60    4150   82 | 3.10    4914   69
2.15    3324  100 | 2.65    4232   82 | 3.15    4983   68

Section 3: x from 3.3 to 10 in steps of 0.1. Error at most 1.50 units.

Example: 3.685 is 0.85 of a step past the row for 3.6.
    that row's entry                0.5563
    0.85 * 119 = 101.15, rounded      +101
    log 3.685                       0.5664
    true value, to 2 more places    0.566437

Backwards: 0.5664 is 101 units past the row for 3.6.
    101 / 119, rounded              0.849
    3.6 + 0.849 * 0.1               3.6849
    true x, to 2 more places        3.684682

   x   log x    d |    x   log x    d |    x   log x    d |    x   log x    d
------------------+-------------------+-------------------+------------------
 3.3  0.5185  130 |  4.3  0.6335  100 |  5.3  0.7243   81 |  6.3  0.7993   69
 3.4    5315  126 |  4.4    6435   97 |  5.4    7324   80 |  6.4    8062   67
 3.5    5441  122 |  4.5    6532   96 |  5.5    7404   78 |  6.5    8129   66
 3.6    5563  119 |  4.6    6628   93 |  5.6    7482   77 |  6.6    8195   66
 3.7    5682  116 |  4.7    6721   91 |  5.7    7559   75 |  6.7    8261   64
 3.8    5798  113 |  4.8    6812   90 |  5.8    7634   75 |  6.8    8325   63
 3.9    5911  110 |  4.9    6902   88 |  5.9    7709   73 |  6.9    8388   63
 4.0    6021  107 |  5.0    6990   86 |  6.0    7782   71 |  7.0    8451   62
 4.1    6128  104 |  5.1    7076   84 |  6.1    7853   71 |  7.1    8513   60
 4.2    6232  103 |  5.2    7160   83 |  6.2    7924   69 |  7.2    8573   60
COMMON LOGARITHMS TO 4 PLACES                                        page 3 of 3

Section 3: x from 3.3 to 10 in steps of 0.1. Error at most 1.50 units.

   x   log x    d |    x   log x    d |    x   log x    d
------------------+-------------------+------------------
 7.3  0.8633   59 |  8.3  0.9191   52 |  9.3  0.9685   46
 7.4    8692   59 |  8.4    9243   51 |  9.4    9731   46
 7.5    8751   57 |  8.5    9294   51 |  9.5    9777   46
 7.6    8808   57 |  8.6    9345   50 |  9.6    9823   45
 7.7    8865   56 |  8.7    9395   50 |  9.7    9868   44
 7.8    8921   55 |  8.8    9445   49 |  9.8    9912   44
 7.9    8976   55 |  8.9    9494   48 |  9.9    9956   44
 8.0    9031   54 |  9.0    9542   48 | 10.0  1.0000     
 8.1    9085   53 |  9.1    9590   48
 8.2    9138   53 |  9.2    9638   47
