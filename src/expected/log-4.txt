COMMON LOGARITHMS TO 4 PLACES                                        page 1 of 2

Every entry is correctly rounded. Read down each column. Where an entry's first
digits are blank, take them from the nearest full entry above it. Column d is
the difference to the next entry, in units of 0.0001.

To read between rows:
  1. Find the last row whose x is not above your number.
  2. Work out exactly what fraction of a step your number is past that row.
  3. Multiply the row's d by that fraction, and round to a whole number.
  4. Add that many units to the row's entry.
Your answer is then within the error stated for the section, which counts the
bend of the curve, the rounding of the entries and your rounding in step 3.
For other numbers, move the point: log 10x = log x + 1.

Section 1: x from 1 to 1.7 in steps of 0.02. Error at most 1.22 units.

Example: 1.0674 is 0.37 of a step past the row for 1.06.
    that row's entry                0.0253
    0.37 * 81 = 29.97, rounded         +30
    log 1.0674                      0.0283
    true value, to 2 more places    0.028327

   x   log x   d |    x   log x   d |    x   log x   d |    x   log x   d
-----------------+------------------+------------------+-----------------
1.00  0.0000  86 | 1.20  0.0792  72 | 1.40  0.1461  62 | 1.60  0.2041  54
1.02     086  84 | 1.22     864  70 | 1.42     523  61 | 1.62     095  53
1.04     170  83 | 1.24     934  70 | 1.44     584  60 | 1.64     148  53
1.06     253  81 | 1.26  0.1004  68 | 1.46     644  59 | 1.66     201  52
1.08     334  80 | 1.28     072  67 | 1.48     703  58 | 1.68     253  51
1.10     414  78 | 1.30     139  67 | 1.50     761  57
1.12     492  77 | 1.32     206  65 | 1.52     818  57
1.14     569  76 | 1.34     271  64 | 1.54     875  56
1.16     645  74 | 1.36     335  64 | 1.56     931  56
1.18     719  73 | 1.38     399  62 | 1.58     987  54

Section 2: x from 1.7 to 3.3 in steps of 0.05. Error at most 1.47 units.

Example: 1.881 is 0.62 of a step past the row for 1.85.
    that row's entry                0.2672
    0.62 * 116 = 71.92, rounded        +72
    log 1.881                       0.2744
    true value, to 2 more places    0.274389

   x   log x    d |    x   log x    d |    x   log x    d |    x   log x    d
------------------+-------------------+-------------------+------------------
1.70  0.2304  126 | 2.20  0.3424   98 | 2.70  0.4314   79 | 3.20  0.5051   68
1.75    2430  123 | 2.25    3522   95 | 2.75    4393   79 | 3.25    5119   66
1.80    2553  119 | 2.30    3617   94 | 2.80    4472   76
1.85    2672  116 | 2.35    3711   91 | 2.85    4548   76
1.90    2788  112 | 2.40    3802   90 | 2.90    4624   74
1.95    2900  110 | 2.45    3892   87 | 2.95    4698   73
2.00    3010  108 | 2.50    3979   86 | 3.00    4771   72
2.05    3118  104 | 2.55    4065   85 | 3.05    4843   71
2.10    3222  102 | 2.60    4150   82 | 3.10    4914   69
2.15    3324  100 | 2.65    4232   82 | 3.15    4983   68
COMMON LOGARITHMS TO 4 PLACES                                        page 2 of 2

Section 3: x from 3.3 to 10 in steps of 0.1. Error at most 1.50 units.

Example: 3.685 is 0.85 of a step past the row for 3.6.
    that row's entry                0.5563
    0.85 * 119 = 101.15, rounded      +101
    log 3.685                       0.5664
    true value, to 2 more places    0.566437

   x   log x    d |    x   log x    d |    x   log x    d |    x   log x    d
------------------+-------------------+-------------------+------------------
 3.3  0.5185  130 |  5.3  0.7243   81 |  7.3  0.8633   59 |  9.3  0.9685   46
 3.4    5315  126 |  5.4    7324   80 |  7.4    8692   59 |  9.4    9731   46
 3.5    5441  122 |  5.5    7404   78 |  7.5    8751   57 |  9.5    9777   46
 3.6    5563  119 |  5.6    7482   77 |  7.6    8808   57 |  9.6    9823   45
 3.7    5682  116 |  5.7    7559   75 |  7.7    8865   56 |  9.7    9868   44
 3.8    5798  113 |  5.8    7634   75 |  7.8    8921   55 |  9.8    9912   44
 3.9    5911  110 |  5.9    7709   73 |  7.9    8976   55 |  9.9    9956   44
 4.0    6021  107 |  6.0    7782   71 |  8.0    9031   54 | 10.0  1.0000     
 4.1    6128  104 |  6.1    7853   71 |  8.1    9085   53
 4.2    6232  103 |  6.2    7924   69 |  8.2    9138   53

 4.3  0.6335  100 |  6.3  0.7993   69 |  8.3  0.9191   52
 4.4    6435   97 |  6.4    8062   67 |  8.4    9243   51
 4.5    6532   96 |  6.5    8129   66 |  8.5    9294   51
 4.6    6628   93 |  6.6    8195   66 |  8.6    9345   50
 4.7    6721   91 |  6.7    8261   64 |  8.7    9395   50
 4.8    6812   90 |  6.8    8325   63 |  8.8    9445   49
 4.9    6902   88 |  6.9    8388   63 |  8.9    9494   48
 5.0    6990   86 |  7.0    8451   62 |  9.0    9542   48
 5.1    7076   84 |  7.1    8513   60 |  9.1    9590   48
 5.2    7160   83 |  7.2    8573   60 |  9.2    9638   47
