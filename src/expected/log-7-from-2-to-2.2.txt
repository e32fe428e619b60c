COMMON LOGARITHMS TO 7 PLACES, FROM 2 TO 2.2                         page 1 of 2

Every entry is correctly rounded. Read down each column. Where an entry's first
digits are blank, take them from the nearest full entry above it. Column d is
the difference to the next entry, in units of 0.0000001.

To read between rows (only for x from 2 to 2.2):
  1. Find the last row whose x is not above your number.
  2. Work out exactly what fraction of a step your number is past that row.
  3. Multiply the row's d by that fraction, and round to a whole number.
  4. Add that many units to the row's entry.
Your answer is then within the error stated for the section, which counts the
bend of the curve, the rounding of the entries and your rounding in step 3.
For other numbers, move the point: log 10x = log x + 1.

Section 1: x from 2 to 2.1 in steps of 0.001. Error at most 1.14 units.

Example: 2.00337 is 0.37 of a step past the row for 2.003.
    that row's entry                0.3016809
    0.37 * 2168 = 802.16, rounded        +802
    log 2.00337                     0.3017611
    true value, to 2 more places    0.301761166

    x      log x     d |     x      log x     d |     x      log x     d
-----------------------+------------------------+-----------------------
2.000  0.3010300  2171 | 2.030  0.3074960  2139 | 2.060  0.3138672  2108
2.001      12471  2170 | 2.031      77099  2138 | 2.061      40780  2107
2.002      14641  2168 | 2.032      79237  2137 | 2.062      42887  2105
2.003      16809  2168 | 2.033      81374  2135 | 2.063      44992  2105
2.004      18977  2167 | 2.034      83509  2135 | 2.064      47097  2104
2.005      21144  2165 | 2.035      85644  2134 | 2.065      49201  2102
2.006      23309  2165 | 2.036      87778  2132 | 2.066      51303  2102
2.007      25474  2163 | 2.037      89910  2132 | 2.067      53405  2100
2.008      27637  2162 | 2.038      92042  2130 | 2.068      55505  2100
2.009      29799  2162 | 2.039      94172  2130 | 2.069      57605  2098

2.010  0.3031961  2160 | 2.040  0.3096302  2128 | 2.070  0.3159703  2098
2.011      34121  2159 | 2.041      98430  2127 | 2.071      61801  2097
2.012      36280  2158 | 2.042  0.3100557  2127 | 2.072      63898  2095
2.013      38438  2157 | 2.043      02684  2125 | 2.073      65993  2095
2.014      40595  2156 | 2.044      04809  2124 | 2.074      68088  2093
2.015      42751  2154 | 2.045      06933  2123 | 2.075      70181  2092
2.016      44905  2154 | 2.046      09056  2122 | 2.076      72273  2092
2.017      47059  2153 | 2.047      11178  2122 | 2.077      74365  2090
2.018      49212  2151 | 2.048      13300  2120 | 2.078      76455  2090
2.019      51363  2151 | 2.049      15420  2119 | 2.079      78545  2088

2.020  0.3053514  2149 | 2.050  0.3117539  2118 | 2.080  0.3180633  2088
2.021      55663  2149 | 2.051      19657  2117 | 2.081      82721  2086
2.022      57812  2147 | 2.052      21774  2115 | 2.082      84807  2086
2.023      59959  2146 | 2.053      23889  2115 | 2.083      86893  2084
2.024      62105  2145 | 2.054      26004  2114 | 2.084      88977  2084
2.025      64250  2144 | 2.055      28118  2113 | 2.085      91061  2082
2.026      66394  2143 | 2.056      30231  2112 | 2.086      93143  2081
2.027      68537  2143 | 2.057      32343  2111 | 2.087      95224  2081
2.028      70680  2140 | 2.058      34454  2109 | 2.088      97305  2079
2.029      72820  2140 | 2.059      36563  2109 | 2.089      99384  2079
COMMON LOGARITHMS TO 7 PLACES, FROM 2 TO 2.2                         page 2 of 2

Section 1: x from 2 to 2.1 in steps of 0.001. Error at most 1.14 units.

    x      log x     d |     x      log x     d
-----------------------+-----------------------
2.090  0.3201463  2077 | 2.095  0.3211840  2073
2.091      03540  2077 | 2.096      13913  2071
2.092      05617  2075 | 2.097      15984  2071
2.093      07692  2075 | 2.098      18055  2069
2.094      09767  2073 | 2.099      20124  2069

Section 2: x from 2.1 to 2.2 in steps of 0.002. Error at most 1.50 units.

Example: 2.10724 is 0.62 of a step past the row for 2.106.
    that row's entry                0.3234584
    0.62 * 4122 = 2555.64, rounded      +2556
    log 2.10724                     0.3237140
    true value, to 2 more places    0.323714002

    x      log x     d |     x      log x     d |     x      log x     d
-----------------------+------------------------+-----------------------
2.100  0.3222193  4134 | 2.140  0.3304138  4057 | 2.180  0.3384565  3982
2.102      26327  4130 | 2.142      08195  4053 | 2.182      88547  3979
2.104      30457  4127 | 2.144      12248  4049 | 2.184      92526  3976
2.106      34584  4122 | 2.146      16297  4046 | 2.186      96502  3971
2.108      38706  4119 | 2.148      20343  4042 | 2.188  0.3400473  3968
2.110      42825  4114 | 2.150      24385  4038 | 2.190      04441  3964
2.112      46939  4111 | 2.152      28423  4034 | 2.192      08405  3961
2.114      51050  4107 | 2.154      32457  4031 | 2.194      12366  3957
2.116      55157  4103 | 2.156      36488  4026 | 2.196      16323  3954
2.118      59260  4099 | 2.158      40514  4024 | 2.198      20277  3950

2.120  0.3263359  4095 | 2.160  0.3344538  4019 | 2.200  0.3424227      
2.122      67454  4091 | 2.162      48557  4016
2.124      71545  4088 | 2.164      52573  4012
2.126      75633  4083 | 2.166      56585  4008
2.128      79716  4080 | 2.168      60593  4004
2.130      83796  4076 | 2.170      64597  4001
2.132      87872  4072 | 2.172      68598  3997
2.134      91944  4068 | 2.174      72595  3994
2.136      96012  4065 | 2.176      76589  3990
2.138  0.3300077  4061 | 2.178      80579  3986
