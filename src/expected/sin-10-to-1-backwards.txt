SINES OF DEGREES TO 10 PLACES, FROM 0 TO 1                           page 1 of 3

Every entry is correctly rounded. Read down each column. Where an entry's first
digits are blank, take them from the nearest full entry above it. Column d is
the difference to the next entry, in units of 0.0000000001.

To read between rows (only for x from 0 to 1):
  1. Find the last row whose x is not above your number.
  2. Work out exactly what fraction of a step your number is past that row.
  3. Multiply the row's d by that fraction, and round to a whole number.
  4. Add that many units to the row's entry.
Your answer is then within the error stated for the section, which counts the
bend of the curve, the rounding of the entries and your rounding in step 3.
Other angles: sin (180 - x) = sin x, sin (-x) = -sin x, cos x = sin (90 - x).

To read backwards, from a value of 10 places (up to the last entry) to its x:
  1. Find the last row whose entry is not above your value.
  2. Count the units from that entry to your value.
  3. Divide by the row's d, and round to as many places as d has digits.
  4. Add that fraction of a step to the row's x. If it has no d, add nothing.
For a negative sine, change the sign of x. 180 - x has the same sine as x, and
90 - x has that value as its cosine.
If your value is exact, the x that you find has an error of at most:
    0.00000001 for x from 0 to 1

Section 1: x from 0 to 1 in steps of 0.005. Error at most 1.17 units.

Example: 0.01685 is 0.37 of a step past the row for 0.015.
    that row's entry                    0.0002617994
    0.37 * 872664 = 322885.68, rounded       +322886
    sin 0.01685                         0.0002940880
    true value, to 2 more places        0.000294087975

Backwards: 0.0002940880 is 322886 units past the row for 0.015.
    322886 / 872664, rounded        0.370000
    0.015 + 0.370000 * 0.005        0.016850000
    true x, to 2 more places        0.01685000145

    x         sin x       d |     x         sin x       d
----------------------------+----------------------------
0.000  0.0000000000  872665 | 0.050  0.0008726645  872664
0.005       0872665  872664 | 0.055       9599309  872665
0.010       1745329  872665 | 0.060  0.0010471974  872664
0.015       2617994  872664 | 0.065       1344638  872664
0.020       3490658  872665 | 0.070       2217302  872664
0.025       4363323  872665 | 0.075       3089966  872663
0.030       5235988  872664 | 0.080       3962629  872664
0.035       6108652  872664 | 0.085       4835293  872664
0.040       6981316  872665 | 0.090       5707957  872663
0.045       7853981  872664 | 0.095       6580620  872664
SINES OF DEGREES TO 10 PLACES, FROM 0 TO 1                           page 2 of 3

Section 1: x from 0 to 1 in steps of 0.005. Error at most 1.17 units.

    x         sin x       d |     x         sin x       d
----------------------------+----------------------------
0.100  0.0017453284  872663 | 0.350  0.0061086144  872648
0.105       8325947  872663 | 0.355       1958792  872648
0.110       9198610  872663 | 0.360       2831440  872647
0.115  0.0020071273  872663 | 0.365       3704087  872646
0.120       0943936  872662 | 0.370       4576733  872647
0.125       1816598  872663 | 0.375       5449380  872645
0.130       2689261  872662 | 0.380       6322025  872646
0.135       3561923  872662 | 0.385       7194671  872644
0.140       4434585  872662 | 0.390       8067315  872644
0.145       5307247  872662 | 0.395       8939959  872644

0.150  0.0026179909  872661 | 0.400  0.0069812603  872643
0.155       7052570  872662 | 0.405  0.0070685246  872643
0.160       7925232  872661 | 0.410       1557889  872642
0.165       8797893  872661 | 0.415       2430531  872641
0.170       9670554  872660 | 0.420       3303172  872641
0.175  0.0030543214  872661 | 0.425       4175813  872640
0.180       1415875  872660 | 0.430       5048453  872640
0.185       2288535  872660 | 0.435       5921093  872639
0.190       3161195  872660 | 0.440       6793732  872639
0.195       4033855  872659 | 0.445       7666371  872638

0.200  0.0034906514  872659 | 0.450  0.0078539009  872637
0.205       5779173  872659 | 0.455       9411646  872637
0.210       6651832  872659 | 0.460  0.0080284283  872636
0.215       7524491  872658 | 0.465       1156919  872636
0.220       8397149  872658 | 0.470       2029555  872635
0.225       9269807  872658 | 0.475       2902190  872634
0.230  0.0040142465  872657 | 0.480       3774824  872634
0.235       1015122  872658 | 0.485       4647458  872633
0.240       1887780  872656 | 0.490       5520091  872632
0.245       2760436  872657 | 0.495       6392723  872632

0.250  0.0043633093  872656 | 0.500  0.0087265355  872631
0.255       4505749  872656 | 0.505       8137986  872630
0.260       5378405  872655 | 0.510       9010616  872630
0.265       6251060  872655 | 0.515       9883246  872629
0.270       7123715  872655 | 0.520  0.0090755875  872629
0.275       7996370  872655 | 0.525       1628504  872627
0.280       8869025  872654 | 0.530       2501131  872627
0.285       9741679  872653 | 0.535       3373758  872626
0.290  0.0050614332  872653 | 0.540       4246384  872626
0.295       1486985  872653 | 0.545       5119010  872625

0.300  0.0052359638  872653 | 0.550  0.0095991635  872624
0.305       3232291  872652 | 0.555       6864259  872623
0.310       4104943  872651 | 0.560       7736882  872623
0.315       4977594  872652 | 0.565       8609505  872621
0.320       5850246  872651 | 0.570       9482126  872621
0.325       6722897  872650 | 0.575  0.0100354747  872621
0.330       7595547  872650 | 0.580       1227368  872619
0.335       8468197  872649 | 0.585       2099987  872619
0.340       9340846  872649 | 0.590       2972606  872618
0.345  0.0060213495  872649 | 0.595       3845224  872617
SINES OF DEGREES TO 10 PLACES, FROM 0 TO 1                           page 3 of 3

Section 1: x from 0 to 1 in steps of 0.005. Error at most 1.17 units.

    x         sin x       d |     x         sin x       d
----------------------------+----------------------------
0.600  0.0104717841  872617 | 0.825  0.0143984688  872573
0.605       5590458  872615 | 0.830       4857261  872573
0.610       6463073  872615 | 0.835       5729834  872571
0.615       7335688  872614 | 0.840       6602405  872571
0.620       8208302  872613 | 0.845       7474976  872569
0.625       9080915  872612 | 0.850       8347545  872568
0.630       9953527  872612 | 0.855       9220113  872567
0.635  0.0110826139  872610 | 0.860  0.0150092680  872565
0.640       1698749  872610 | 0.865       0965245  872565
0.645       2571359  872609 | 0.870       1837810  872563

0.650  0.0113443968  872608 | 0.875  0.0152710373  872563
0.655       4316576  872607 | 0.880       3582936  872561
0.660       5189183  872606 | 0.885       4455497  872560
0.665       6061789  872606 | 0.890       5328057  872559
0.670       6934395  872604 | 0.895       6200616  872557
0.675       7806999  872604 | 0.900       7073173  872556
0.680       8679603  872603 | 0.905       7945729  872556
0.685       9552206  872602 | 0.910       8818285  872554
0.690  0.0120424808  872600 | 0.915       9690839  872552
0.695       1297408  872600 | 0.920  0.0160563391  872552

0.700  0.0122170008  872599 | 0.925  0.0161435943  872550
0.705       3042607  872598 | 0.930       2308493  872549
0.710       3915205  872598 | 0.935       3181042  872548
0.715       4787803  872596 | 0.940       4053590  872547
0.720       5660399  872595 | 0.945       4926137  872545
0.725       6532994  872594 | 0.950       5798682  872544
0.730       7405588  872594 | 0.955       6671226  872543
0.735       8278182  872592 | 0.960       7543769  872541
0.740       9150774  872591 | 0.965       8416310  872540
0.745  0.0130023365  872591 | 0.970       9288850  872539

0.750  0.0130895956  872589 | 0.975  0.0170161389  872538
0.755       1768545  872588 | 0.980       1033927  872536
0.760       2641133  872588 | 0.985       1906463  872535
0.765       3513721  872586 | 0.990       2778998  872534
0.770       4386307  872585 | 0.995       3651532  872532
0.775       5258892  872585 | 1.000       4524064        
0.780       6131477  872583
0.785       7004060  872582
0.790       7876642  872581
0.795       8749223  872580

0.800  0.0139621803  872579
0.805  0.0140494382  872578
0.810       1366960  872577
0.815       2239537  872576
0.820       3112113  872575
