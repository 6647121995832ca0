Seven on a one-piece bridge

Frets        24 straight, 0 split
Worst error  0.752 cents, of 2.000 allowed
Fret wire    1448.8 mm, with nothing added for trimming
Nut          slants -22.1°, with 6.457 mm between strings
Heel         65.21 mm wide, with margins of 3.00 and 3.00 mm
Bridge       slants 18.0°, with the outer strings 63.40 mm apart

Strings, in mm. A notch's center is measured square from string 1's edge of the nut.
string  length  thickness   notch
     1  647.70      0.254   3.127
     2  653.82      0.330   9.876
     3  660.01      0.432  16.714
     4  666.28      0.660  23.717
     5  672.67      0.914  30.962
     6  679.17      1.168  38.460
     7  685.80      1.499  46.251

Saddles, in mm. Along and across are measured from the middle of the nut.
string  setback   along  across  forward  back
     1     1.20  657.70  -32.01     2.05  5.95
     2     2.00  661.93  -21.44     2.85  5.15
     3     2.90  666.27  -10.88     3.75  4.25
     4     1.80  668.60   -0.31     2.65  5.35
     5     2.70  672.93   10.26     3.55  4.45
     6     3.80  677.47   20.82     4.65  3.35
     7     5.10  682.20   31.39     5.95  2.05

Each wire to cut, in mm, and its pitch error on each string, in cents (+ is sharp).
fret  wire   slant       1       2       3       4       5       6       7
   1  54.2  -19.1°  +0.074  +0.006  -0.047  -0.074  -0.064  -0.016  +0.074
   2  54.5  -16.4°  +0.141  +0.011  -0.090  -0.141  -0.121  -0.030  +0.141
   3  54.9  -13.9°  +0.201  +0.016  -0.128  -0.201  -0.173  -0.043  +0.201
   4  55.3  -11.5°  +0.255  +0.020  -0.163  -0.255  -0.220  -0.055  +0.255
   5  55.9   -9.4°  +0.304  +0.024  -0.194  -0.304  -0.263  -0.066  +0.304
   6  56.5   -7.4°  +0.349  +0.028  -0.223  -0.349  -0.301  -0.076  +0.349
   7  57.1   -5.5°  +0.390  +0.031  -0.249  -0.390  -0.337  -0.085  +0.390
   8  57.7   -3.8°  +0.427  +0.034  -0.272  -0.427  -0.369  -0.093  +0.427
   9  58.3   -2.3°  +0.462  +0.037  -0.294  -0.462  -0.399  -0.101  +0.462
  10  59.0   -0.9°  +0.493  +0.040  -0.314  -0.493  -0.426  -0.108  +0.493
  11  59.6    0.5°  +0.522  +0.042  -0.332  -0.522  -0.452  -0.114  +0.522
  12  60.2    1.7°  +0.549  +0.044  -0.349  -0.549  -0.475  -0.120  +0.549
  13  60.8    2.8°  +0.574  +0.047  -0.365  -0.574  -0.496  -0.126  +0.574
  14  61.4    3.8°  +0.597  +0.049  -0.379  -0.597  -0.516  -0.131  +0.597
  15  62.0    4.8°  +0.618  +0.050  -0.393  -0.618  -0.534  -0.136  +0.618
  16  62.6    5.7°  +0.637  +0.052  -0.405  -0.637  -0.552  -0.140  +0.637
  17  63.1    6.5°  +0.655  +0.054  -0.416  -0.655  -0.567  -0.144  +0.655
  18  63.7    7.2°  +0.672  +0.055  -0.427  -0.672  -0.582  -0.148  +0.672
  19  64.2    7.9°  +0.688  +0.056  -0.437  -0.688  -0.596  -0.151  +0.688
  20  64.7    8.6°  +0.703  +0.058  -0.446  -0.703  -0.608  -0.155  +0.703
  21  65.1    9.2°  +0.716  +0.059  -0.455  -0.716  -0.620  -0.158  +0.716
  22  65.6    9.7°  +0.729  +0.060  -0.463  -0.729  -0.631  -0.161  +0.729
  23  66.0   10.3°  +0.741  +0.061  -0.470  -0.741  -0.642  -0.163  +0.741
  24  66.4   10.8°  +0.752  +0.062  -0.477  -0.752  -0.651  -0.166  +0.752

From the nut to each fret, along each string, in mm.
fret       1       2       3       4       5       6       7
   1   36.38   36.70   37.03   37.37   37.73   38.11   38.52
   2   70.71   71.34   71.98   72.64   73.35   74.09   74.87
   3  103.11  104.03  104.97  105.94  106.97  108.04  109.18
   4  133.70  134.89  136.11  137.38  138.70  140.10  141.56
   5  162.56  164.02  165.51  167.05  168.66  170.35  172.12
   6  189.80  191.51  193.25  195.05  196.94  198.90  200.96
   7  215.51  217.46  219.44  221.49  223.63  225.86  228.19
   8  239.78  241.95  244.16  246.45  248.82  251.30  253.88
   9  262.68  265.07  267.50  270.00  272.60  275.31  278.13
  10  284.29  286.89  289.52  292.24  295.05  297.97  301.02
  11  304.70  307.48  310.31  313.22  316.24  319.37  322.62
  12  323.95  326.92  329.94  333.03  336.24  339.56  343.01
  13  342.13  345.27  348.46  351.73  355.12  358.62  362.25
  14  359.28  362.59  365.94  369.38  372.94  376.61  380.42
  15  375.47  378.93  382.45  386.04  389.76  393.59  397.56
  16  390.75  394.36  398.02  401.77  405.63  409.62  413.74
  17  405.18  408.92  412.72  416.61  420.62  424.75  429.01
  18  418.79  422.67  426.60  430.62  434.76  439.03  443.43
  19  431.64  435.64  439.70  443.85  448.11  452.50  457.03
  20  443.77  447.89  452.06  456.33  460.72  465.23  469.87
  21  455.22  459.45  463.73  468.11  472.61  477.23  481.99
  22  466.02  470.36  474.75  479.23  483.84  488.57  493.43
  23  476.22  480.65  485.15  489.73  494.43  499.26  504.23
  24  485.85  490.37  494.96  499.64  504.44  509.36  514.42
