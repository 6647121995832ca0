Replacement neck

Frets        22 straight, 0 split
Worst error  0.174 cents, of 2.000 allowed
Fret wire    1135.8 mm, with nothing added for trimming
Nut          slants -6.5°, with 6.828 mm between strings
Heel         56.00 mm wide, with margins of 2.46 and 2.46 mm
Bridge       slants 8.7°, with the outer strings 55.50 mm apart

Strings, in mm. A notch's center is measured square from string 1's edge of the nut.
string  length  thickness   notch
     1  635.00      0.254   3.127
     2  637.46      0.330  10.247
     3  639.95      0.432  17.456
     4  642.49      0.660  24.831
     5  645.07      0.914  32.446
     6  647.70      1.168  40.316

Saddles, in mm. Along and across are measured from the middle of the nut.
string  setback   along  across
     1     0.00  637.08  -27.98
     2     0.00  638.77  -16.88
     3     0.00  640.46   -5.78
     4     0.00  642.16    5.32
     5     0.00  643.85   16.42
     6     0.00  645.54   27.52

Each wire to cut, in mm, and its pitch error on each string, in cents (+ is sharp).
fret  wire  slant       1       2       3       4       5       6
   1  45.1  -5.3°  +0.018  -0.001  -0.014  -0.018  -0.007  +0.018
   2  45.9  -4.2°  +0.034  -0.002  -0.027  -0.034  -0.014  +0.034
   3  46.7  -3.2°  +0.048  -0.002  -0.039  -0.048  -0.020  +0.048
   4  47.5  -2.3°  +0.061  -0.003  -0.049  -0.061  -0.025  +0.061
   5  48.2  -1.4°  +0.073  -0.004  -0.058  -0.073  -0.030  +0.073
   6  48.9  -0.7°  +0.084  -0.004  -0.067  -0.084  -0.034  +0.084
   7  49.5   0.0°  +0.093  -0.005  -0.075  -0.093  -0.038  +0.093
   8  50.2   0.6°  +0.102  -0.005  -0.082  -0.102  -0.042  +0.102
   9  50.8   1.2°  +0.110  -0.005  -0.088  -0.110  -0.045  +0.110
  10  51.4   1.7°  +0.118  -0.006  -0.094  -0.118  -0.048  +0.118
  11  51.9   2.2°  +0.125  -0.006  -0.100  -0.125  -0.051  +0.125
  12  52.4   2.6°  +0.131  -0.006  -0.105  -0.131  -0.054  +0.131
  13  52.9   3.0°  +0.137  -0.007  -0.109  -0.137  -0.056  +0.137
  14  53.4   3.4°  +0.142  -0.007  -0.114  -0.142  -0.059  +0.142
  15  53.8   3.7°  +0.147  -0.007  -0.118  -0.147  -0.061  +0.147
  16  54.2   4.1°  +0.152  -0.007  -0.121  -0.152  -0.063  +0.152
  17  54.6   4.4°  +0.156  -0.008  -0.125  -0.156  -0.064  +0.156
  18  55.0   4.6°  +0.160  -0.008  -0.128  -0.160  -0.066  +0.160
  19  55.4   4.9°  +0.164  -0.008  -0.131  -0.164  -0.067  +0.164
  20  55.7   5.1°  +0.167  -0.008  -0.133  -0.167  -0.069  +0.167
  21  56.0   5.4°  +0.171  -0.008  -0.136  -0.171  -0.070  +0.171
  22  56.3   5.6°  +0.174  -0.008  -0.138  -0.174  -0.071  +0.174

From the nut to each fret, along each string, in mm.
fret       1       2       3       4       5       6
   1   35.65   35.78   35.91   36.05   36.20   36.36
   2   69.29   69.55   69.81   70.09   70.37   70.68
   3  101.05  101.42  101.81  102.21  102.63  103.07
   4  131.02  131.51  132.01  132.53  133.07  133.64
   5  159.31  159.90  160.51  161.15  161.81  162.49
   6  186.01  186.71  187.42  188.16  188.93  189.73
   7  211.21  212.01  212.82  213.66  214.53  215.44
   8  235.00  235.88  236.79  237.72  238.69  239.70
   9  257.45  258.42  259.42  260.44  261.50  262.60
  10  278.64  279.70  280.77  281.88  283.03  284.22
  11  298.64  299.78  300.93  302.12  303.35  304.62
  12  317.52  318.73  319.96  321.22  322.53  323.87
  13  335.34  336.62  337.92  339.25  340.63  342.05
  14  352.16  353.50  354.87  356.27  357.72  359.21
  15  368.04  369.44  370.87  372.33  373.84  375.40
  16  383.02  384.48  385.97  387.50  389.07  390.68
  17  397.17  398.68  400.22  401.81  403.43  405.11
  18  410.51  412.08  413.68  415.31  417.00  418.72
  19  423.11  424.73  426.38  428.06  429.80  431.58
  20  435.01  436.67  438.37  440.10  441.88  443.71
  21  446.23  447.94  449.68  451.46  453.28  455.16
  22  456.83  458.58  460.36  462.18  464.05  465.96
