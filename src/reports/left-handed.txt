Left-handed

Frets        10 straight, 0 split
Worst error  0.352 cents, of 2.000 allowed
Fret wire    484.3 mm, with nothing added for trimming
Nut          slants 22.7°, with 6.750 mm between strings
Heel         50.39 mm wide, with margins of 3.00 and 3.00 mm
Bridge       slants -23.3°, with the outer strings 52.50 mm apart

Strings, in mm. A notch's center is measured square from string 1's edge of the nut.
string  length  thickness   notch
     1  686.00      1.170   3.585
     2  678.19      0.910  11.375
     3  670.50      0.660  18.910
     4  662.93      0.430  26.205
     5  655.43      0.330  33.335
     6  648.00      0.250  40.375

Saddles, in mm. Along and across are measured from the middle of the nut.
string  setback   along  across  forward  back
     1     4.00  682.35  -26.02     8.77  0.23
     2     3.00  676.83  -15.52     6.66  2.34
     3     2.00  671.31   -5.02     4.55  4.45
     4     3.00  667.79    5.48     4.45  4.55
     5     2.00  662.27   15.98     2.34  6.66
     6     1.00  656.75   26.48     0.23  8.77

Each wire to cut, in mm, and its pitch error on each string, in cents (+ is sharp).
fret  wire  slant       1       2       3       4       5       6
   1  47.1  19.4°  +0.052  -0.021  -0.052  -0.043  -0.004  +0.052
   2  47.2  16.3°  +0.099  -0.040  -0.099  -0.081  -0.007  +0.099
   3  47.3  13.4°  +0.142  -0.057  -0.142  -0.116  -0.010  +0.142
   4  47.6  10.7°  +0.181  -0.073  -0.181  -0.147  -0.013  +0.181
   5  48.0   8.2°  +0.216  -0.087  -0.216  -0.176  -0.015  +0.216
   6  48.4   5.9°  +0.248  -0.100  -0.248  -0.202  -0.017  +0.248
   7  48.9   3.8°  +0.277  -0.112  -0.277  -0.226  -0.019  +0.277
   8  49.4   1.8°  +0.304  -0.123  -0.304  -0.248  -0.021  +0.304
   9  49.9   0.0°  +0.329  -0.133  -0.329  -0.268  -0.023  +0.329
  10  50.5  -1.7°  +0.352  -0.142  -0.352  -0.286  -0.024  +0.352

From the nut to each fret, along each string, in mm.
fret       1       2       3       4       5       6
   1   38.52   38.06   37.61   37.19   36.79   36.39
   2   74.88   73.98   73.12   72.30   71.51   70.73
   3  109.19  107.88  106.63  105.44  104.28  103.14
   4  141.58  139.89  138.27  136.72  135.21  133.74
   5  172.14  170.10  168.13  166.24  164.41  162.61
   6  200.99  198.61  196.32  194.11  191.97  189.86
   7  228.22  225.52  222.92  220.42  217.98  215.58
   8  253.92  250.93  248.04  245.25  242.53  239.86
   9  278.18  274.91  271.74  268.69  265.71  262.77
  10  301.07  297.54  294.12  290.81  287.58  284.40
