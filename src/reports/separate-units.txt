Bass on separate units

Frets        7 straight, 4 split
Worst error  1.463 cents, of 1.500 allowed
Fret wire    637.3 mm, with nothing added for trimming
Nut          slants -34.2°, with 7.284 mm between strings
Heel         63.67 mm wide, with margins of 3.00 and 3.00 mm
Bridge       slants 33.8°, with the outer strings 76.00 mm apart

Strings, in mm. A notch's center is measured square from string 1's edge of the nut.
string  length  thickness   notch
     1  863.60      1.016   3.508
     2  882.65      1.524  12.062
     3  901.70      2.032  21.124
     4  922.02      2.540  30.695
     5  939.80      3.251  40.874

Saddles, in mm. Along and across are measured from the middle of the nut.
string  setback   along  across  forward  back
     1     2.00  878.44  -38.56     7.50  7.50
     2     3.50  893.36  -19.56     7.50  7.50
     3     5.08  907.88   -0.56     7.50  7.50
     4     6.00  922.57   18.44     7.50  7.50
     5     8.00  935.31   37.44     7.50  7.50

Each wire to cut, in mm, and its pitch error on each string, in cents (+ is sharp).
fret  wire   slant       1       2       3       4       5
   1  54.1  -28.0°  +0.224  -0.084  -0.180  -0.224  +0.224
   2  53.8  -22.3°  +0.438  -0.149  -0.332  -0.438  +0.438
   3  54.0  -16.9°  +0.646  -0.197  -0.461  -0.646  +0.646
   4  54.7  -11.9°  +0.850  -0.232  -0.571  -0.850  +0.850
   5  55.7   -7.5°  +1.053  -0.255  -0.666  -1.053  +1.053
   6  57.0   -3.5°  +1.256  -0.268  -0.748  -1.256  +1.256
   7  58.4    0.0°  +1.463  -0.272  -0.819  -1.463  +1.463
   8  35.2    5.1°  +0.327  -0.327  +0.327
   8  24.8   -1.6°                           0.000   0.000
   9  36.3    7.9°  +0.361  -0.361  +0.361
   9  25.3    1.0°                           0.000   0.000
  10  37.4   10.4°  +0.395  -0.395  +0.395
  10  25.8    3.4°                           0.000   0.000
  11  38.5   12.6°  +0.429  -0.429  +0.429
  11  26.3    5.5°                           0.000   0.000

From the nut to each fret, along each string, in mm.
fret       1       2       3       4       5
   1   48.58   49.50   50.52   51.64   52.86
   2   94.41   96.23   98.22  100.39  102.75
   3  137.67  140.35  143.26  146.41  149.82
   4  178.50  182.00  185.78  189.85  194.25
   5  217.02  221.31  225.93  230.87  236.17
   6  253.39  258.43  263.83  269.58  275.74
   7  287.70  293.46  299.60  306.13  313.09
   8  319.67  326.51  333.77  341.18  347.76
   9  350.21  357.71  365.66  373.78  380.99
  10  379.03  387.17  395.75  404.55  412.36
  11  406.24  414.97  424.16  433.60  441.96
