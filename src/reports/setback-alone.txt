Setback alone

Frets        5 straight, 2 split
Worst error  0.068 cents, of 2.000 allowed
Fret wire    265.0 mm, with nothing added for trimming
Nut          slants -20.6°, with 8.441 mm between strings
Bridge       slants 26.3°, with the outer strings 40.54 mm apart

Strings, in mm. A notch's center is measured square from string 1's edge of the nut.
string  length  thickness   notch
     1  660.00      0.305   3.152
     2  669.94      0.356  11.924
     3  679.93      0.406  20.746
     4  690.00      0.610  29.695

Saddles, in mm. Along and across are measured from the middle of the nut.
string  setback   along  across
     1     1.50  666.49  -20.35
     2     0.00  671.66   -6.83
     3     0.00  678.33    6.68
     4     3.25  688.24   20.20

Each wire to cut, in mm, and its pitch error on each string, in cents (+ is sharp).
fret  wire   slant       1       2       3       4
   1  17.6  -14.0°   0.000   0.000
   1  18.0  -13.4°                   0.000   0.000
   2  36.2   -7.8°  +0.031  -0.016  -0.031  +0.031
   3  36.7   -4.8°  +0.038  -0.020  -0.038  +0.038
   4  37.7    0.0°  +0.049  -0.025  -0.049  +0.049
   5  38.7    3.6°  +0.057  -0.030  -0.057  +0.057
   6  19.5    5.6°   0.000   0.000
   6  20.1    6.8°                   0.000   0.000
   7  40.5    8.5°  +0.068  -0.035  -0.068  +0.068

From the nut to each fret, along each string, in mm.
fret       1       2       3       4
   1   66.00   66.99   75.55   76.67
   2  132.01  133.98  135.98  138.01
   3  165.01  167.48  169.97  172.51
   4  220.01  223.31  226.63  230.01
   5  264.01  267.97  271.96  276.01
   6  288.75  293.10  317.30  322.00
   7  330.01  334.96  339.95  345.01
