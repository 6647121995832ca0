Fanned six

Frets        4 straight, 0 split
Worst error  0.123 cents, of 2.000 allowed
Fret wire    183.6 mm, with nothing added for trimming
Nut          slants -13.4°, with 6.529 mm between strings
Bridge       slants 15.8°, with the outer strings 60.01 mm apart

Strings, in mm. A notch's center is measured square from string 1's edge of the nut.
string  length  thickness   notch
     1  635.00      0.241   3.121
     2  639.93      0.305   9.923
     3  644.92      0.406  16.808
     4  649.99      0.610  23.845
     5  655.15      0.864  31.111
     6  660.40      1.118  38.631

Each wire to cut, in mm, and its pitch error on each string, in cents (+ is sharp).
fret  wire   slant       1       2       3       4       5       6
   1  44.4  -10.8°  +0.037  -0.002  -0.029  -0.037  -0.016  +0.037
   2  45.4   -8.5°  +0.069  -0.003  -0.055  -0.069  -0.029  +0.069
   3  46.4   -6.4°  +0.098  -0.005  -0.077  -0.098  -0.041  +0.098
   4  47.4   -4.5°  +0.123  -0.006  -0.097  -0.123  -0.052  +0.123

From the nut to each fret, along each string, in mm.
fret       1       2       3       4       5       6
   1   35.65   35.92   36.19   36.47   36.77   37.08
   2   69.30   69.82   70.34   70.89   71.47   72.07
   3  101.06  101.81  102.59  103.39  104.22  105.10
   4  131.04  132.02  133.02  134.06  135.14  136.28
