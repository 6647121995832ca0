Fanned six

Frets        4 straight, 0 split
Worst error  0.123 cents, of 2.000 allowed
Fret wire    7.24 in, with nothing added for trimming
Nut          slants -13.4°, with 0.2571 in between strings
Bridge       slants 15.8°, with the outer strings 2.363 in apart

Strings, in inches. A notch's center is measured square from string 1's edge of the nut.
string  length  thickness   notch
     1  25.000     0.0095  0.1229
     2  25.194     0.0120  0.3907
     3  25.391     0.0160  0.6617
     4  25.590     0.0240  0.9388
     5  25.793     0.0340  1.2248
     6  26.000     0.0440  1.5209

Each wire to cut, in inches, and its pitch error on each string, in cents (+ is sharp).
fret  wire   slant       1       2       3       4       5       6
   1  1.75  -10.8°  +0.037  -0.002  -0.029  -0.037  -0.016  +0.037
   2  1.79   -8.5°  +0.069  -0.003  -0.055  -0.069  -0.029  +0.069
   3  1.83   -6.4°  +0.098  -0.005  -0.077  -0.098  -0.041  +0.098
   4  1.87   -4.5°  +0.123  -0.006  -0.097  -0.123  -0.052  +0.123

From the nut to each fret, along each string, in inches.
fret      1      2      3      4      5      6
   1  1.404  1.414  1.425  1.436  1.447  1.460
   2  2.728  2.749  2.769  2.791  2.814  2.838
   3  3.979  4.008  4.039  4.070  4.103  4.138
   4  5.159  5.197  5.237  5.278  5.321  5.365
