Lute in F#

Frets        3 straight, 3 split
Worst error  3.959 cents, of 4.500 allowed
Fret wire    180.7 mm, with nothing added for trimming
Nut          slants -11.4°, with 10.165 mm between strings
Bridge       slants 16.9°, with the outer strings 28.52 mm apart

Strings, in mm. A notch's center is measured square from string 1's edge of the nut.
string  length  thickness   notch
     1  598.00      0.420   2.810
     2  604.47      0.560  13.465
     3  611.00      0.790  24.305

Each wire to cut, in mm, and its pitch error on each string, in cents (+ is sharp).
fret  wire   slant       1       2       3
   1  19.5   -9.1°   0.000   0.000
   1   8.8   -7.7°                   0.000
   2  29.7  -16.7°  +3.959  -3.959  +3.959
   3  20.9    1.3°   0.000   0.000
   3   9.0   -2.6°                   0.000
   4  30.5   -2.9°  +3.490  -3.490  +3.490
   5  31.0    5.0°  +0.038  -0.038  +0.038
   6  21.8    5.9°   0.000   0.000
   6   9.5    6.4°                   0.000

From the nut to each fret, along each string, in mm.
fret       1       2       3
   1   37.38   37.78   62.34
   2  100.25   99.03   97.81
   3  224.25  226.68  153.27
   4  265.70  267.22  268.78
   5  299.01  302.23  305.51
   6  317.69  321.13  336.67
