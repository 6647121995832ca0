Pasted

Frets        2 straight, 0 split
Worst error  0.026 cents, of 2.000 allowed
Fret wire    87.3 mm, with nothing added for trimming
Nut          slants -5.4°, with 6.340 mm between strings
Bridge       slants 7.1°, with the outer strings 53.58 mm apart

Strings, in mm. A notch's center is measured square from string 1's edge of the nut.
string  length  thickness   notch
     1  650.00      0.300   3.150
     2  651.92      0.400   9.840
     3  653.88      0.600  16.680
     4  655.89      0.800  23.720
     5  657.93      1.000  30.960
     6  660.00      1.200  38.400

Each wire to cut, in mm, and its pitch error on each string, in cents (+ is sharp).
fret  wire  slant       1       2       3       4       5       6
   1  43.2  -4.4°  +0.014  -0.003  -0.014  -0.014  -0.005  +0.014
   2  44.1  -3.4°  +0.026  -0.007  -0.026  -0.026  -0.009  +0.026

From the nut to each fret, along each string, in mm.
fret      1      2      3      4      5      6
   1  36.49  36.59  36.69  36.81  36.92  37.05
   2  70.92  71.12  71.33  71.55  71.78  72.02
