Odd string at a spacing

Frets        3 straight, 4 split
Worst error  0.971 cents, of 1.200 allowed
Fret wire    244.8 mm, with nothing added for trimming
Nut          slants -11.5°, with 8.453 mm between strings
Heel         35.37 mm wide, with margins of 3.00 and 3.00 mm
Bridge       slants 27.2°, with the outer strings 32.10 mm apart

Strings, in mm. A notch's center is measured square from string 1's edge of the nut.
string  length  thickness   notch
     1  641.00      0.310   3.155
     2  652.00      0.430  11.978
     3  655.62      0.670  20.982
     4  663.00      0.930  30.235

Saddles, in mm. Along and across are measured from the middle of the nut.
string  setback   along  across
     1     0.00  643.79  -16.21
     2     0.00  652.99   -5.51
     3     0.00  654.77    5.20
     4     0.00  660.27   15.90

Each wire to cut, in mm, and its pitch error on each string, in cents (+ is sharp).
fret  wire  slant       1       2       3       4
   1  34.4  -8.9°  +0.307  -0.307  +0.278  +0.307
   2  34.5  -6.4°  +0.630  -0.630  +0.576  +0.630
   3  34.6  -4.1°  +0.971  -0.971  +0.892  +0.971
   4  17.1   2.9°   0.000   0.000
   4  17.8  -2.2°                   0.000   0.000
   5  17.2   5.9°   0.000   0.000
   5  17.9  -0.2°                   0.000   0.000
   6  17.5   8.6°   0.000   0.000
   6  18.0   1.6°                   0.000   0.000
   7  17.7  11.1°   0.000   0.000
   7  18.1   3.3°                   0.000   0.000

From the nut to each fret, along each string, in mm.
fret       1       2       3       4
   1   36.08   36.48   36.90   37.32
   2   70.14   70.92   71.72   72.55
   3  102.29  103.43  104.59  105.80
   4  132.24  134.51  135.25  136.78
   5  160.79  163.55  164.46  166.31
   6  187.74  190.97  192.03  194.19
   7  213.18  216.84  218.04  220.50
