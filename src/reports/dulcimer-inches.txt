Dulcimer

Frets        7 straight, 0 split
Worst error  0.000 cents, of 2.000 allowed
Fret wire    8.75 in, with nothing added for trimming
Nut          slants 0.0°, with 0.4829 in between strings
Bridge       slants 0.0°, with the outer strings 0.997 in apart

Strings, in inches. A notch's center is measured square from string 1's edge of the nut.
string  length  thickness   notch
     1  26.299     0.0118  0.1240
     2  26.299     0.0142  0.6199
     3  26.299     0.0220  1.1209

Each wire to cut, in inches, and its pitch error on each string, in cents (+ is sharp).
fret  wire  slant      1      2      3
   1  1.25   0.0°  0.000  0.000  0.000
   2  1.25   0.0°  0.000  0.000  0.000
   3  1.25   0.0°  0.000  0.000  0.000
   4  1.25   0.0°  0.000  0.000  0.000
   5  1.25   0.0°  0.000  0.000  0.000
   6  1.25   0.0°  0.000  0.000  0.000
   7  1.25   0.0°  0.000  0.000  0.000

From the nut to each fret, along each string, in inches.
fret       1       2       3
   1   2.922   2.922   2.922
   2   5.260   5.260   5.260
   3   6.575   6.575   6.575
   4   8.766   8.766   8.766
   5  10.520  10.520  10.520
   6  11.506  11.506  11.506
   7  13.150  13.150  13.150
