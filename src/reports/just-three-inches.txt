Just three

Frets        0 straight, 2 split
Worst error  0.000 cents, of 2.000 allowed
Fret wire    2.61 in, with nothing added for trimming
Nut          slants -12.6°, with 0.4075 in between strings
Bridge       slants 11.7°, with the outer strings 1.886 in apart

Strings, in inches. A notch's center is measured square from string 1's edge of the nut.
string  length  thickness   notch
     1  15.827     0.0236  0.1299
     2  16.114     0.0315  0.5650
     3  16.417     0.0354  1.0059

Each wire to cut, in inches, and its pitch error on each string, in cents (+ is sharp).
fret  wire  slant      1      2      3
   1  0.88  -7.5°  0.000  0.000
   1  0.39  -8.0°                0.000
   2  0.94  -4.1°  0.000  0.000
   2  0.40  -5.7°                0.000

From the nut to each fret, along each string, in inches.
fret      1      2      3
   1  1.759  1.790  1.642
   2  3.165  3.223  2.565
