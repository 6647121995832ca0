Close frets

Frets        3 straight, 0 split
Worst error  0.000 cents, of 2.000 allowed
Fret wire    2.15 in, with nothing added for trimming
Nut          slants -25.4°, with 0.3996 in between strings
Bridge       slants 39.0°, with the outer strings 0.487 in apart
Warning      under 0.079 in from the fret or nut before: 2

Strings, in inches. A notch's center is measured square from string 1's edge of the nut.
string  length  thickness   notch
     1  12.913     0.0098  0.1230
     2  13.504     0.0197  0.5374

Each wire to cut, in inches, and its pitch error on each string, in cents (+ is sharp).
fret  wire   slant      1      2
   1  0.72  -21.4°  0.000  0.000
   2  0.72  -21.0°  0.000  0.000
   3  0.71  -17.4°  0.000  0.000

From the nut to each fret, along each string, in inches.
fret      1      2
   1  0.725  0.758
   2  0.781  0.817
   3  1.409  1.473
