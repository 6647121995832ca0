Fretboard

Frets        2 straight, 0 split
Worst error  0.000 cents, of 2.000 allowed
Fret wire    3.22 in, with nothing added for trimming
Nut          slants 0.0°, with 0.4423 in between strings
Heel         1.599 in wide, with margins of 0.125 and 0.125 in
Bridge       slants 0.0°, with the outer strings 1.125 in apart

Strings, in inches. A notch's center is measured square from string 1's edge of the nut.
string  length  thickness   notch
     1  25.000     0.0120  0.1310
     2  25.000     0.0120  0.5853
     3  25.000     0.0120  1.0397
     4  25.000     0.0120  1.4940

Saddles, in inches. Along and across are measured from the middle of the nut.
string  setback   along  across
     1    0.000  25.000  -0.563
     2    0.000  25.000  -0.188
     3    0.000  25.000   0.188
     4    0.000  25.000   0.563

Each wire to cut, in inches, and its pitch error on each string, in cents (+ is sharp).
fret  wire  slant      1      2      3      4
   1  1.62   0.0°  0.000  0.000  0.000  0.000
   2  1.60   0.0°  0.000  0.000  0.000  0.000

From the nut to each fret, along each string, in inches.
fret      1      2      3      4
   1  1.403  1.403  1.403  1.403
   2  2.728  2.728  2.728  2.728
