Fretboard

Frets        12 straight, 0 split
Worst error  0.000 cents, of 2.000 allowed
Fret wire    18.00 in, with nothing added for trimming
Nut          slants 0.0°, with 0.3879 in between strings
Bridge       slants 0.0°, with the outer strings 1.239 in apart

Strings, in inches. A notch's center is measured square from string 1's edge of the nut.
string  length  thickness   notch
     1  25.500     0.0160  0.1261
     2  25.500     0.0220  0.5330
     3  25.500     0.0280  0.9460
     4  25.500     0.0340  1.3649

Each wire to cut, in inches, and its pitch error on each string, in cents (+ is sharp).
fret  wire  slant      1      2      3      4
   1  1.50   0.0°  0.000  0.000  0.000  0.000
   2  1.50   0.0°  0.000  0.000  0.000  0.000
   3  1.50   0.0°  0.000  0.000  0.000  0.000
   4  1.50   0.0°  0.000  0.000  0.000  0.000
   5  1.50   0.0°  0.000  0.000  0.000  0.000
   6  1.50   0.0°  0.000  0.000  0.000  0.000
   7  1.50   0.0°  0.000  0.000  0.000  0.000
   8  1.50   0.0°  0.000  0.000  0.000  0.000
   9  1.50   0.0°  0.000  0.000  0.000  0.000
  10  1.50   0.0°  0.000  0.000  0.000  0.000
  11  1.50   0.0°  0.000  0.000  0.000  0.000
  12  1.50   0.0°  0.000  0.000  0.000  0.000

From the nut to each fret, along each string, in inches.
fret       1       2       3       4
   1   1.431   1.431   1.431   1.431
   2   2.782   2.782   2.782   2.782
   3   4.057   4.057   4.057   4.057
   4   5.261   5.261   5.261   5.261
   5   6.397   6.397   6.397   6.397
   6   7.469   7.469   7.469   7.469
   7   8.481   8.481   8.481   8.481
   8   9.436   9.436   9.436   9.436
   9  10.338  10.338  10.338  10.338
  10  11.189  11.189  11.189  11.189
  11  11.992  11.992  11.992  11.992
  12  12.750  12.750  12.750  12.750
