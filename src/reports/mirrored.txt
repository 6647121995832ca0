Fretboard

Frets        2 straight, 0 split
Worst error  0.000 cents, of 2.000 allowed
Fret wire    83.3 mm, with nothing added for trimming
Nut          slants 0.0°, with 11.333 mm between strings
Heel         41.48 mm wide, with margins of 3.00 and 3.00 mm
Bridge       slants 0.0°, with the outer strings 30.75 mm apart

Strings, in mm. A notch's center is measured square from string 1's edge of the nut.
string  length  thickness   notch
     1  650.00      0.500   3.250
     2  650.00      0.500  15.083
     3  650.00      0.500  26.917
     4  650.00      0.500  38.750

Saddles, in mm. Along and across are measured from the middle of the nut.
string  setback   along  across
     1     0.00  650.00  -15.38
     2     0.00  650.00   -5.13
     3     0.00  650.00    5.13
     4     0.00  650.00   15.38

Each wire to cut, in mm, and its pitch error on each string, in cents (+ is sharp).
fret  wire  slant      1      2      3      4
   1  41.8   0.0°  0.000  0.000  0.000  0.000
   2  41.5   0.0°  0.000  0.000  0.000  0.000

From the nut to each fret, along each string, in mm.
fret      1      2      3      4
   1  36.48  36.48  36.48  36.48
   2  70.92  70.92  70.92  70.92
