Bass on a one-piece bridge

Frets        3 straight, 0 split
Worst error  0.104 cents, of 2.000 allowed
Fret wire    5.61 in, with nothing added for trimming
Nut          slants -26.7°, with 0.3809 in between strings
Heel         1.802 in wide, with margins of 0.118 and 0.118 in
Bridge       slants 20.0°, with the outer strings 2.250 in apart

Strings, in inches. A notch's center is measured square from string 1's edge of the nut.
string  length  thickness   notch
     1  34.000     0.0400  0.1381
     2  34.487     0.0600  0.5690
     3  34.987     0.0800  1.0200
     4  35.500     0.1000  1.4909

Saddles, in inches. Along and across are measured from the middle of the nut.
string  setback   along  across  forward   back
     1    0.060  34.405  -1.140    0.182  0.318
     2    0.098  34.717  -0.390    0.220  0.280
     3    0.140  35.031   0.360    0.262  0.238
     4    0.197  35.361   1.110    0.318  0.182

Each wire to cut, in inches, and its pitch error on each string, in cents (+ is sharp).
fret  wire   slant       1       2       3       4
   1  1.86  -23.0°  +0.039  -0.039  -0.038  +0.039
   2  1.87  -19.6°  +0.074  -0.074  -0.071  +0.074
   3  1.88  -16.5°  +0.104  -0.104  -0.101  +0.104

From the nut to each fret, along each string, in inches.
fret      1      2      3      4
   1  1.909  1.935  1.963  1.993
   2  3.711  3.761  3.816  3.874
   3  5.411  5.485  5.565  5.650
