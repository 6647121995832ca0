Bohlen-Pierce four

Frets        6 straight, 0 split
Worst error  0.121 cents, of 2.000 allowed
Fret wire    237.5 mm, with nothing added for trimming
Nut          slants 0.0°, with 8.604 mm between strings
Bridge       slants 32.2°, with the outer strings 44.47 mm apart

Strings, in mm. A notch's center is measured square from string 1's edge of the nut.
string  length  thickness   notch
     1  640.00      0.279   3.140
     2  649.28      0.432  12.099
     3  658.62      0.711  21.274
     4  668.00      1.067  30.767

Each wire to cut, in mm, and its pitch error on each string, in cents (+ is sharp).
fret  wire  slant       1       2       3       4
   1  35.8   4.5°  +0.029  -0.023  -0.029  +0.029
   2  37.4   8.2°  +0.054  -0.042  -0.054  +0.054
   3  38.9  11.3°  +0.075  -0.058  -0.075  +0.075
   4  40.4  13.9°  +0.092  -0.072  -0.092  +0.092
   5  41.8  16.1°  +0.108  -0.084  -0.108  +0.108
   6  43.2  18.0°  +0.121  -0.095  -0.121  +0.121

From the nut to each fret, along each string, in mm.
fret       1       2       3       4
   1   51.87   52.61   53.36   54.14
   2   99.54  100.95  102.40  103.90
   3  143.34  145.38  147.47  149.61
   4  183.60  186.21  188.89  191.63
   5  220.58  223.74  226.95  230.23
   6  254.58  258.22  261.93  265.71
