Thin wire

Frets        14 straight, 0 split
Worst error  0.000 cents, of 2.000 allowed
Fret wire    533.4 mm, with nothing added for trimming
Nut          slants 0.0°, with 10.349 mm between strings
Bridge       slants 0.0°, with the outer strings 31.70 mm apart

Strings, in mm. A notch's center is measured square from string 1's edge of the nut.
string  length  thickness   notch
     1  635.00      0.100   3.050
     2  635.00      0.150  13.524
     3  635.00      0.102  24.000
     4  635.00      0.700  34.750

Each wire to cut, in mm, and its pitch error on each string, in cents (+ is sharp).
fret  wire  slant      1      2      3      4
   1  38.1   0.0°  0.000  0.000  0.000  0.000
   2  38.1   0.0°  0.000  0.000  0.000  0.000
   3  38.1   0.0°  0.000  0.000  0.000  0.000
   4  38.1   0.0°  0.000  0.000  0.000  0.000
   5  38.1   0.0°  0.000  0.000  0.000  0.000
   6  38.1   0.0°  0.000  0.000  0.000  0.000
   7  38.1   0.0°  0.000  0.000  0.000  0.000
   8  38.1   0.0°  0.000  0.000  0.000  0.000
   9  38.1   0.0°  0.000  0.000  0.000  0.000
  10  38.1   0.0°  0.000  0.000  0.000  0.000
  11  38.1   0.0°  0.000  0.000  0.000  0.000
  12  38.1   0.0°  0.000  0.000  0.000  0.000
  13  38.1   0.0°  0.000  0.000  0.000  0.000
  14  38.1   0.0°  0.000  0.000  0.000  0.000

From the nut to each fret, along each string, in mm.
fret       1       2       3       4
   1   35.64   35.64   35.64   35.64
   2   69.28   69.28   69.28   69.28
   3  101.03  101.03  101.03  101.03
   4  131.00  131.00  131.00  131.00
   5  159.29  159.29  159.29  159.29
   6  185.99  185.99  185.99  185.99
   7  211.19  211.19  211.19  211.19
   8  234.98  234.98  234.98  234.98
   9  257.43  257.43  257.43  257.43
  10  278.62  278.62  278.62  278.62
  11  298.62  298.62  298.62  298.62
  12  317.50  317.50  317.50  317.50
  13  335.32  335.32  335.32  335.32
  14  352.14  352.14  352.14  352.14
