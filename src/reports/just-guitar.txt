Guitar in five-limit just intonation on E

Frets        2 straight, 17 split
Worst error  0.332 cents, of 2.000 allowed
Fret wire    1016.3 mm, with nothing added for trimming
Nut          slants -12.6°, with 6.690 mm between strings
Bridge       slants 16.4°, with the outer strings 56.68 mm apart

Strings, in mm. A notch's center is measured square from string 1's edge of the nut.
string  length  thickness   notch
     1  635.00      0.300   3.650
     2  639.86      0.410  10.695
     3  644.79      0.610  17.895
     4  649.78      0.810  25.295
     5  654.85      1.070  32.925
     6  660.00      1.350  40.825

Each wire to cut, in mm, and its pitch error on each string, in cents (+ is sharp).
fret  wire   slant       1       2       3       4       5       6
   1  14.9   -9.9°   0.000   0.000
   1   7.6  -10.9°                   0.000
   1  16.0  -10.5°                           0.000   0.000
   1   8.5  -10.0°                                           0.000
   2   7.5   -8.0°   0.000
   2  15.4   -8.4°           0.000   0.000
   2  24.8   -8.2°                          +0.014  -0.014  +0.014
   3   7.6   -5.9°   0.000
   3   7.9   -6.3°           0.000
   3   8.0   -6.6°                   0.000
   3  25.2   -6.1°                          +0.021  -0.021  +0.021
   4  23.7   -4.4°  +0.015  -0.015  +0.015
   4   8.4   -4.3°                           0.000
   4  17.1   -5.0°                                   0.000   0.000
   5  24.2   -2.6°  +0.019  -0.019  +0.019
   5   8.5   -2.5°                           0.000
   5  17.4   -3.2°                                   0.000   0.000
   6   7.8   -1.5°   0.000
   6   8.4   -1.2°           0.000
   6   8.5   -1.8°                   0.000
   6  26.2   -1.8°                          +0.034  -0.034  +0.034
   7  16.4    0.4°   0.000   0.000
   7   8.7   -0.3°                   0.000
   7  26.6   -0.3°                          +0.039  -0.039  +0.039
   8  16.7    1.7°   0.000   0.000
   8   8.8    0.9°                   0.000
   8   9.0    1.1°                           0.000
   8  18.0    0.9°                                   0.000   0.000
   9  25.8    2.4°  +0.028  -0.028  +0.028
   9  18.3    2.2°                           0.000   0.000
   9   9.0    2.1°                                           0.000
  10  26.2    3.6°  +0.030  -0.030  +0.030
  10  18.6    3.3°                           0.000   0.000
  10   9.0    3.3°                                           0.000
  11  54.3    4.1°  +0.261  -0.052  -0.237  -0.261  -0.104  +0.261
  12  55.0    5.1°  +0.275  -0.055  -0.250  -0.275  -0.110  +0.275
  13  17.8    6.3°   0.000   0.000
  13   9.5    5.6°                   0.000
  13  19.3    5.6°                           0.000   0.000
  13   9.2    5.9°                                           0.000
  14   8.4    6.6°   0.000
  14  19.1    6.7°           0.000   0.000
  14  28.8    6.3°                          +0.060  -0.060  +0.060
  15  28.2  -11.5°  -0.332  +0.332  -0.332
  15  29.1    7.1°                          +0.062  -0.062  +0.062
  16  28.1    8.0°  +0.038  -0.038  +0.038
  16  10.0    7.9°                           0.000
  16  19.4    7.4°                                   0.000   0.000
  17  28.4    8.7°  +0.039  -0.039  +0.039
  17  10.1    8.5°                           0.000
  17  19.5    8.0°                                   0.000   0.000
  18   8.7    8.9°   0.000
  18  10.0    9.0°           0.000
  18  10.0    8.8°                   0.000
  18  29.7    8.6°                          +0.067  -0.067  +0.067
  19  18.8    9.7°   0.000   0.000
  19  10.2    9.3°                   0.000
  19  30.0    9.2°                          +0.069  -0.069  +0.069

From the nut to each fret, along each string, in mm.
fret       1       2       3       4       5       6
   1   39.69   39.99   25.79   33.69   33.96   41.25
   2   70.56   63.99   64.48   72.20   72.76   73.34
   3  105.83   99.98   94.57  108.30  109.14  110.01
   4  127.00  127.97  128.96  136.37  130.97  132.00
   5  158.76  159.96  161.20  168.46  163.71  165.00
   6  183.44  189.96  180.54  187.72  189.17  190.68
   7  211.67  213.29  209.56  216.60  218.27  220.01
   8  238.13  239.95  232.12  239.06  245.57  247.50
   9  254.01  255.94  257.92  264.73  266.79  264.00
  10  277.82  279.93  282.10  288.79  291.05  288.75
  11  296.38  298.59  300.85  303.18  305.58  308.05
  12  317.55  319.92  322.35  324.84  327.41  330.05
  13  337.34  339.93  335.29  341.74  344.40  350.63
  14  352.78  351.92  354.63  361.00  363.80  366.68
  15  370.37  369.97  369.63  379.05  381.99  385.01
  16  381.01  383.91  386.88  393.08  392.91  396.00
  17  396.88  399.91  403.00  409.12  409.28  412.50
  18  409.22  414.91  412.66  418.76  422.01  425.34
  19  423.33  426.57  427.17  433.20  436.56  440.01
