title Seven on a one-piece bridge

#      length  thickness
string 25.5in  0.010in  setback 1.2
string auto    0.013in  setback 2
string auto    0.017in  setback 2.9
string auto    0.026in  setback 1.8
string auto    0.036in  setback 2.7
string auto    0.046in  setback 3.8
string 27in    0.059in  setback 5.1

nut-width 50

equal 12
frets 24

bridge-spacing 0.416in
bridge-travel 8
bridge-slant 18
