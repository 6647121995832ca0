title Seven-string guitar, 25.5 to 27 inches

#      length  thickness
string 25.5in  0.010in
string auto    0.013in
string auto    0.017in
string auto    0.026in
string auto    0.036in
string auto    0.046in
string 27in    0.059in

nut-width 48
heel-width 66

equal 12
frets 24
perpendicular 7
tolerance 1
