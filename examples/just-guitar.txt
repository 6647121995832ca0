title Guitar in five-limit just intonation on E

string 635  0.30  open 0   # E
string auto 0.41  open 7   # B
string auto 0.61  open 3   # G
string auto 0.81  open 10  # D
string auto 1.07  open 5   # A
string 660  1.35  open 0   # E

nut-width 45
heel-width 58
margin 3.5

notes 16/15 9/8 6/5 5/4 4/3 45/32 3/2 8/5 5/3 16/9 15/8 2/1
frets 19
tolerance 2
