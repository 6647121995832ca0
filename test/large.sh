#!/bin/sh
# Runs the built program on far more strings, and far more frets, than any instrument has.
set -eu

awk 'BEGIN { for (i = 0; i < 60; i++) print "string", 900 + int(i * i / 36), 1 }' > wide
printf 'nut-width 420\nheel-width 480\nequal 72\nfrets 144\ntolerance 1\n' >> wide
"$PROGRAM" wide --out templates > report
[ "$(tail -n 1 report | awk '{ print $1, NF }')" = "144 61" ]
[ "$(grep -c 'class="notch"' templates/nut.svg)" = 60 ]

printf 'string 640 1\nstring auto 1\nstring 672 1\nnut-width 30\nheel-width 30\n' > dense
printf 'equal 12000\nfrets 60000\ntolerance 0\n' >> dense
"$PROGRAM" dense --out templates > report
[ "$(tail -n 1 report)" = "60000  620.00  635.50  651.00" ]
[ "$(grep -c 'class="fret"' templates/board.svg)" = 60000 ]

# Neighboring strings have notes at 19, 31 and 43 cents, and at 12, 24 and 43. Straight frets would
# be best at 15.5 and 27.5 cents, but are held back to about 15 and 28.
awk 'BEGIN { for (i = 0; i < 60; i++) print "string 900 1 open", i % 2 }' > held
printf 'nut-width 420\nheel-width 420\nnotes 19c 31c 43c\nfrets 144\ntolerance 5\n' >> held
"$PROGRAM" held --out templates > report
[ "$(grep -c 'class="fret"' templates/board.svg)" = 144 ]
[ "$(grep -c ' -4.008  +2.992$' report)" = 48 ]
[ "$(grep -c ' -3.008  +3.992$' report)" = 48 ]

# 1,000 saddles on a one-piece bridge, with every other one on its front stop and the rest at the back.
awk 'BEGIN {
  for (i = 0; i < 1000; i++) print "string", (i % 999 ? "auto" : 90000 + i), 1, "setback", i % 2 * 8
}' > fitted
printf 'nut-width 7000\nequal 12\nfrets 12\n' >> fitted
printf 'bridge-spacing 10\nbridge-travel 8\nbridge-slant 60\n' >> fitted
"$PROGRAM" fitted --out templates > report
[ "$(grep -c ' 0.00  8.00$' report)" = 500 ]
[ "$(grep -c ' 8.00  0.00$' report)" = 500 ]
[ "$(grep -c 'class="travel"' templates/bridge.svg)" = 1000 ]

# The largest two again, in inches.
"$PROGRAM" dense --inches --out templates > report
[ "$(tail -n 1 report)" = "60000  24.409  25.020  25.630" ]
[ "$(grep -c 'class="fret"' templates/board.svg)" = 60000 ]

"$PROGRAM" fitted --inches --out templates > report
[ "$(grep -c ' 0.000  0.315$' report)" = 500 ]
[ "$(grep -c ' 0.315  0.000$' report)" = 500 ]

# One odd string splits all but the first two frets, into long pieces that are slow to fit.
awk 'BEGIN { for (i = 0; i < 60; i++) print "string", 900 + (i == 30) * 9 + i * i / 400, 1 }' > tied
printf 'nut-width 420\nheel-width 480\nequal 72\nfrets 144\ntolerance 0.2\n' >> tied
"$PROGRAM" tied --out templates > report
[ "$(tail -n 1 report | awk '{ print $1, NF }')" = "144 61" ]
grep -q '^Frets  *2 straight, 142 split$' report
