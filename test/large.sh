#!/bin/sh
# Runs the built program on far more strings, and far more frets, than any instrument has.
set -eu

awk 'BEGIN { for (i = 0; i < 60; i++) print "string", 900 + int(i * i / 36), 1 }' > wide
printf 'nut-width 420\nheel-width 480\nequal 72\nfrets 144\ntolerance 1\n' >> wide
"$PROGRAM" wide --out templates > report
[ "$(tail -n 1 report | awk '{ print $1, NF }')" = "144 61" ]
[ "$(grep -c 'class="notch"' templates/nut.svg)" = 60 ]

printf 'string 640 1\nstring auto 1\nstring 672 1\nnut-width 30\nheel-width 30\n' > dense
printf 'equal 12000\nfrets 60000\ntolerance 0\n' >> dense
"$PROGRAM" dense --out templates > report
[ "$(tail -n 1 report)" = "60000  620.00  635.50  651.00" ]
[ "$(grep -c 'class="fret"' templates/board.svg)" = 60000 ]

# Neighboring strings have notes at 19, 31 and 43 cents, and at 12, 24 and 43. Straight frets would
# be best at 15.5 and 27.5 cents, but are held back to about 15 and 28.
awk 'BEGIN { for (i = 0; i < 60; i++) print "string 900 1 open", i % 2 }' > held
printf 'nut-width 420\nheel-width 420\nnotes 19c 31c 43c\nfrets 144\ntolerance 5\n' >> held
"$PROGRAM" held --out templates > report
[ "$(grep -c 'class="fret"' templates/board.svg)" = 144 ]
[ "$(grep -c ' -4.008  +2.992$' report)" = 48 ]
[ "$(grep -c ' -3.008  +3.992$' report)" = 48 ]
