# Notes

## Open questions
None.

## Rules that must always hold
1. No fret, whole or split, puts a string further out of tune than I allowed.
2. Each string has exactly one fret position for each note that I asked for, with one piece of wire under it.
3. The gaps between the edges of the strings are equal at the nut, and no string touches another or hangs off the neck.
4. A fret isn't split if a playable straight one would do, and never into more pieces than it needs.
5. The templates are full size, and a fret that I cut on its line plays the pitch that the report says.
6. A wire that I cut to the listed length is never too short for its slot.
7. No slot crosses or touches another under the same string, or reaches the nut.
8. Every saddle is at the `bridge-spacing` that I gave, and can reach its cross within its travel.
9. `--inches` changes only how lengths are shown. The same designs are accepted, and every slot, notch and saddle is drawn in the same place.
10. Every string that I write is on the board, or the design is refused.
11. Following the fan never adds a piece, or raises the worst error.

## Other rules
- A string's *own place* at a fret is the slot that it gets if it has a piece to itself: through its ideal point, following the fan, from one side of its strip of the board to the other.
- A wire that strings share, even a whole straight fret, is playable only if it keeps two limits:
  - It leans no further than the nut or the bridge does, or 15° if both are squarer.
  - Under each of its strings, it strays at most a quarter of the way from the string's own place toward its own place at the fret before, or at the fret after. That's measured in millimeters along both sides of the strip. The nut comes before fret 1, and the last fret has no such limit toward the bridge.
- A wire's line is the playable one whose worst pitch error is least, so a wire that's held back isn't split if it's still in tune.
- Of the splits with the fewest pieces, the one with the least worst error is used, to 0.001 cent. A tie goes to the split whose pieces' leans from the fan add up to the least. If that ties too, each piece in turn, from string 1's side, takes as many strings as it can.
- A piece's *lean from the fan* is the greatest angle between it and the own place of any string over it. That's measured to 0.0001°, and then rounded to a whole degree, with a half going up.
- Pitch errors are rounded to 0.001 cent before they're compared with the tolerance, and an error equal to it is allowed. They come from geometry alone, and leave out a string's stiffness and stretch.
- The tolerance has to be under half of the scale's smallest step, so that a fret is nearer to its own note than to the next.
- Notes have to be at least 0.1 cent apart. Lengths have at most six decimals, and are at most 100 m.
- A setting other than `string` can't be given twice.
- The nut is straight. Where the string lengths don't make an even fan, each saddle goes where its string's length puts it.
- The gaps at the nut are measured between the notches, square across the neck, with each notch as wide as its string. On a slanted nut, the gaps between the strings themselves can differ a little: 0.06 mm on a 34 to 37 inch bass.
- Without `bridge-spacing`, the outer strings keep their margins at the last fret, and the board's edges run parallel to them. At the line between their saddles, the strings' centers are evenly spaced.
- `perpendicular` counts frets from the scale's root, whatever the strings are tuned to.
- A piece of a split fret ends in the middle of the gap between two strings, measured square across the neck. Pieces under different strings may meet end to end.
- Wire lengths are flat slot lengths, measured to the nanometer and rounded up to 0.1 mm, or to 0.01 in with `--inches`, with nothing added for a radius or for trimming. A slot that's exactly a whole number of those gets just that length.
- Where a length is rounded to the nearest, in the report or a template's label, one that's exactly halfway goes away from zero. So 5.125 mm is 5.13 on one side of the center line and -5.13 on the other, and 3/16 in is 0.188 and -0.188. A fret's distance from the nut is measured to the nanometer first.
- The end of the board follows the fan, `overhang` past the furthest tip of any slot.
- A slant is positive if the last string's end is nearer to the bridge.
- A fret that comes within 2 mm of the one before, or of the nut, gets a warning in the report, and is still drawn. That's the shortest distance between two slots under the same string.
- A design is refused if any two strings would touch, if one would hang over the edge of the board, if the board would end within 1 mm of a saddle, if a string would splay by 1 in 2 or more, or if the fan is so steep that frets would nearly run along the strings.
- If there's no other reason, a design is refused if a string's own places at two frets would meet or cross, or one would meet the nut. The end of the board is worked out first, from playable wires. Places that miss by any amount are only crowded, even if a drawing's 0.0001 mm can't show the gap.
- `--out` makes its folder and replaces the three templates one at a time, with no journal. It writes nothing if the design is refused, or if a file that it would replace holds a whole design or can't be read. One whose gauges lack their units counts as whole.

### Fitting a bridge
- With `bridge-spacing`, the saddles themselves are evenly spaced, even where an odd length puts one out of line. They're centered midway between the outer notches' centers.
- Each edge of the board then runs from the nut's corner through a *heel point*, square across from its outer string's ideal point at the last fret. That's half the string's thickness plus `margin` further out, or half of `heel-width` from the center line if that's given.
- An edge is refused if it splays as a string may not: by 1 in 2 or more, or so that the fan's frets would nearly run along it. So is one whose heel point isn't past the nut's corner.
- A string may not hang over anywhere from the nut to the end of the board, so `overhang` counts.
- A setback moves only its saddle, parallel to the center line. The report's Bridge row, the limit on a wire's lean, the strings' places over the board and the 1 mm from the board to a saddle all go by the saddles before setback, and not by a one-piece bridge's front stops.
- A design is refused if its setbacks would make two strings touch, as they run straight from their notches to their crosses.
- `setback 0` counts as a setting, so it brings the Saddles table. The bridge template only mentions setbacks above zero.
- Each front stop has to be at least 1 mm past the line of the board's end, parallel to the center line, even if it's further out than the board's corner.
- A one-piece bridge is placed so that the least room that any saddle has, forward or back, is greatest. It isn't moved from there to clear the board.
- A saddle's room and a front stop's distance from the board are measured to the nanometer, and a saddle may sit on a stop. If the saddles can't all reach, the refusal gives the travel that's needed, rounded up to 0.1 mm, or to 0.01 in with `--inches`.
- Once the end of the board is known, the first of these reasons to refuse a design is given: the board reaches a saddle, a string hangs over, the travel is too short, setbacks make strings touch, a front stop is too near, frets cross.

### Inches
- A wire and the travel that's needed are rounded up from their true lengths, so either can be a little shorter or longer in inches than it's listed in millimeters.
- Any other length in inches is measured to the nanometer before it's rounded to the nearest.
- The title is printed as it's written, even if it says "mm".
