# Notes

## Open questions
None.

## Rules that must always hold
1. No fret, whole or split, puts a string further out of tune than I allowed.
2. Each string has exactly one fret position for each note that I asked for, with one piece of wire under it.
3. The gaps between the edges of the strings are equal at the nut, and no string touches another or hangs off the neck.
4. A fret isn't split if a playable straight one would do, and never into more pieces than it needs.
5. The templates are full size, and a fret that I cut on its line plays the pitch that the report says.
6. A wire that I cut to the listed length is never too short for its slot.
7. No slot crosses or touches another under the same string, or reaches the nut.
8. Every saddle is at the `bridge-spacing` that I gave, and can reach its cross within its travel.
9. `--inches` changes only how lengths are shown. The same designs are accepted, and every slot, notch and saddle is drawn in the same place.
10. Every string that I write is on the board, or the design is refused.
11. Following the fan never adds a piece, or raises the worst error.

## Other rules
README.md gives the main rules, and says what a string's *strip* and its *own place* are.

### The design
- A setting other than `string` can't be given twice.
- Lengths have at most six decimals, and are at most 100 m. Notes have to be at least 0.1 cent apart.
- The tolerance has to be under half of the scale's smallest step, so that a fret is nearer to its own note than to the next.
- `perpendicular` counts frets from the scale's root, whatever the strings are tuned to.

### The neck
- The nut is straight. Where the string lengths don't make an even fan, each saddle goes where its string's length puts it.
- The gaps at the nut are measured between the notches, square across the neck. On a slanted nut, the gaps between the strings themselves can differ a little: for example, by 0.06 mm on a 34 to 37 inch bass.
- Without `bridge-spacing`, the outer strings keep their margins at the last fret, and the board's edges run parallel to them. At the line between their saddles, the strings' centers are evenly spaced.
- With `bridge-spacing`, the saddles themselves are evenly spaced, even where an odd length puts one out of line. Each edge of the board runs from the nut's corner through a *heel point*, square across from its outer string's ideal point at the last fret. That's half the string's thickness plus `margin` further out, or half of `heel-width` from the center line if that's given.
- The end of the board follows the fan, `overhang` past the furthest tip of any slot.
- A slant is positive if the last string's end is nearer to the bridge.

### Frets
- Pitch errors come from geometry alone, and leave out a string's stiffness and stretch.
- A wire that strings share, even a whole straight fret, is playable only if it keeps two limits:
  - It leans no further than the nut or the bridge does, or 15° if both are squarer.
  - It keeps README.md's limit of a quarter of the way, in millimeters along both sides of each string's strip. The nut comes before fret 1, and the last fret has no such limit toward the bridge.
- A wire's line is the playable one whose worst pitch error is least, so a wire that's held back isn't split if it's still in tune.
- Of the splits with the fewest pieces, the one with the least worst error is used. A tie goes to the split whose pieces' leans add up to the least, where a piece's *lean* is the greatest angle between it and the own place of any string over it. If that ties too, each piece in turn, from string 1's side, takes as many strings as it can.
- A piece of a split fret ends in the middle of the gap between two strings, measured square across the neck. Pieces under different strings may meet end to end.
- Wire lengths are flat slot lengths, with nothing added for a radius or for trimming.
- A fret is *crowded* if it comes within 2 mm of the one before, or of the nut. That's the shortest distance between two slots under the same string.

### Saddles
- The report's Bridge row, the limit on a wire's lean, the strings' places over the board and the 1 mm from the board to a saddle all go by the saddles before setback, and not by a one-piece bridge's front stops.
- `setback 0` counts as a setting, so it brings the Saddles table. The bridge template only mentions setbacks above zero.
- A saddle may sit on a stop. A one-piece bridge isn't moved from its best place to clear the board.

### Rounding
- A pitch error is rounded to 0.001 cent before it's compared with the tolerance or with another. One that's equal to the tolerance is allowed.
- A piece's lean is measured to 0.0001°, and then rounded to a whole degree, with a half going up.
- These are measured to the nanometer before they're rounded or compared: a slot's length, a fret's distance from the nut, a saddle's room, a front stop's distance from the board, and any length that's shown in inches.
- A wire and the travel that a refusal asks for are rounded up, to 0.1 mm, or to 0.01 in with `--inches`. Each comes from its true length, so it can be a little shorter or longer in inches than it's listed in millimeters.

### Refusals
- A neck is refused if any two strings would touch, or one would hang over an edge at the nut.
- It's refused if a string or an edge would splay by 1 in 2 or more, or if the fan is so steep that frets would nearly run along one. So is an edge whose heel point isn't past the nut's corner.
- Then the end of the board is worked out, from playable wires, and the first of these reasons is given:
  1. The board would end within 1 mm of a saddle.
  2. A string would hang over an edge, anywhere up to the end of the board.
  3. The saddles' travel is too short.
  4. Setbacks would make two strings touch, as they run straight from their notches to their crosses.
  5. A front stop would be under 1 mm past the line of the board's end. That's measured parallel to the center line, even if the stop is further out than the board's corner.
  6. A string's own places at two frets would meet or cross, or one would meet the nut. Places that miss by any amount are only crowded, even if a drawing's 0.0001 mm can't show the gap.
- `--out` writes nothing if the design is refused, or if a file that it would replace holds a whole design or can't be read. One whose gauges lack their units counts as whole.
