# Notes

## Open questions
None.

## Rules that must always hold
1. No fret, whole or split, puts a string further out of tune than I allowed.
2. Each string has exactly one fret position for each note that I asked for, with one piece of wire under it.
3. The gaps between the edges of the strings are equal at the nut, and no string touches another or hangs off the neck.
4. A fret isn't split if a playable straight one would do, and never into more pieces than it needs.
5. The templates are full size, and a fret that I cut on its line plays the pitch that the report says.
6. A wire that I cut to the listed length is never too short for its slot.
7. No slot crosses or touches another under the same string, or reaches the nut.

## Other rules
- A string's *own place* at a fret is the slot that it gets if it has a piece to itself: through its ideal point, following the fan, from one side of its strip of the board to the other.
- A wire that strings share, even a whole straight fret, is playable only if it keeps two limits:
  - It leans no further than the nut or the bridge does, or 15° if both are squarer.
  - Under each of its strings, it strays at most a quarter of the way from the string's own place toward its own place at the fret before, or at the fret after. That's measured in millimeters along both sides of the strip. The nut comes before fret 1, and the last fret has no such limit toward the bridge.
- A wire's line is the playable one whose worst pitch error is least, so a wire that's held back isn't split if it's still in tune. Of the splits with the fewest pieces, the one with the least worst error is used.
- Pitch errors are rounded to 0.001 cent before they're compared with the tolerance, and an error equal to it is allowed. They come from geometry alone, and leave out a string's stiffness and stretch.
- The tolerance has to be under half of the scale's smallest step, so that a fret is nearer to its own note than to the next.
- Notes have to be at least 0.1 cent apart. Lengths have at most six decimals, and are at most 100 m.
- A setting other than `string` can't be given twice.
- The nut is straight. Where the string lengths don't make an even fan, each saddle goes where its string's length puts it.
- The gaps at the nut are measured between the notches, square across the neck, with each notch as wide as its string. On a slanted nut, the gaps between the strings themselves can differ a little: 0.06 mm on a 34 to 37 inch bass.
- The outer strings keep their margins at the last fret. At the line between their saddles, the strings' centers are evenly spaced.
- `perpendicular` counts frets from the scale's root, whatever the strings are tuned to.
- A piece of a split fret ends in the middle of the gap between two strings, measured square across the neck. Pieces under different strings may meet end to end.
- Wire lengths are flat slot lengths, rounded up to 0.1 mm, with nothing added for a radius or for trimming.
- The end of the board follows the fan, `overhang` past the furthest tip of any slot.
- A slant is positive if the last string's end is nearer to the bridge.
- A fret that comes within 2 mm of the one before, or of the nut, gets a warning in the report, and is still drawn. That's the shortest distance between two slots under the same string.
- A design is refused if any two strings would touch, if one would hang over the edge of the board, if the board would end within 1 mm of a saddle, if a string would splay by 1 in 2 or more, or if the fan is so steep that frets would nearly run along the strings.
- If there's no other reason, a design is refused if a string's own places at two frets would meet or cross, or one would meet the nut. The end of the board is worked out first, from playable wires. Places that miss by any amount are only crowded, even if a drawing's 0.0001 mm can't show the gap.
- `--out` makes its folder and replaces the three templates one at a time, with no journal. It writes nothing if the design is refused, or if a file that it would replace holds a whole design or can't be read.
