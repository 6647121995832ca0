# Notes

## Open questions
- **Where are the neck's widths measured?** I took them to be at the nut and at the last fret, square across the neck. The spread of the strings at the bridge follows from them.
- **What gives way when the string lengths don't make an even fan?** I kept the nut straight, since it's one piece of bone, and let each saddle go where its string's length puts it.
- **How steep may a fret be?** Any two points have a line through them, so with no limit a split fret would be a zigzag that can't be played. I let no wire that's shared by two strings lean further than the nut or the bridge does, or 15° if both are squarer. So a fret is also split if only a steeper line would be in tune.
- **How are the gaps measured on a slanted nut?** I made the gaps between the notches equal, with each notch as wide as its string, square across the neck. A string that splays covers a little more or less of a slanted nut than that. On a 34 to 37 inch bass that's square at the 12th fret, the gaps between the strings themselves differ by 0.06 mm, a notch is drawn up to 0.06 mm off the width on its label, and a margin is up to 0.09 mm off. A design is refused if that uses up a gap or a margin. The alternative is to allow for each string's splay, and then the equal gaps could only be tested.
- **What should happen when two slots cross?** A piece may lean against the fan, so in a dense scale, such as Partch's 43 notes on a 25 to 27 inch guitar, it can cut through the fret before. Rarely, a first fret's piece runs into the nut. Those are drawn, with the same warning as any crowded fret. The alternatives are to refuse the design, or to keep each piece near the fan's own slant, which takes more pieces.
- **Should the three templates be replaced together?** Each is saved whole, but a run that's killed or fails partway can leave a new board.svg beside an old nut.svg. The alternative is a journal in the folder, which the next run would use to put that right.

## Rules that must always hold
1. No fret, whole or split, puts a string further out of tune than I allowed.
2. Each string has exactly one fret position for each note that I asked for, with one piece of wire under it.
3. The gaps between the edges of the strings are equal at the nut, and no string touches another or hangs off the neck.
4. A fret isn't split if a playable straight one would do, and never into more pieces than it needs.
5. The templates are full size, and a fret that I cut on its line plays the pitch that the report says.
6. A wire that I cut to the listed length is never too short for its slot.

## Other rules
- A fret's line is the one whose worst pitch error is least. Of the splits with the fewest pieces, the one with the least worst error is used.
- Pitch errors are rounded to 0.001 cent before they're compared with the tolerance, and an error equal to it is allowed. They come from geometry alone, and leave out a string's stiffness and stretch.
- The tolerance has to be under half of the scale's smallest step, so that a fret is nearer to its own note than to the next.
- Notes have to be at least 0.1 cent apart. Lengths have at most six decimals, and are at most 100 m.
- A setting other than `string` can't be given twice.
- The outer strings keep their margins at the last fret. At the line between their saddles, the strings' centers are evenly spaced.
- `perpendicular` counts frets from the scale's root, whatever the strings are tuned to.
- A piece of a split fret ends in the middle of the gap between two strings, measured square across the neck. A piece under just one string follows the fan.
- Wire lengths are flat slot lengths, rounded up to 0.1 mm, with nothing added for a radius or for trimming.
- The end of the board follows the fan, `overhang` past the furthest tip of any slot.
- A slant is positive if the last string's end is nearer to the bridge.
- A fret that comes within 2 mm of the one before, or of the nut, gets a warning in the report, and is still drawn. That's the shortest distance between two slots under the same string.
- A design is refused if any two strings would touch, if one would hang over the edge of the board, if the board would end within 1 mm of a saddle, if a string would splay by 1 in 2 or more, or if the fan is so steep that frets would nearly run along the strings.
- `--out` makes its folder and replaces the three templates one at a time. It writes nothing if the design is refused, or if a file that it would replace holds a whole design or can't be read.
