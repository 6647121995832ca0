# Notes

## Open questions
- **Where are the neck's widths measured?** I took them to be at the nut and at the last fret, square across the neck. The spread of the strings at the bridge follows from them.
- **What gives way when the string lengths don't make an even fan?** I kept the nut straight, since it's one piece of bone, and let each saddle go where its string's length puts it.

## Rules that must always hold
1. No fret, whole or split, puts a string further out of tune than I allowed.
2. Each string has exactly one fret position for each note that I asked for, with one piece of wire under it.
3. The gaps between the edges of the strings are equal at the nut, and no string touches another or hangs off the neck.
4. A fret isn't split if a playable straight one would do, and never into more pieces than it needs.
5. The templates are full size, and a fret that I cut on its line plays the pitch that the report says.
6. A wire that I cut to the listed length is never too short for its slot.
