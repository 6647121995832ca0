# Fanned fretboard templates

Lays out a fretboard for any tuning system and any mix of string lengths. It fits a straight fret through each row of ideal stopping points, and splits a fret that would put a string too far out of tune. A wire that strings share may stray at most a quarter of the way toward the fret before or after, so slots never cut through each other. It prints each fret's position, wire length and pitch error, and draws full-size templates.

    stet build
    tmp/main examples/fanned-seven.txt                  # prints the report
    tmp/main examples/just-guitar.txt --out tmp/just    # and saves the templates

| Template | Shows |
|-|-|
| board.svg | the outline, the slots to saw (split frets are red), and the wire lengths to cut |
| nut.svg | the nut from above, with a notch as wide as each string |
| bridge.svg | a cross at each saddle, and the end of the board to line it up by |

Print them at 100%, and check the ruler on each. Saddles have no compensation, so leave room to set the intonation.

A steep fan comes to a point beside its shortest string. If that's on the board, the frets would cross however they were split, so the design is refused. Use less margin, or closer lengths.

The exit code is 1 for a design that can't be built, 2 for a wrong command line, a design that can't be read or one that a template would replace, and 3 if output couldn't be written. The templates are replaced one at a time, so after exit code 3 the folder may hold old and new ones, until a run succeeds.

## A design

    title Tenor ukulele        # a word that starts with # begins a comment
    string 420   0.024in
    string auto  0.031in
    string auto  0.037in
    string 450   0.030in
    nut-width 36
    heel-width 48
    equal 19
    frets 28

Lengths are in millimeters, or in inches with `in`. Widths are measured square across the neck.

| Setting | Means | Default |
|-|-|-|
| `string LENGTH THICKNESS` | A string, treble side first (bass first for a left-handed neck). An inner string's length may be `auto`, which puts its saddle in line with the outer two. | two or more are needed |
| `string … open DEGREE` | The note of the scale that the open string is tuned to, where 0 is the root. Its frets go on up the scale from there. | 0 |
| `nut-width`, `heel-width` | The board's width at the nut, and at the last fret. | needed |
| `equal STEPS` | Equal steps of an octave, or of another interval, as in `equal 13 3/1`. | this or `notes` |
| `notes NOTE…` | Rising notes above the root, as ratios (`5/4`), equal steps (`7\12`) or cents (`350.5c`). The scale repeats from the last. | this or `equal` |
| `frets` | How many frets. | needed |
| `tolerance` | The pitch error that's allowed, in cents. | 2 |
| `perpendicular` | The fret where the fan is square to the neck. 0 is the nut. | at the pure fifth |
| `margin` | From each edge of the board to the edge of the nearest string. | 3 |
| `overhang` | How far the board goes past the last fret. | 10 |

## What's proved, and what's tested

Proved, for every board that's built:
- The strings have the thicknesses, tunings and lengths of the design, as it was read.
- Each string has exactly one position at each fret that was asked for, and belongs to exactly one piece of that fret. The pieces are in order, and none is empty or goes past the last string.
- No slot crosses or touches another under the same string, or reaches the nut: on both sides of each string's strip of the board, each slot is past the nut and all of the earlier ones. That follows from the two checks below on a string's own places (see NOTES.md).
- The notches run from one margin to the other, each is as wide as its string, and the gaps between them are equal and above zero. That's measured square across the neck. On a slanted nut, the strings' own edges are a little off those of the notches (see NOTES.md).
- Given a slot's length to the nanometer, rounding it to a wire length never shortens it, and adds under 0.1 mm.

It's also proved that no file is written unless the board was built, and none without first checking that it isn't a design. Recognizing a design is only tested.

Checked on every run, and proved to hold for every board that comes out:
- Each position is where the line of its piece crosses its string, to the nanometer, and its pitch error is within the tolerance. A line that several strings would share is dropped if it's out of tune. If a line under one string ever missed its point, the program would stop before it wrote anything.
- Each string's own places are in order, past the nut. A design is refused if they aren't.
- No wire strays more than a quarter of the way from one of those places to the next. A line that would is dropped.

The proofs stop at floating point. They take the program's word for a note's ideal point, for a string's strip and its own places, for where a line crosses a string or a strip's side, and for an error in cents. They don't cover running a string through its notch, or turning a line into a slot or a drawing, and they don't say that any design is accepted.

Only tested:
- All of that geometry, the drawings and the report. src/workshop.tests measures the SVGs of generated fanned, tapered instruments, all of which have to be accepted, apart from some with huge margins. It compares the pitches that they'd play with the scale and the report, and checks the wires, the ends of the slots, that no slots touch, the notches, the saddles, the strings' labels, the margins at the last fret, the warning about crowded frets and the size of the page.
- That a fret is split only when it has to be, into the fewest pieces with the least error, and that no wire is too steep. This is compared with trying every split, on parallel strings, on those instruments and on scales whose frets hold each other back (src/splits.tests).
- That a design is refused for crossing frets only when no split would help, and after any other reason.
- That no string touches another or hangs off the board. Each design is checked for that, and refused if one would. The check is tested on a range of cramped necks.
- Reading the design, and that odd input doesn't crash it.
