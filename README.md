# Fanned fretboard templates

Lays out a fretboard for any tuning system and any mix of string lengths. It fits a straight fret through each row of ideal stopping points, and splits a fret that would put a string too far out of tune. A wire that strings share may stray at most a quarter of the way toward the fret before or after, so slots never cut through each other. It prints each fret's position, wire length and pitch error, and draws full-size templates.

    stet build
    tmp/main examples/fanned-seven.txt                  # prints the report
    tmp/main examples/just-guitar.txt --out tmp/just    # and saves the templates
    tmp/main examples/fanned-seven.txt --inches         # gives the lengths in inches

| Template | Shows |
|-|-|
| board.svg | the outline, the slots to saw (split frets are red), and the wire lengths to cut |
| nut.svg | the nut from above, with a notch as wide as each string |
| bridge.svg | a cross at each set-back saddle, any travel and line of front stops, and the end of the board to line it up by |

Print them at 100%, and check the ruler on each. Saddles have no compensation but the setbacks that you give, so leave room to set the intonation.

A steep fan comes to a point beside its shortest string. If that's on the board, the frets would cross however they were split, so the design is refused. Use less margin, or closer lengths.

The exit code is 1 for a design that can't be built, 2 for a wrong command line, a design that can't be read or one that a template would replace, and 3 if output couldn't be written. The templates are replaced one at a time, so after exit code 3 the folder may hold old and new ones, until a run succeeds.

## A design

    title Tenor ukulele        # a word that starts with # begins a comment
    string 420   0.024in
    string auto  0.031in
    string auto  0.037in
    string 450   0.030in
    nut-width 36
    heel-width 48
    equal 19
    frets 28

Lengths are in millimeters, or in inches with `in`. Widths are measured square across the neck.

| Setting | Means | Default |
|-|-|-|
| `string LENGTH THICKNESS` | A string, treble side first (bass first for a left-handed neck). An inner string's length may be `auto`, which puts its saddle in line with the outer two. | two or more are needed |
| `string … open DEGREE` | The note of the scale that the open string is tuned to, where 0 is the root. Its frets go on up the scale from there. | 0 |
| `string … setback LENGTH` | The string's compensation, before or after `open`. It moves the saddle away from the nut, parallel to the center line, and changes nothing on the board. | 0 |
| `nut-width`, `heel-width` | The board's width at the nut, and at the last fret. | needed, but `bridge-spacing` can set the heel |
| `equal STEPS` | Equal steps of an octave, or of another interval, as in `equal 13 3/1`. | this or `notes` |
| `notes NOTE…` | Rising notes above the root, as ratios (`5/4`), equal steps (`7\12`) or cents (`350.5c`). The scale repeats from the last. | this or `equal` |
| `frets` | How many frets. | needed |
| `tolerance` | The pitch error that's allowed, in cents. | 2 |
| `perpendicular` | The fret where the fan is square to the neck. 0 is the nut. | at the pure fifth, or as `bridge-slant` turns it |
| `margin` | From each edge of the board to the edge of the nearest string. | 3 |
| `overhang` | How far the board goes past the last fret. | 10 |
| `bridge-spacing` | From one string's center to the next, at their saddles. | follows from `heel-width` |
| `bridge-travel` | How far each saddle can slide back from its front stop, parallel to the center line. | not checked |
| `bridge-slant` | The slant of a one-piece bridge's front stops, from -60 to 60 degrees. It's positive if the last string's is furthest from the nut. It needs both spacing and travel. | a separate unit for each string |

## Fitting a bridge

    tmp/main examples/one-piece-seven.txt --out tmp/seven

With `bridge-spacing`, the saddles are centered between the outer notches. The board's edges keep `margin` at the last fret, unless you give `heel-width`, and then the margins there are what's left. The report's Heel row has the width and the margins, string 1's first. A design is refused if a string would hang over an edge, even past the last fret.

With `bridge-travel` alone, each saddle is in the middle of its unit's travel. With `bridge-slant` too, the fan is turned so that the outer saddles lie at that slant before setback, unless you give `perpendicular`. The bridge goes where the least room that any saddle has is greatest. If they can't all reach, the design is refused, with the travel that it needs. It's also refused if a front stop would be under 1 mm past the end of the board.

With any of these settings, or a setback, the report's Saddles table gives each cross's place, from where the nut crosses the center line. Across is positive toward the last string. With travel, it adds each saddle's room forward and back.

## Inches

`--inches` gives every length in the report and on the templates in inches, with one more decimal than it has in millimeters. Wires are rounded up to 0.01 in, and their total is the sum of those listed. Each template's ruler is 4 inches long, and a refusal for too little `bridge-travel` asks for inches. Other messages stay as they are.

The option doesn't move anything on the board, or change how a design is read: a bare number there is still millimeters.

## What's proved, and what's tested

Proved, for every board that's built:
- The strings have the thicknesses, tunings and lengths of the design, as it was read.
- Each string has exactly one position at each fret that was asked for, and belongs to exactly one piece of that fret. The pieces are in order, and none is empty or goes past the last string.
- No slot crosses or touches another under the same string, or reaches the nut: on both sides of each string's strip of the board, each slot is past the nut and all of the earlier ones. That follows from the two checks below on a string's own places (see NOTES.md).
- The notches run from one margin to the other, each is as wide as its string, and the gaps between them are equal and above zero. That's measured square across the neck. On a slanted nut, the strings' own edges are a little off those of the notches (see NOTES.md).
- Given a slot's length to the nanometer, rounding it to a wire length never shortens it. It gives whole tenths of a millimeter, or hundredths of an inch with `--inches`, and adds less than one of those.
- With `bridge-travel`, no saddle's room forward or back is negative, and the two add up to that travel.

Given how far each cross is from a line at a one-piece bridge's slant, to the nanometer, it's proved that the front stops are put on one line, that no other place for it leaves more room for the saddle with the least, and that the travel is only found too short if no place would do. Measuring those distances, and drawing the stops, is only tested.

It's also proved that no file is written unless the board was built, and none without first checking that it isn't a design. Recognizing a design is only tested.

Checked on every run, and proved to hold for every board that comes out:
- Each position is where the line of its piece crosses its string, to the nanometer, and its pitch error is within the tolerance. A line that several strings would share is dropped if it's out of tune. If a line under one string ever missed its point, the program would stop before it wrote anything.
- Each string's own places are in order, past the nut. A design is refused if they aren't.
- No wire strays more than a quarter of the way from one of those places to the next. A line that would is dropped.

The proofs stop at floating point. They take the program's word for a note's ideal point, for a string's strip and its own places, for where a line crosses a string or a strip's side, and for an error in cents. They don't cover running a string through its notch, or turning a line into a slot or a drawing, and they don't say that any design is accepted.

Only tested:
- All of that geometry, the drawings and the report. src/workshop.tests measures the SVGs of generated fanned, tapered instruments, all of which have to be accepted, apart from some with huge margins. It compares the pitches that they'd play with the scale and the report, and checks the wires, the ends of the slots, that no slots touch, the notches, the saddles, the strings' labels, the margins at the last fret, the warning about crowded frets and the size of the page.
- That the saddles are at the bridge's spacing and slant, that a setback moves only its cross, and the heel's width and margins. Those instruments are measured with and without a bridge's settings, along with each saddle's travel and the travel that a refusal asks for. The front stops' 1 mm from the board is tested at its limit.
- That a fret is split only when it has to be, into the fewest pieces with the least error, and that no wire is too steep. This is compared with trying every split, on parallel strings, on those instruments and on scales whose frets hold each other back (src/splits.tests).
- That a design is refused for crossing frets only when no split would help, and after any other reason.
- That no string touches another or hangs off the board. Each design is checked for that, and refused if one would. The check is tested on a range of cramped necks, and at its limits for a bridge's spacing, a setback and a narrow heel.
- Showing lengths in inches. Generated instruments are printed in both units, to check that only the ruler's lines differ, that each listed wire fills its slot and is on the board's template, and that the travel that a refusal asks for is just enough. The other numbers, the captions and the ruler are checked on examples.
- Reading the design, and that odd input doesn't crash it.
