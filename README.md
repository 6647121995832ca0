# Fanned fretboard templates

Lays out a fretboard for any tuning system and any mix of string lengths. It fits a straight fret through each row of ideal stopping points, and splits a fret that would put a string too far out of tune. A wire that strings share may stray at most a quarter of the way toward the fret before or after, so slots never cut through each other. Of equally good splits, it uses the one whose pieces follow the fan best. It prints each fret's position, wire length and pitch error, and draws full-size templates.

    stet build
    tmp/main examples/fanned-seven.txt                  # prints the report
    tmp/main examples/just-guitar.txt --out tmp/just    # and saves the templates
    tmp/main examples/fanned-seven.txt --inches         # gives the lengths in inches

| Template | Shows |
|-|-|
| board.svg | the outline, the slots to saw (split frets are red), and the wire lengths to cut |
| nut.svg | the nut from above, with a notch as wide as each string |
| bridge.svg | a cross at each set-back saddle, any travel and line of front stops, and the end of the board to line it up by |

Print them at 100%, and check the ruler on each. Saddles have no compensation but the setbacks that you give, so leave room to set the intonation.

A steep fan comes to a point beside its shortest string. If that's on the board, the frets would cross however they were split, so the design is refused. Use less margin, or closer lengths.

The exit code is 1 for a design that can't be built, 2 for a wrong command line, a design that can't be read or one that a template would replace, and 3 if output couldn't be written. The templates are replaced one at a time, so after exit code 3 the folder may hold old and new ones, until a run succeeds.

## A design

    title Tenor ukulele        # a word that starts with # begins a comment
    string 420   0.024in
    string auto  0.031in
    string auto  0.037in
    string 450   0.030in
    nut-width 36
    heel-width 48
    equal 19
    frets 28

Lengths are in millimeters, or in inches with `in`. A thickness under 0.15 needs its unit, as in `0.010in` or `0.1mm`, so that a gauge from a packet isn't taken for millimeters. Widths are measured square across the neck.

A line ends at LF, CR LF, a lone CR, a vertical tab, a form feed, U+0085, U+2028 or U+2029, in any mix. Each counts once in a message's line number.

| Setting | Means | Default |
|-|-|-|
| `string LENGTH THICKNESS` | A string, treble side first (bass first for a left-handed neck). An inner string's length may be `auto`, which puts its saddle in line with the outer two. | two or more are needed |
| `string … open DEGREE` | The note of the scale that the open string is tuned to, where 0 is the root. Its frets go on up the scale from there. | 0 |
| `string … setback LENGTH` | The string's compensation, before or after `open`. It moves the saddle away from the nut, parallel to the center line, and changes nothing on the board. | 0 |
| `nut-width`, `heel-width` | The board's width at the nut, and at the last fret. | needed, but `bridge-spacing` can set the heel |
| `equal STEPS` | Equal steps of an octave, or of another interval, as in `equal 13 3/1`. | this or `notes` |
| `notes NOTE…` | Rising notes above the root, as ratios (`5/4`), equal steps (`7\12`) or cents (`350.5c`). The scale repeats from the last. | this or `equal` |
| `frets` | How many frets. | needed |
| `tolerance` | The pitch error that's allowed, in cents. | 2 |
| `perpendicular` | The fret where the fan is square to the neck. 0 is the nut. | at the pure fifth, or as `bridge-slant` turns it |
| `margin` | From each edge of the board to the edge of the nearest string. | 3 |
| `overhang` | How far the board goes past the last fret. | 10 |
| `bridge-spacing` | From one string's center to the next, at their saddles. | follows from `heel-width` |
| `bridge-travel` | How far each saddle can slide back from its front stop, parallel to the center line. | not checked |
| `bridge-slant` | The slant of a one-piece bridge's front stops, from -60 to 60 degrees. It's positive if the last string's is furthest from the nut. It needs both spacing and travel. | a separate unit for each string |

## Fitting a bridge

    tmp/main examples/one-piece-seven.txt --out tmp/seven

With `bridge-spacing`, the saddles are centered between the outer notches. The board's edges keep `margin` at the last fret, unless you give `heel-width`, and then the margins there are what's left. The report's Heel row has the width and the margins, string 1's first. A design is refused if a string would hang over an edge, even past the last fret.

With `bridge-travel` alone, each saddle is in the middle of its unit's travel. With `bridge-slant` too, the fan is turned so that the outer saddles lie at that slant before setback, unless you give `perpendicular`. The bridge goes where the least room that any saddle has is greatest. If they can't all reach, the design is refused, with the travel that it needs. It's also refused if a front stop would be under 1 mm past the end of the board.

With any of these settings, or a setback, the report's Saddles table gives each cross's place, from where the nut crosses the center line. Across is positive toward the last string. With travel, it adds each saddle's room forward and back.

## Inches

`--inches` gives every length in the report and on the templates in inches, with one more decimal than it has in millimeters. Wires are rounded up to 0.01 in, and their total is the sum of those listed. Each template's ruler is 4 inches long, and a refusal for too little `bridge-travel` asks for inches. Other messages stay as they are.

In either unit, a slot that's exactly a whole number of tenths of a millimeter, or hundredths of an inch, gets a wire of just that length. Where a length is rounded to the nearest, one that's exactly halfway goes away from zero.

The option doesn't move anything on the board, or change how a design is read: a bare number there is still millimeters.

## What's proved, and what's tested

Here, a string's *strip* is the part of the board under it, out to the middle of each gap or to the board's edge. Its *own place* at a fret is the slot that it would get if it had a piece of wire to itself.

Proved, for every board that's built:
- The strings have the thicknesses, tunings and lengths that were read from the design. Working out an `auto` length is only tested.
- Each string has exactly one position at each fret that was asked for, and belongs to exactly one piece of that fret. The pieces are in order, and none is empty or goes past the last string.
- No slot crosses or touches another under the same string, or reaches the nut. That follows from the last two checks below. Slots may still be too close to saw, and the report's warning about that is only tested.
- The notches run exactly from one margin to the other, each is as wide as its string, and the gaps between them are equal and above zero. That's measured square across the neck. On a slanted nut, the gaps between the strings themselves can differ a little (see NOTES.md).
- With `bridge-travel`, no saddle's room forward or back is negative, and the two add up to that travel.

Checked on every run, and proved to hold for every board that comes out:
- Each position is where the line of its wire crosses its string, and its pitch error is within the tolerance. Strings don't share a wire that would be out of tune. If a wire under one string ever missed its point, the program would stop before it wrote anything.
- Each string's own places are in order, past the nut. A design is refused if they aren't.
- On both sides of a string's strip, no wire strays more than a quarter of the way from the string's own place toward the one before or after. Strings don't share a wire that would.
- Moving a fret's splits to follow the fan never adds a piece, or raises the worst error.

Two steps are proved on their own. Measuring the lengths that go into them, and listing or drawing their answers, is only tested.
- Rounding a slot's length to a wire's never shortens it. It gives whole tenths of a millimeter, or hundredths of an inch with `--inches`, and adds less than one of those.
- A one-piece bridge's front stops are put on one line, where the saddle with the least room has as much as it can. The travel is only found too short if no place for that line would do.

It's also proved that no file is written unless the board was built, and none without first checking that it isn't a design. Recognizing a design is only tested.

The proofs don't cover the geometry, which is done in floating point. They take the program's word for a note's ideal point, for a string's strip and its own places, for where two lines cross, and for an error in cents. They don't say that a string runs through its notch, that the report and the templates show the board that was built, or that any design is accepted.

Only tested:
- All of that geometry, the drawings and the report. The tests in src/workshop measure the SVGs of generated fanned, tapered instruments, all of which have to be accepted, apart from some with huge margins. They compare the pitches that they'd play with the scale and the report, and check the wires, the ends of the slots, that no slots touch, the notches, the saddles, the strings' labels, the margins at the last fret, the warning about crowded frets and the size of the page.
- That the saddles are at the bridge's spacing and slant, that a setback moves only its cross, and the heel's width and margins. Those instruments are measured with and without a bridge's settings, along with each saddle's travel and the travel that a refusal asks for. The front stops' 1 mm from the board is tested at its limit.
- That a fret is split only when it has to be, into the fewest pieces with the least error, and that no wire is too steep. This is compared with trying every split, on parallel strings, on those instruments and on scales whose frets hold each other back (src/splits.tests).
- That a tie between splits goes to the one that leans least from the fan. This is compared with ranking every split, on up to twelve strings (src/lean.tests).
- That a design is refused for crossing frets only when no split would help, and after any other reason.
- That no string touches another or hangs off the board. Each design is checked for that, and refused if one would. The check is tested on a range of cramped necks, and at its limits for a bridge's spacing, a setback and a narrow heel.
- Showing lengths in inches. Generated instruments are printed in both units, to check that only the ruler's lines differ, that each listed wire fills its slot and is on the board's template, and that the travel that a refusal asks for is just enough. The other numbers, the captions and the ruler are checked on examples.
- Last digits. On generated necks whose lengths follow exactly from the design, the wires, the report and the labels are compared with whole-number arithmetic, in both units (src/exact.tests).
- Reading the design, and that odd input doesn't crash it. That no string is lost is tested with generated mixes of line endings, and the limit on a thickness with no unit with generated numbers.
