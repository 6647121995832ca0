# Fanned fretboard templates

This program is for a maker who is building a fretted instrument whose strings have different lengths, so that its frets fan out. You give it the strings, the widths of the neck and the notes of any scale. It prints each fret's position, wire length and pitch error, and draws full-size templates for the board, the nut and the bridge.

It fits a straight fret through each row of ideal stopping points. If that would put a string too far out of tune, it splits the fret into as few pieces as it can. Of equally good splits, it uses the one whose pieces follow the fan best. A wire that strings share may stray at most a quarter of the way toward the fret before or after, so slots never cut through each other.

## An example

A design is a text file. This one is examples/fanned-seven.txt, where `auto` puts a string's saddle in line with the outer two.

    title Seven-string guitar, 25.5 to 27 inches

    #      length  thickness
    string 25.5in  0.010in
    string auto    0.013in
    string auto    0.017in
    string auto    0.026in
    string auto    0.036in
    string auto    0.046in
    string 27in    0.059in

    nut-width 48
    heel-width 66

    equal 12
    frets 24
    perpendicular 7
    tolerance 1

From the top of the project, build the program and run it on that design:

    stet build
    tmp/main examples/fanned-seven.txt --out tmp/seven

It prints a report, which starts like this:

    Seven-string guitar, 25.5 to 27 inches

    Frets        24 straight, 0 split
    Worst error  0.729 cents, of 1.000 allowed
    Fret wire    1448.8 mm, with nothing added for trimming
    Nut          slants -17.1°, with 6.124 mm between strings
    Bridge       slants 21.3°, with the outer strings 65.12 mm apart

    Strings, in mm. A notch's center is measured square from string 1's edge of the nut.
    string  length  thickness   notch
         1  647.70      0.254   3.127
         2  653.85      0.330   9.543
         3  660.06      0.432  16.048
         4  666.34      0.660  22.717
         5  672.73      0.914  29.628
         6  679.21      1.168  36.794
         7  685.80      1.499  44.251

    Each wire to cut, in mm, and its pitch error on each string, in cents (+ is sharp).
    fret  wire   slant       1       2       3       4       5       6       7
       1  50.9  -13.9°  +0.076  +0.006  -0.049  -0.076  -0.065  -0.016  +0.076
       2  51.6  -11.0°  +0.143  +0.011  -0.091  -0.143  -0.124  -0.031  +0.143

The report goes on to list the other wires, and then each fret's distance from the nut along each string. The program also saves three templates in tmp/seven.

| Template | Shows |
|-|-|
| board.svg | the outline, the slots to saw (split frets are red), and the wire lengths to cut |
| nut.svg | the nut from above, with a notch for each string |
| bridge.svg | a cross at each set-back saddle, any travel and line of front stops, and the end of the board to line it up by |

Leave out `--out` to get only the report, and add `--inches` to see the lengths in inches. To read a design from standard input, give `-` as its name. examples/just-guitar.txt is a design whose frets are split.

## Before you cut

- **Print the templates at 100%, and check the ruler on each.** board.svg is one large sheet, and isn't divided into pages.
- **Leave room to set the intonation.** Saddles have no compensation but the setbacks that you give.
- **On a slanted nut, a drawn notch isn't exactly as wide as its string.** It's the string's thickness across the neck at the nut's face, but not between its walls. On a fanned bass, a notch for a 1.143 mm string can be 1.127 mm, or 1.094 mm if the nut is steep. The gaps between the strings themselves differ a little too. NOTES.md's 0.06 mm is an example of that, and not a limit.
- **Read the report for crowded frets.** Frets that are too close to saw are still drawn. Only the report warns of them, and the templates don't.
- **Check the margins in the report's Heel row,** if you give both `bridge-spacing` and `heel-width`. Nothing warns of a tiny margin there.

## Saving, and exit codes

`--out` makes its folder, and replaces the three templates there one at a time.

- It won't replace a whole design, but it does replace an unfinished design that has a template's name.
- Two runs that save to one folder at once can leave templates from both designs, and both exit with 0.
- After exit code 3, the folder may hold old and new templates, until a run succeeds.

The exit code is 1 for a design that can't be built. It's 2 for a wrong command line, a design that can't be read or one that a template would replace, and 3 if output couldn't be written.

## Writing a design

A design has one setting on each line, and a word that starts with `#` begins a comment.

Lengths are in millimeters, or in inches with `in`. A thickness under 0.15 needs its unit, as in `0.010in` or `0.1mm`, so that a gauge from a packet isn't taken for millimeters. Widths are measured square across the neck.

A line ends at LF, CR LF, a lone CR, a vertical tab, a form feed, U+0085, U+2028 or U+2029, in any mix. Each counts once in a message's line number.

| Setting | Means | Default |
|-|-|-|
| `string LENGTH THICKNESS` | A string, treble side first (bass first for a left-handed neck). An inner string's length may be `auto`, which puts its saddle in line with the outer two. | two or more are needed |
| `string … open DEGREE` | The note of the scale that the open string is tuned to, where 0 is the root. Its frets go on up the scale from there. | 0 |
| `string … setback LENGTH` | The string's compensation, before or after `open`. It moves the saddle away from the nut, parallel to the center line, and changes nothing on the board. | 0 |
| `nut-width`, `heel-width` | The board's width at the nut, and at the last fret. | needed, but `bridge-spacing` can set the heel |
| `equal STEPS` | Equal steps of an octave, or of another interval, as in `equal 13 3/1`. | this or `notes` |
| `notes NOTE…` | Rising notes above the root, as ratios (`5/4`), equal steps (`7\12`) or cents (`350.5c`). The scale repeats from the last. | this or `equal` |
| `frets` | How many frets. | needed |
| `tolerance` | The pitch error that's allowed, in cents. | 2 |
| `perpendicular` | The fret where the fan is square to the neck. 0 is the nut. | at the pure fifth, or as `bridge-slant` turns it |
| `margin` | From each edge of the board to the edge of the nearest string. | 3 |
| `overhang` | How far the board goes past the last fret. | 10 |
| `bridge-spacing` | From one string's center to the next, at their saddles. | follows from `heel-width` |
| `bridge-travel` | How far each saddle can slide back from its front stop, parallel to the center line. | not checked |
| `bridge-slant` | The slant of a one-piece bridge's front stops, from -60 to 60 degrees. It's positive if the last string's is furthest from the nut. It needs both spacing and travel. | a separate unit for each string |

A steep fan comes to a point beside its shortest string. If that's on the board, the frets would cross however they were split, so the design is refused. Use less margin, or closer lengths.

## Fitting a bridge

You can fit the neck to a bridge that you already have, as examples/one-piece-seven.txt does.

With `bridge-spacing`, the saddles are centered between the outer notches. The board's edges keep `margin` at the last fret, unless you give `heel-width`, and then the margins there are what's left. The report's Heel row has the width and the margins, string 1's first. A design is refused if a string would hang over an edge, even past the last fret.

With `bridge-travel` alone, each saddle is in the middle of its unit's travel. With `bridge-slant` too, the fan is turned so that the outer saddles lie at that slant before setback, unless you give `perpendicular`. The bridge goes where the least room that any saddle has is greatest. If they can't all reach, the design is refused, with the travel that it needs. It's also refused if a front stop would be under 1 mm past the end of the board.

With any of these settings, or a setback, the report's Saddles table gives each cross's place, from where the nut crosses the center line. Across is positive toward the last string. With travel, it adds each saddle's room forward and back.

## Inches

`--inches` gives every length in the report and on the templates in inches, with one more decimal than it has in millimeters. Wires are rounded up to 0.01 in, and their total is the sum of those listed. Each template's ruler is 4 inches long, and a refusal for too little `bridge-travel` asks for inches. Other messages are the same in both units.

In either unit, a slot that's exactly a whole number of tenths of a millimeter, or hundredths of an inch, gets a wire of just that length. Where a length is rounded to the nearest, one that's exactly halfway goes away from zero.

The option doesn't move anything on the board, or change how a design is read: a bare number there is still millimeters.

## What's proved, and what's tested

The proofs are about the board that the program works out: its notches, its frets and the order of its slots. The geometry under them, the report and the drawings are only tested. `stet prove` checks the proofs, and `stet test --scripts` runs the tests.

Two terms come up below. A string's *strip* is the part of the board under it, out to the middle of each gap or to the board's edge. Its *own place* at a fret is the slot that it would get if it had a piece of wire to itself, which goes through its ideal point and follows the fan.

### Proved for every board that's built

- **Strings.** They have the thicknesses, tunings and given lengths that were read from the design.
- **Notches.** They run exactly from one margin to the other. Measured square across the neck, each is as wide as its string, and the gaps between them are equal and above zero.
- **Frets.** Each string has exactly one position at each fret that was asked for, and belongs to exactly one piece of that fret. The pieces are in order, and none is empty or goes past the last string.
- **Slots.** No slot crosses or touches another under the same string, or reaches the nut. That follows from the checks on *order* and *straying* below. Slots may still be too close to saw.
- **Saddles.** With `bridge-travel`, no saddle's room forward or back is negative, and the two add up to that travel.

### Checked on every run

The program checks these as it works, and it's proved that no board comes out without them.

- **Pitch.** Each position is where its wire's line crosses its string, and its pitch error is within the tolerance. Strings don't share a wire that would be out of tune. If a wire under one string ever missed its point, the program would stop before it wrote anything.
- **Order.** Each string's own places are in order, past the nut. A design is refused if they aren't.
- **Straying.** On both sides of a string's strip, no wire strays more than a quarter of the way from the string's own place toward the one before or after. Strings don't share a wire that would.
- **Following the fan.** Moving a fret's splits to follow the fan never adds a piece, or raises the worst error.

### Proved for one step alone

What goes into each of these steps, and showing what comes out, is only tested.

- **Rounding a wire.** It's never shorter than the slot's measured length. It's whole tenths of a millimeter, or hundredths of an inch with `--inches`, with less than one of those to spare.
- **Placing a one-piece bridge.** Its front stops are put on one line, where the saddle with the least room has as much as it can. The travel is only found too short if no place for that line would do.
- **Saving.** No file is written unless the board was built, and none without first checking whether it's a design. Recognizing a design is only tested.

### Only tested

The geometry is done in floating point, and the proofs take the program's word for it. That includes an `auto` length, a note's ideal point, a string's strip and own places, where two lines cross, and an error in cents. Nor do the proofs say that a string runs through its notch, that the report and the templates show the board that was built, or that any design is accepted.

- **The templates and the report.** The tests in src/workshop measure the SVGs of generated fanned, tapered instruments, and compare the pitches that they'd play with the scale and the report. They also check the wires, slots, notches, margins, labels and page sizes, and the warning about crowded frets. Every instrument has to be accepted, apart from some with huge margins.
- **Fitting a bridge.** The same instruments check the saddles' spacing, slant, setbacks and travel, the heel's width and margins, and the travel that a refusal asks for. The front stops' 1 mm from the board is tested at its limit.
- **The best split.** A fret is split only when it has to be, into the fewest pieces with the least error, and no wire is too steep. src/splits.tests compares that with trying every split. src/lean.tests checks that a tie goes to the split that leans least from the fan, on up to twelve strings.
- **Refusals.** A design is refused if a string would touch another or hang off the board, which is tested on cramped necks and at the limits. It's refused for crossing frets only when no split would help, and after any other reason.
- **Inches.** Generated instruments are printed in both units, to check that only the ruler's lines differ, that each wire fills its slot, and that the travel that a refusal asks for is just enough. The other numbers, the captions and the ruler are checked on examples.
- **Last digits.** src/exact.tests compares the wires, the report and the labels with whole-number arithmetic, on necks whose lengths follow exactly from the design.
- **Reading a design.** Generated designs check that no mix of line endings loses a string, that a small thickness needs its unit, and that damaged input doesn't crash the program.
