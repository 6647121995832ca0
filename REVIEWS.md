# Reviews

## 2027-01-08, at 36fa1fb
One small bug was found. Nothing was found that would put a fret out of tune, cut a wire short or crash the program.

### Bug: with `--inches`, saddles that mirror each other get different numbers
Run this with `--inches`:

    string 25in 0.012in
    string auto 0.012in
    string auto 0.012in
    string 25in 0.012in
    nut-width 1.625in
    margin 0.125in
    bridge-spacing 0.375in
    equal 12
    frets 2

- **Right answer:** the Saddles table's `across` is -0.563, -0.188, 0.188 and 0.563. The design is symmetric, so its saddles are 3/16 and 9/16 in either side of the center line. NOTES.md says that "3/16 in is 0.188 on one side of the center line and -0.188 on the other".
- **The program prints** -0.563, -0.188, **0.187** and **0.562**. With `nut-width 1.5in`, it prints -0.563, -0.188, **0.187** and 0.563, so the last two seem to be 0.376 in apart on a 0.375 in bridge. With `nut-width 1.75in`, all four are right.

That's 0.001 in, so it won't spoil a neck.

### Gaps for the owner to decide
These aren't counted as bugs.
- **A failed save can leave templates from two designs.** After one run, replace nut.svg with a folder, and run another design. It exits with 3 and says so, leaving the new board.svg beside the old bridge.svg. Only their titles, if they differ, say which is which.
- **Frets that are too close to saw are still drawn.** `notes 100c 100.1c 2` with `tolerance 0` puts two slots 0.04 mm apart on 650 mm strings. The report warns of it, but the template doesn't.
- **The strings' gaps on a slanted nut aren't quite equal,** though the notches' are. Take a five-string, 34 to 37 in bass, with 0.045 to 0.130 in strings, `nut-width 45` and `bridge-spacing 18`. Where the strings leave the nut, their gaps differ by 0.04 mm, or 0.07 mm with `perpendicular 12`, or 0.10 mm with `perpendicular 24`. NOTES.md's 0.06 mm isn't a limit.
- **An unfinished design with a template's name is replaced without warning.** A design with no `frets` line, saved as nut.svg in the `--out` folder, was lost. A whole one is safe.
- **An untapered neck's wires can be listed at two lengths.** Take four 25 in strings of 0.012, 0.012, 0.014 and 0.024 in, `nut-width 1.5in`, `heel-width 1.5in`, `equal 12` and `frets 14`. Frets 1 and 2 get 1.50 in (38.1 mm), and the rest get 1.51 in (38.2 mm). None is short. Mending it would change the output in millimeters, which the inches ticket said to keep.

### What was tried
- 8,000 random designs in both units, with equal and just scales, odd lengths, steep fans and every bridge setting. Both units accepted the same 6,794. A separate script measured their SVGs for pitch, one wire for each note, wire lengths, crossing slots, notches, saddles, travel and rulers, and compared the inches with the millimeters. A separate search found no split with fewer pieces or less error.
- 40,000 designs with up to three values made extreme or invalid. None crashed or hung. Each of 641 refusals for travel asked for enough, and 0.01 in less was too little. 1,500 bridges with just enough travel weren't refused for it.
- Misplaced and repeated options, titles with markup and control characters, the report piped back in, a full output, and links, folders, pipes and designs in a template's place.
- Each kind of template in inches, looked at in a browser.
- Size. 150,000 frets take 1 s. With 62 frets, many of them split into long pieces, 48 strings take 0.5 s, 100 take 6 s, and 200 take from 18 s to over 40 s. 1,000 strings in a just scale were stopped after 100 s. No real neck has that many.

## 2027-01-08, at 0274c7a: a second look
This looked where the review above didn't, and found no new bug.

The bug above is still there, and **it has a twin in millimeters**. Four 650 mm strings, each 0.5 mm thick, with the inner two `auto`, `nut-width 42` and `bridge-spacing 10.25`, get saddles at -15.38, -5.13, 5.12 and 15.37. No rule covers ties in millimeters, and the inches ticket said to keep that output, so it isn't counted.

### More gaps for the owner to decide
These aren't counted as bugs.
- **On a slanted nut, a drawn notch can be narrower than its string.** Its corners on the nut's face are the string's thickness apart across the neck, but its walls aren't. On the five-string bass above, with `perpendicular 7`, the notch labeled "1.143 wide" is 1.127 mm between its walls, and the one labeled "3.302 wide" is 3.344 mm. With `bridge-slant 0` and `bridge-travel 15` in place of `perpendicular`, they're 1.094 and 3.430 mm. That matters if a machine cuts the nut from nut.svg.
- **Templates from two designs can be mixed without exit code 3,** which is the only case that README.md warns of. Two designs saved to one folder at the same moment left a mixed set in 221 of 300 tries, and both runs always exited with 0. Interrupting a run can do it too. No file was ever damaged.
- **Gauges without their `in` are accepted with no warning.** Take it off the thicknesses in examples/fanned-seven.txt, and the nut is spaced for strings 0.010 to 0.059 mm thick. The real strings' gaps would run from 6.7 down to 5.7 mm. The report's "0.010" looks like the number on the packet.
- **A tie between splits can go to a piece that leans against the fan.** In examples/just-guitar.txt, fret 14 has a piece at -14.3°, beside others at 6.5° and 6.3°. With the strings listed bass first, all three pieces follow the fan, with the same worst error. So a left-handed neck needn't mirror the right-handed one: 2,191 of 3,837 random designs were split differently.
- **A margin at the heel can be nearly nothing.** A six-string, 25.5 to 26.5 in guitar, with 0.010 to 0.046 in strings, 24 frets, `nut-width 43`, `bridge-spacing 11.3` and `heel-width 52.5`, has margins of 0.17 mm. The Heel row gives them, but there's no warning.
- **A stray line ending can drop a string.** If a comment or the title ends in a lone CR or U+2028, a `string` on the next line becomes part of it, and the board is built with one string fewer. A file with only CRs is refused, and CR LF works.
- **The board's template isn't divided into pages.** For examples/fanned-seven.txt it's 547 mm wide. By default, Chromium prints it on one sheet, at two thirds of its size and cut off. The ruler would show that.

### What was tried
- 4,000 random designs, mostly in unequal scales, with each string on its own degree. 163 were refused, all for too little travel. The rest were run again with one thing changed:
  - Mirrored, or at twice the size, each fret had as many pieces, and the same worst error to 0.001 cent.
  - With `open` some octaves higher, `equal` in place of the same `notes`, or a just scale written from another root, the report was the same, but for one last digit in each of four.
  - With `tolerance` set to the worst error, the frets were the same. With 0.001 cent less, there were always more pieces.
  - Setbacks changed no fret. With `bridge-spacing`, one fret fewer left the earlier frets with as many pieces.
- 18 designs for real kinds of instrument, among them a twelve-string, a mandolin, basses, dulcimers, and guitars in meantone, Bohlen-Pierce, 31 and 53 steps and Partch's 43 notes. All were accepted. Their notches were measured, and the drawn heels were within 0.02 mm of `heel-width`. Six of their templates were looked at in a browser.
- About 80 ways to write a design as a person might, such as fractions, inch marks, decimal commas, Scala's cents, no-break spaces and other encodings, and each example cut short at every byte. None crashed.
- Designs reached through links and pipes, odd paths for `--out`, and 600 runs that were sent a signal at a random moment. No stray file outlasted the next run.
