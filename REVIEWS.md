# Reviews

## 2027-01-08, at 36fa1fb
One small bug was found. Nothing was found that would put a fret out of tune, cut a wire short or crash the program.

### Bug: with `--inches`, saddles that mirror each other get different numbers
Run this with `--inches`:

    string 25in 0.012in
    string auto 0.012in
    string auto 0.012in
    string 25in 0.012in
    nut-width 1.625in
    margin 0.125in
    bridge-spacing 0.375in
    equal 12
    frets 2

- **Right answer:** the Saddles table's `across` is -0.563, -0.188, 0.188 and 0.563. The design is symmetric, so its saddles are 3/16 and 9/16 in either side of the center line. NOTES.md says that "3/16 in is 0.188 on one side of the center line and -0.188 on the other".
- **The program prints** -0.563, -0.188, **0.187** and **0.562**. With `nut-width 1.5in`, it prints -0.563, -0.188, **0.187** and 0.563, so the last two seem to be 0.376 in apart on a 0.375 in bridge. With `nut-width 1.75in`, all four are right.

That's 0.001 in, so it won't spoil a neck.

### Gaps for the owner to decide
These aren't counted as bugs.
- **A failed save can leave templates from two designs.** After one run, replace nut.svg with a folder, and run another design. It exits with 3 and says so, leaving the new board.svg beside the old bridge.svg. Only their titles, if they differ, say which is which.
- **Frets that are too close to saw are still drawn.** `notes 100c 100.1c 2` with `tolerance 0` puts two slots 0.04 mm apart on 650 mm strings. The report warns of it, but the template doesn't.
- **The strings' gaps on a slanted nut aren't quite equal,** though the notches' are. Take a five-string, 34 to 37 in bass, with 0.045 to 0.130 in strings, `nut-width 45` and `bridge-spacing 18`. Where the strings leave the nut, their gaps differ by 0.04 mm, or 0.07 mm with `perpendicular 12`, or 0.10 mm with `perpendicular 24`. NOTES.md's 0.06 mm isn't a limit.
- **An unfinished design with a template's name is replaced without warning.** A design with no `frets` line, saved as nut.svg in the `--out` folder, was lost. A whole one is safe.
- **An untapered neck's wires can be listed at two lengths.** Take four 25 in strings of 0.012, 0.012, 0.014 and 0.024 in, `nut-width 1.5in`, `heel-width 1.5in`, `equal 12` and `frets 14`. Frets 1 and 2 get 1.50 in (38.1 mm), and the rest get 1.51 in (38.2 mm). None is short. Mending it would change the output in millimeters, which the inches ticket said to keep.

### What was tried
- 8,000 random designs in both units, with equal and just scales, odd lengths, steep fans and every bridge setting. Both units accepted the same 6,794. A separate script measured their SVGs for pitch, one wire for each note, wire lengths, crossing slots, notches, saddles, travel and rulers, and compared the inches with the millimeters. A separate search found no split with fewer pieces or less error.
- 40,000 designs with up to three values made extreme or invalid. None crashed or hung. Each of 641 refusals for travel asked for enough, and 0.01 in less was too little. 1,500 bridges with just enough travel weren't refused for it.
- Misplaced and repeated options, titles with markup and control characters, the report piped back in, a full output, and links, folders, pipes and designs in a template's place.
- Each kind of template in inches, looked at in a browser.
- Size. 150,000 frets take 1 s. With 62 frets, many of them split into long pieces, 48 strings take 0.5 s, 100 take 6 s, and 200 take from 18 s to over 40 s. 1,000 strings in a just scale were stopped after 100 s. No real neck has that many.
