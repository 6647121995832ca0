// What the command prints about scales, frets and their wires.
import server/scenarios { CommandResult, run_command }
import ../main { expect_refused, expect_report, with_tool }
import ../samples { just_guitar, parallel, steep_fan }

test "the whole report for a board with one straight fret and one that's split" with scenarios {
  input = parallel("600", "604", "600", "tolerance 3")
    .replace("equal 12\nfrets 12", "notes 4/3 2\nfrets 2")
  stdout = """
    Fretboard

    Frets        1 straight, 1 split
    Worst error  1.917 cents, of 3.000 allowed
    Fret wire    54.4 mm, with nothing added for trimming
    Nut          slants 0.0°, with 9.000 mm between strings
    Bridge       slants 0.0°, with the outer strings 20.00 mm apart

    Strings, in mm. A notch's center is measured square from string 1's edge of the nut.
    string  length  thickness   notch
         1  600.00      1.000   3.500
         2  604.00      1.000  13.500
         3  600.00      1.000  23.500

    Each wire to cut, in mm, and its pitch error on each string, in cents (+ is sharp).
    fret  wire  slant       1       2       3
       1  27.0   0.0°  +1.917  -1.917  +1.917
       2  18.9  11.3°   0.000   0.000
       2   8.5   0.0°                   0.000

    From the nut to each fret, along each string, in mm.
    fret       1       2       3
       1  150.50  150.50  150.50
       2  300.00  302.00  300.00

    """
  with_tool(() => {
    expect run_command("-", input: input) == CommandResult { stdout }
  })
}

const just_guitar_report: Str = embed "../reports/just-guitar.txt"

test "the whole report for just intonation, whose pieces follow the fan where they can"
    with scenarios {
  expect_report(just_guitar, just_guitar_report)
}

const bohlen_pierce_report: Str = embed "../reports/bohlen-pierce.txt"

test "the whole report for a scale that repeats at the twelfth" with scenarios {
  input = """
    title Bohlen-Pierce four
    string 640 0.011in
    string auto 0.017in
    string auto 0.028in
    string 668 0.042in
    nut-width 34.3
    heel-width 41
    equal 13 3/1
    frets 6
    perpendicular 0
    """
  expect_report(input, bohlen_pierce_report, "-")
}

const thin_wire_report: Str = embed "../reports/thin-wire.txt"

test "the whole report for equal slots under very thin strings" with scenarios {
  input = """
    title Thin wire
    string 635 0.1mm
    string 635 0.15
    string 635 0.004in
    string 635 0.7
    nut-width 38.1
    heel-width 38.1
    equal 12
    frets 14
    """
  expect_report(input, thin_wire_report)
}

test "crowded frets get a warning" with scenarios {
  input = parallel("600", "600", "600").replace("equal 12", "equal 201")
  with_tool(() => {
    expect run_command("-", input: input).stdout
      .contains("under 2 mm from the fret or nut before: 11, 12\n")
    expect not run_command("seven").stdout.contains("Warning")
  })
}

test "a design whose frets would cross is refused, and nothing is written" with scenarios {
  expect_refused(
    steep_fan(30.0),
    "frets would cross each other or the nut, even if split: use less margin or closer lengths",
  )
}
