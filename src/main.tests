// These tests run the real main on a simulated machine.
import tasks
import server/scenarios { CommandResult, read_file, run_command, write_file }
import ./samples {
  fanned_seven, just_guitar, left_handed, one_piece_bass, one_piece_seven, parallel,
  replacement_neck, steep_fan,
}

fn with_tool(scene: fn()) {
  scenarios.run(main, autostart: false, files: [("seven", fanned_seven)], scene)
}

test "the whole report for a board with one straight fret and one that's split" with scenarios {
  input = parallel("600", "604", "600", "tolerance 3")
    .replace("equal 12\nfrets 12", "notes 4/3 2\nfrets 2")
  stdout = """
    Fretboard

    Frets        1 straight, 1 split
    Worst error  1.917 cents, of 3.000 allowed
    Fret wire    54.4 mm, with nothing added for trimming
    Nut          slants 0.0°, with 9.000 mm between strings
    Bridge       slants 0.0°, with the outer strings 20.00 mm apart

    Strings, in mm. A notch's center is measured square from string 1's edge of the nut.
    string  length  thickness   notch
         1  600.00      1.000   3.500
         2  604.00      1.000  13.500
         3  600.00      1.000  23.500

    Each wire to cut, in mm, and its pitch error on each string, in cents (+ is sharp).
    fret  wire  slant       1       2       3
       1  27.0   0.0°  +1.917  -1.917  +1.917
       2  18.9  11.3°   0.000   0.000
       2   8.5   0.0°                   0.000

    From the nut to each fret, along each string, in mm.
    fret       1       2       3
       1  150.50  150.50  150.50
       2  300.00  302.00  300.00

    """
  with_tool(() => {
    expect run_command("-", input: input) == CommandResult { stdout }
  })
}

const close_frets_inches_report: Str = embed "reports/close-frets-inches.txt"
const dulcimer_inches_report: Str = embed "reports/dulcimer-inches.txt"
const equal_slots_inches_report: Str = embed "reports/equal-slots-inches.txt"
const fanned_six_inches_report: Str = embed "reports/fanned-six-inches.txt"
const fanned_six_report: Str = embed "reports/fanned-six.txt"
const just_guitar_report: Str = embed "reports/just-guitar.txt"
const just_three_inches_report: Str = embed "reports/just-three-inches.txt"
const left_handed_report: Str = embed "reports/left-handed.txt"
const mirrored_inches_report: Str = embed "reports/mirrored-inches.txt"
const mirrored_report: Str = embed "reports/mirrored.txt"
const one_piece_bass_inches_report: Str = embed "reports/one-piece-bass-inches.txt"
const one_piece_seven_report: Str = embed "reports/one-piece-seven.txt"
const pasted_report: Str = embed "reports/pasted.txt"
const replacement_neck_report: Str = embed "reports/replacement-neck.txt"
const separate_units_report: Str = embed "reports/separate-units.txt"
const setback_alone_report: Str = embed "reports/setback-alone.txt"
const thin_wire_report: Str = embed "reports/thin-wire.txt"

fn expect_report(input: Str, stdout: Str, command: Str = "- --out templates") {
  with_tool(() => {
    expect run_command(command, input: input) == CommandResult { stdout }
  })
}

test "the whole report for a neck with a given heel and bridge spacing" with scenarios {
  expect_report(replacement_neck, replacement_neck_report)
}

test "the whole report for setbacks alone" with scenarios {
  input = """
    title Setback alone
    string 660 0.012in open 4 setback 1.5
    string auto 0.014in setback 0 open 4
    string auto 0.016in
    string 690 0.024in setback 3.25
    nut-width 33
    heel-width 40
    notes 9/8 5/4 4/3 3/2 5/3 15/8 2/1
    frets 7
    """
  expect_report(input, setback_alone_report)
}

test "the whole report for a bass on separate units" with scenarios {
  input = """
    title Bass on separate units
    string 34in 0.040in setback 2
    string 34.75in 0.060in setback 3.5
    string 35.5in 0.080in setback 0.2in
    string 36.3in 0.100in setback 6
    string 37in 0.128in setback 8
    nut-width 45.5
    equal 12
    frets 11
    perpendicular 7
    tolerance 1.5
    bridge-spacing 19
    bridge-travel 15
    """
  expect_report(input, separate_units_report)
}

test "the whole report for a fan that's turned to a one-piece bridge" with scenarios {
  expect_report(one_piece_seven, one_piece_seven_report)
}

test "the whole report for a one-piece bridge under a fan that stays put" with scenarios {
  expect_report(left_handed, left_handed_report)
}

test "the whole report for a design in inches, with --inches and without" with scenarios {
  input = """
    title Fanned six
    string 25in 0.0095in
    string auto 0.012in
    string auto 0.016in
    string auto 0.024in
    string auto 0.034in
    string 26in 0.044in
    nut-width 1.661in
    heel-width 1.86in
    equal 12
    frets 4
    perpendicular 7
    """
  with_tool(() => {
    write_file("six.txt", input)
    expect run_command("six.txt --inches --out templates")
      == CommandResult { stdout: fanned_six_inches_report }
    expect run_command("-", input: input) == CommandResult { stdout: fanned_six_report }
  })
}

test "the whole report in inches for slots of exactly 1.25 in" with scenarios {
  input = """
    title Dulcimer
    string 668 0.3
    string 668 0.36mm
    string 668 0.56
    nut-width 1.25in
    heel-width 1.25in
    notes 9/8 5/4 4/3 3/2 5/3 16/9 2/1
    frets 7
    """
  expect_report(input, dulcimer_inches_report, "--inches -")
}

test "the whole report in inches for split frets" with scenarios {
  input = """
    title Just three
    string 402 0.6
    string auto 0.8
    string 417 0.9 open 1
    nut-width 29.0
    heel-width 33.5
    notes 9/8 5/4 4/3 3/2 5/3 15/8 2/1
    frets 2
    """
  expect_report(input, just_three_inches_report, "- --inches")
}

test "the whole report in inches for a one-piece bridge" with scenarios {
  expect_report(one_piece_bass, one_piece_bass_inches_report, "- --out templates --inches")
}

test "the whole report in inches for crowded frets" with scenarios {
  input = """
    title Close frets
    string 328 0.25
    string 343 0.5
    nut-width 16.9
    heel-width 17.1
    notes 100c 108c 200c 2/1
    frets 3
    """
  expect_report(input, close_frets_inches_report, "- --inches")
}

test "the whole report for a design with every kind of line ending" with scenarios {
  input = "title Pasted\u{2028}string 650 0.3 # E\u{2029}string auto 0.4 # B\r"
    + "string auto 0.6 # G\u{85}string auto 0.8 # D\u{b}string auto 1 # A\u{c}string 660 1.2\r\n"
    + "nut-width 42\nheel-width 44\nequal 12\nfrets 2\n"
  expect_report(input, pasted_report)
}

test "the whole report for just intonation, whose pieces follow the fan where they can"
    with scenarios {
  expect_report(just_guitar, just_guitar_report)
}

test "the whole report in inches for equal slots under unequal strings" with scenarios {
  input = """
    string 25.5in 0.016in
    string 25.5in 0.022in
    string 25.5in 0.028in
    string 25.5in 0.034in
    nut-width 1.5in
    heel-width 1.5in
    equal 12
    frets 12
    """
  expect_report(input, equal_slots_inches_report, "- --inches")
}

test "the whole report for equal slots under very thin strings" with scenarios {
  input = """
    title Thin wire
    string 635 0.1mm
    string 635 0.15
    string 635 0.004in
    string 635 0.7
    nut-width 38.1
    heel-width 38.1
    equal 12
    frets 14
    """
  expect_report(input, thin_wire_report)
}

test "the whole report in inches for saddles that are halfway between digits" with scenarios {
  input = """
    string 25in 0.012in
    string auto 0.012in
    string auto 0.012in
    string 25in 0.012in
    nut-width 1.625in
    margin 0.125in
    bridge-spacing 0.375in
    equal 12
    frets 2
    """
  expect_report(input, mirrored_inches_report, "- --inches")
}

test "the whole report in millimeters for saddles that are halfway between digits" with scenarios {
  input = """
    string 650 0.5
    string auto 0.5
    string auto 0.5
    string 650 0.5
    nut-width 42
    bridge-spacing 10.25
    equal 12
    frets 2
    """
  expect_report(input, mirrored_report)
}

const bohlen_pierce_report: Str = embed "reports/bohlen-pierce.txt"

test "the whole report for a scale that repeats at the twelfth" with scenarios {
  input = """
    title Bohlen-Pierce four
    string 640 0.011in
    string auto 0.017in
    string auto 0.028in
    string 668 0.042in
    nut-width 34.3
    heel-width 41
    equal 13 3/1
    frets 6
    perpendicular 0
    """
  expect_report(input, bohlen_pierce_report, "-")
}

const lute_report: Str = embed "reports/lute.txt"

test "the whole report for a lute in mixed notes, from a file with a byte-order mark"
    with scenarios {
  input = """
    title Lute in F#  # a sharp doesn't begin a comment
    string 598 0.42 open 7
    string auto 0.56 open 2
    string 611 0.79 open 1
    nut-width 27.3
    heel-width 31.1
    margin 2.6
    overhang 6
    notes 2\\12 386.3c 4/3 7\\12 2/1
    frets 6
    tolerance 4.5
    """
  expect_report("\u{feff}" + input, lute_report, "-")
}

const odd_string_report: Str = embed "reports/odd-string.txt"

test "the whole report for an odd string at a bridge's spacing" with scenarios {
  input = """
    title Odd string at a spacing
    string 641 0.31
    string 652 0.43
    string auto 0.67
    string 663 0.93
    nut-width 33.7
    bridge-spacing 10.7
    equal 12
    frets 7
    perpendicular 5
    tolerance 1.2
    """
  expect_report(input, odd_string_report, "-")
}

test "crowded frets get a warning" with scenarios {
  input = parallel("600", "600", "600").replace("equal 12", "equal 201")
  with_tool(() => {
    expect run_command("-", input: input).stdout
      .contains("under 2 mm from the fret or nut before: 11, 12\n")
    expect not run_command("seven").stdout.contains("Warning")
  })
}

fn refusal(exit_code: u8, message: Str) -> CommandResult {
  CommandResult { exit_code, stderr: "fretboard: {message}\n" }
}

test "a design that can't be built exits with 1" with scenarios {
  with_tool(() => {
    expect run_command("-", input: "\nfrets x") == refusal(1, "line 2: 'x' isn't a whole number")
    expect run_command("-", input: "") == refusal(1, "a design needs at least two strings")
    expect run_command("-", input: fanned_seven + "margin 30")
      == refusal(1, "the strings and margins don't fit in nut-width")
    expect run_command("-", input: fanned_seven + "overhang 200")
      == refusal(1, board.BoardError.reaches_saddle.message)
  })
}

test "a design whose frets would cross is refused, and nothing is written" with scenarios {
  message =
    "frets would cross each other or the nut, even if split: use less margin or closer lengths"
  with_tool(() => {
    expect run_command("- --out templates", input: steep_fan(30.0)) == refusal(1, message)
    expect template_names.all(name => read_file("templates/{name}") is none)
  })
}

fn expect_refused(input: Str, message: Str, command: Str = "- --out templates") {
  with_tool(() => {
    expect run_command(command, input: input) == refusal(1, message)
    expect template_names.all(name => read_file("templates/{name}") is none)
  })
}

fn without_inch_gauges() -> Text { fanned_seven.replace("in\n", "\n") }

test "gauges that lack their inches are refused" with scenarios {
  expect_refused(
    without_inch_gauges(),
    "line 4: a thickness under 0.15 needs its unit: write 0.010in or 0.010mm",
  )
}

test "each kind of line ending counts once in a mistake's line number" with scenarios {
  expect_refused(
    "title Pasted\r\nstring 650 0.3 # E\rstring auto 0.4\u{2028}\nstring 660 0.149\n"
      + "nut-width 42\nheel-width 44\nequal 12\nfrets 2\n",
    "line 5: a thickness under 0.15 needs its unit: write 0.149in or 0.149mm",
  )
}

test "a tolerance of half a step is refused" with scenarios {
  expect_refused(
    parallel("600", "600", "600", "tolerance 50"),
    "tolerance has to be under 50.000 cents, half the smallest step",
  )
}

test "strings that would touch are refused, with the setting to change" with scenarios {
  plain = parallel("600", "600", "600")
  set_back =
    "string 600 1\n" + parallel("600.0", "600", "600").replace("600.0 1", "600 1 setback 20")
  (input, reason) = each(
    (plain.replace("heel-width 27", "heel-width 17.5"), "saddles: raise heel-width"),
    (plain.replace("heel-width 27", "bridge-spacing 0.9"), "saddles: raise bridge-spacing"),
    (
      set_back.replace("27\nheel-width 27", "37\nbridge-spacing 1.1"),
      "set-back saddles: bring the setbacks closer",
    ),
  )
  expect_refused(input, "strings would touch before their {reason}")
}

test "a bridge that's too wide for the heel is refused" with scenarios {
  expect_refused(
    replacement_neck.replace("43.9", "43").replace("11.1", "12.5") + "overhang 25",
    "an outer string would hang over the edge of the board: raise heel-width or margin, or use less overhang",
  )
}

test "a saddle that could slide onto the board is refused" with scenarios {
  input = """
    string 330 0.3
    string 350 0.8
    nut-width 20
    equal 12
    frets 48
    bridge-spacing 18
    bridge-travel 20
    """
  expect_refused(
    input,
    "the board would reach a saddle's front stop: use fewer frets, less overhang or less bridge-travel",
  )
}

test "a bridge with too little travel is refused, with the travel that's needed" with scenarios {
  expect_refused(
    left_handed.replace("travel 9", "travel 8"),
    "the saddles can't all reach their places: that needs 8.6 mm of bridge-travel",
  )
}

test "--inches gives the travel that's needed in inches" with scenarios {
  expect_refused(
    one_piece_bass.replace("travel 0.5in", "travel 0.125in"),
    "the saddles can't all reach their places: that needs 0.14 in of bridge-travel",
    each("- --inches", "- --inches --out templates"),
  )
}

test "--inches leaves the other refusals as they are" with scenarios {
  input = each("", "margin 0", fanned_seven + "margin 30", fanned_seven + "overhang 200")
  with_tool(() => {
    plain = run_command("-", input: input)
    expect plain.exit_code == 1 and run_command("- --inches", input: input) == plain
  })
}

test "a design that can't be read exits with 2" with scenarios {
  with_tool(() => {
    write_file("binary", [u8(0xff)])
    expect run_command("binary") == refusal(2, "the design isn't UTF-8 text")
    expect run_command("x") == refusal(2, "\"x\": no such file or folder")
    expect run_command("").exit_code == 2
  })
}

test "--out saves the templates, and prints the same report" with scenarios {
  with_tool(() => {
    expect run_command("seven --out new/folder") == run_command("seven")
    for part in ["board", "nut", "bridge"] {
      expect read_file("new/folder/{part}.svg")?.contains("27 inches: {part}</text>") == true
    }
  })
}

const template_names: [Str; 3] = ["board.svg", "nut.svg", "bridge.svg"]

test "--inches leaves no millimeters in the report or on a template, but for the title"
    with scenarios {
  input = one_piece_bass.replace("title Bass", "title 864 mm bass")
  with_tool(() => {
    expect run_command("--inches -o . -", input: input).stdout.count(" mm") == 1
    for name in template_names {
      svg = read_file(name) else panic("the template was saved")
      expect svg.count(" mm") == 1 and svg.contains(">864 mm bass") and svg.contains("4 in long")
    }
  })
}

test "a template never replaces the design" with scenarios {
  name = each(template_names)
  with_tool(() => {
    write_file(name, fanned_seven)
    expect run_command("{name} -o .") == refusal(2, "{name} would replace a design")
    expect read_file(name) == fanned_seven
    expect template_names.count(other => read_file(other) is not none) == 1
  })
}

test "a template never replaces a design that's piped in" with scenarios {
  with_tool(() => {
    write_file("board.svg", fanned_seven)
    expect run_command("- -o .", input: fanned_seven).exit_code == 2
    expect read_file("board.svg") == fanned_seven
  })
}

test "a template never replaces a design whose gauges lack their inches" with scenarios {
  with_tool(() => {
    write_file("nut.svg", without_inch_gauges())
    expect run_command("seven -o .") == refusal(2, "nut.svg would replace a design")
    expect read_file("nut.svg") == without_inch_gauges()
  })
}

test "nothing is written beside a design that's kept, though its gauges are bare" with scenarios {
  kept =
    "string 25.5in 0.010\nstring 26.5in 0.046\nnut-width 20\nheel-width 24\nequal 12\nfrets 12\n"
  with_tool(() => {
    write_file("kept/nut.svg", kept)
    expect run_command("- --out kept", input: parallel("600", "600", "600"))
      == refusal(2, "nut.svg would replace a design")
    expect read_file("kept/nut.svg") == kept
    expect read_file("kept/board.svg") is none and read_file("kept/bridge.svg") is none
  })
}

test "a refused design leaves the old templates, and a good one replaces them" with scenarios {
  with_tool(() => {
    for name in template_names { write_file(name, "old") }
    expect run_command("- -o .", input: fanned_seven + "overhang 200").exit_code == 1
    expect template_names.all(name => read_file(name) == "old")

    expect run_command("seven -o .").exit_code == 0
    expect template_names.all(name => read_file(name)?.starts_with("<svg") == true)
  })
}

test "templates that can't be saved exit with 3" with scenarios {
  with_tool(() => {
    result = run_command("- -o seven", input: fanned_seven)
    expect result.exit_code == 3 and result.stderr.contains("the templates weren't all saved")
  })
}

test "a damaged design doesn't crash or hang the program" (position: u16, new_byte: u8?) {
  sample = each(just_guitar, one_piece_seven)
  var input = copy sample.bytes
  index = Int(position) % input.size
  if new_byte is some(byte) { input[index] = byte } else { _ = input.remove(index) }
  _ = tasks.isolated(limits: tasks.Limits { cpu: :total(5s), memory: 1 << 28 }, () => {
    plan = design.read(input.utf8_lossy()) catch _ { return 0 }
    built = board.build(plan) catch _ { return 0 }
    Unit.all.sum(
      unit => report.write(plan, built, unit).size + templates(plan.title, built, unit).size
    )
  })
}
