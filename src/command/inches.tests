// What the command prints and draws with --inches.
import server/scenarios { CommandResult, read_file, run_command, write_file }
import ../main { expect_refused, expect_report, template_names, with_tool }
import ../samples { fanned_seven }

const fanned_six_inches_report: Str = embed "../reports/fanned-six-inches.txt"
const fanned_six_report: Str = embed "../reports/fanned-six.txt"

test "the whole report for a design in inches, with --inches and without" with scenarios {
  input = """
    title Fanned six
    string 25in 0.0095in
    string auto 0.012in
    string auto 0.016in
    string auto 0.024in
    string auto 0.034in
    string 26in 0.044in
    nut-width 1.661in
    heel-width 1.86in
    equal 12
    frets 4
    perpendicular 7
    """
  with_tool(() => {
    write_file("six.txt", input)
    expect run_command("six.txt --inches --out templates")
      == CommandResult { stdout: fanned_six_inches_report }
    expect run_command("-", input: input) == CommandResult { stdout: fanned_six_report }
  })
}

const dulcimer_inches_report: Str = embed "../reports/dulcimer-inches.txt"

test "the whole report in inches for slots of exactly 1.25 in" with scenarios {
  input = """
    title Dulcimer
    string 668 0.3
    string 668 0.36mm
    string 668 0.56
    nut-width 1.25in
    heel-width 1.25in
    notes 9/8 5/4 4/3 3/2 5/3 16/9 2/1
    frets 7
    """
  expect_report(input, dulcimer_inches_report, "--inches -")
}

const equal_slots_inches_report: Str = embed "../reports/equal-slots-inches.txt"

test "the whole report in inches for equal slots under unequal strings" with scenarios {
  input = """
    string 25.5in 0.016in
    string 25.5in 0.022in
    string 25.5in 0.028in
    string 25.5in 0.034in
    nut-width 1.5in
    heel-width 1.5in
    equal 12
    frets 12
    """
  expect_report(input, equal_slots_inches_report, "- --inches")
}

const just_three_inches_report: Str = embed "../reports/just-three-inches.txt"

test "the whole report in inches for split frets" with scenarios {
  input = """
    title Just three
    string 402 0.6
    string auto 0.8
    string 417 0.9 open 1
    nut-width 29.0
    heel-width 33.5
    notes 9/8 5/4 4/3 3/2 5/3 15/8 2/1
    frets 2
    """
  expect_report(input, just_three_inches_report, "- --inches")
}

const close_frets_inches_report: Str = embed "../reports/close-frets-inches.txt"

test "the whole report in inches for crowded frets" with scenarios {
  input = """
    title Close frets
    string 328 0.25
    string 343 0.5
    nut-width 16.9
    heel-width 17.1
    notes 100c 108c 200c 2/1
    frets 3
    """
  expect_report(input, close_frets_inches_report, "- --inches")
}

const mirrored_inches_report: Str = embed "../reports/mirrored-inches.txt"

test "the whole report in inches for saddles that are halfway between digits" with scenarios {
  input = """
    string 25in 0.012in
    string auto 0.012in
    string auto 0.012in
    string 25in 0.012in
    nut-width 1.625in
    margin 0.125in
    bridge-spacing 0.375in
    equal 12
    frets 2
    """
  expect_report(input, mirrored_inches_report, "- --inches")
}

// Its setbacks differ by 3.476 mm, or 0.137 in.
const one_piece_bass: Str = """
  title Bass on a one-piece bridge
  string 34in 0.040in setback 0.06in
  string auto 0.060in setback 2.5
  string auto 0.080in setback 0.14in
  string 35.5in 0.100in setback 5
  nut-width 1.659in
  equal 12
  frets 3
  bridge-spacing 0.75in
  bridge-travel 0.5in
  bridge-slant 20
  """

const one_piece_bass_inches_report: Str = embed "../reports/one-piece-bass-inches.txt"

test "the whole report in inches for a one-piece bridge" with scenarios {
  expect_report(one_piece_bass, one_piece_bass_inches_report, "- --out templates --inches")
}

test "--inches leaves no millimeters in the report or on a template, but for the title"
    with scenarios {
  input = one_piece_bass.replace("title Bass", "title 864 mm bass")
  with_tool(() => {
    expect run_command("--inches -o . -", input: input).stdout.count(" mm") == 1
    for name in template_names {
      svg = read_file(name) else panic("the template was saved")
      expect svg.count(" mm") == 1 and svg.contains(">864 mm bass") and svg.contains("4 in long")
    }
  })
}

test "--inches gives the travel that's needed in inches" with scenarios {
  expect_refused(
    one_piece_bass.replace("travel 0.5in", "travel 0.125in"),
    "the saddles can't all reach their places: that needs 0.14 in of bridge-travel",
    each("- --inches", "- --inches --out templates"),
  )
}

test "--inches leaves the other refusals as they are" with scenarios {
  input = each("", "margin 0", fanned_seven + "margin 30", fanned_seven + "overhang 200")
  with_tool(() => {
    plain = run_command("-", input: input)
    expect plain.exit_code == 1 and run_command("- --inches", input: input) == plain
  })
}
