// What the command prints about a bridge's spacing, setbacks and travel.
import server/scenarios
import ../main { expect_refused, expect_report }
import ../samples { one_piece_seven, parallel }

// Its margins shrink from 3 mm at the nut to 2.46 mm at the heel.
const replacement_neck: Str = """
  title Replacement neck
  string 25in 0.010in
  string auto 0.013in
  string auto 0.017in
  string auto 0.026in
  string auto 0.036in
  string 25.5in 0.046in
  nut-width 43.9
  heel-width 56
  equal 12
  frets 22
  bridge-spacing 11.1

  """

const replacement_neck_report: Str = embed "../reports/replacement-neck.txt"

test "the whole report for a neck with a given heel and bridge spacing" with scenarios {
  expect_report(replacement_neck, replacement_neck_report)
}

test "a bridge that's too wide for the heel is refused" with scenarios {
  expect_refused(
    replacement_neck.replace("43.9", "43").replace("11.1", "12.5") + "overhang 25",
    "an outer string would hang over the edge of the board: raise heel-width or margin, or use less overhang",
  )
}

const odd_string_report: Str = embed "../reports/odd-string.txt"

test "the whole report for an odd string at a bridge's spacing" with scenarios {
  input = """
    title Odd string at a spacing
    string 641 0.31
    string 652 0.43
    string auto 0.67
    string 663 0.93
    nut-width 33.7
    bridge-spacing 10.7
    equal 12
    frets 7
    perpendicular 5
    tolerance 1.2
    """
  expect_report(input, odd_string_report, "-")
}

const mirrored_report: Str = embed "../reports/mirrored.txt"

test "the whole report in millimeters for saddles that are halfway between digits" with scenarios {
  input = """
    string 650 0.5
    string auto 0.5
    string auto 0.5
    string 650 0.5
    nut-width 42
    bridge-spacing 10.25
    equal 12
    frets 2
    """
  expect_report(input, mirrored_report)
}

test "strings that would touch are refused, with the setting to change" with scenarios {
  plain = parallel("600", "600", "600")
  set_back =
    "string 600 1\n" + parallel("600.0", "600", "600").replace("600.0 1", "600 1 setback 20")
  (input, reason) = each(
    (plain.replace("heel-width 27", "heel-width 17.5"), "saddles: raise heel-width"),
    (plain.replace("heel-width 27", "bridge-spacing 0.9"), "saddles: raise bridge-spacing"),
    (
      set_back.replace("27\nheel-width 27", "37\nbridge-spacing 1.1"),
      "set-back saddles: bring the setbacks closer",
    ),
  )
  expect_refused(input, "strings would touch before their {reason}")
}

const setback_alone_report: Str = embed "../reports/setback-alone.txt"

test "the whole report for setbacks alone" with scenarios {
  input = """
    title Setback alone
    string 660 0.012in open 4 setback 1.5
    string auto 0.014in setback 0 open 4
    string auto 0.016in
    string 690 0.024in setback 3.25
    nut-width 33
    heel-width 40
    notes 9/8 5/4 4/3 3/2 5/3 15/8 2/1
    frets 7
    """
  expect_report(input, setback_alone_report)
}

const separate_units_report: Str = embed "../reports/separate-units.txt"

test "the whole report for a bass on separate units" with scenarios {
  input = """
    title Bass on separate units
    string 34in 0.040in setback 2
    string 34.75in 0.060in setback 3.5
    string 35.5in 0.080in setback 0.2in
    string 36.3in 0.100in setback 6
    string 37in 0.128in setback 8
    nut-width 45.5
    equal 12
    frets 11
    perpendicular 7
    tolerance 1.5
    bridge-spacing 19
    bridge-travel 15
    """
  expect_report(input, separate_units_report)
}

test "a saddle that could slide onto the board is refused" with scenarios {
  input = """
    string 330 0.3
    string 350 0.8
    nut-width 20
    equal 12
    frets 48
    bridge-spacing 18
    bridge-travel 20
    """
  expect_refused(
    input,
    "the board would reach a saddle's front stop: use fewer frets, less overhang or less bridge-travel",
  )
}

const one_piece_seven_report: Str = embed "../reports/one-piece-seven.txt"

test "the whole report for a fan that's turned to a one-piece bridge" with scenarios {
  expect_report(one_piece_seven, one_piece_seven_report)
}

// Its fan is steeper than its bridge, so the saddles need nearly all of their travel.
const left_handed: Str = """
  title Left-handed
  string 686 1.17 setback 4
  string auto 0.91 setback 3
  string auto 0.66 setback 2
  string auto 0.43 setback 3
  string auto 0.33 setback 2
  string 648 0.25 setback 1
  nut-width 43.5
  equal 12
  frets 10
  perpendicular 9
  bridge-spacing 10.5
  bridge-travel 9
  bridge-slant -18
  """

const left_handed_report: Str = embed "../reports/left-handed.txt"

test "the whole report for a one-piece bridge under a fan that stays put" with scenarios {
  expect_report(left_handed, left_handed_report)
}

test "a bridge with too little travel is refused, with the travel that's needed" with scenarios {
  expect_refused(
    left_handed.replace("travel 9", "travel 8"),
    "the saddles can't all reach their places: that needs 8.6 mm of bridge-travel",
  )
}
