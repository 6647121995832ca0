const least = "string 600 1\nstring 650 2\nnut-width 30\nheel-width 40\nequal 12\nfrets 12\n"

fn complaint(text: Str) -> Text {
  _ = read(text) catch e {
    return if e.line is some(n) { "{n}: {e.message}" } else { e.message }
  }

  "accepted"
}

test "every setting is read" {
  design = read("""
    # A comment, and then a blank line

    title  Lute in F#  # a sharp doesn't start a comment
    string 25.5in 0.010in
    string auto   0.5mm   open 4
    string 700    1.25
    nut-width 30
    heel-width 40
    margin 2.5
    overhang 6
    notes 9/8 4\\12 500c 2
    frets 9
    perpendicular 0
    tolerance 0.5
    """)
  expect design.title == "Lute in F#"
  expect design.strings == [
    StringPlan { length: 647.7, thickness: 0.254 },
    StringPlan { length: none, thickness: 0.5, open: 4 },
    StringPlan { length: 700, thickness: 1.25 },
  ]
  expect design.nut_width == 30 and design.heel_width == 40
  expect design.margin == 2.5 and design.overhang == 6
  expect design.frets == 9 and design.perpendicular == 0 and design.tolerance == 0.5
  expect design.scale.smallest_step() == 100.0
}

test "the optional settings have defaults" {
  design = read(least)
  expect design.margin == 3 and design.overhang == 10 and design.tolerance == 2
  expect design.perpendicular is none
}

test "a file from Windows reads the same" {
  expect read("\u{feff}" + least.replace("\n", "\r\n")) == read(least)
}

test "a string isn't lost after a comment or a title that ends in a lone CR or U+2028" {
  before = each("# B\r", "title Pasted\u{2028}")
  expect read(least + before + "string 700 3").strings.size == 3
}

table Ending   | mark: Str {
  lf           | "\n"
  cr_lf        | "\r\n"
  cr           | "\r"
  vertical_tab | "\u{b}"
  form_feed    | "\u{c}"
  next_line    | "\u{85}"
  line         | "\u{2028}"
  paragraph    | "\u{2029}"
}

// The last comment's letters share bytes with some endings, and mustn't end its line.
table Written | words: Str                    | strings: Int {
  string      | "string 700 3"                | 1
  remarked    | "string 700 3 # B"            | 1
  blank       | " "                           | 0
  comment     | "#"                           | 0
  left_out    | "# Å…\u{2027}\t string 700 3" | 0
}

test "however the lines end, each string is read, and each line is counted once" (
  after_title: Ending,
  lines: List<(Written, Ending)>,
) {
  text = least
    + "title Pasted"
    + after_title.mark
    + lines.map(((line, ending)) => line.words + ending.mark).join("")
  expect read(text).title == "Pasted"
  expect read(text).strings.size == 2 + lines.sum(((line, _)) => line.strings)
  expect complaint(text + "width 3") == "{8 + lines.size}: 'width' isn't a setting"
}

test "two endings in a row make an empty line, unless they're CR and then LF" {
  both = each(Ending.all).mark + each(Ending.all).mark
  expect complaint(both + "width 3").starts_with(if both == "\r\n" { "2: " } else { "3: " })
}

test "equal steps may divide any interval" {
  expect read(least.replace("equal 12", "equal 9 702c")).scale.smallest_step() == 78.0
}

test "a mistake on a line gives its number" {
  expect complaint("\nwidth 3") == "2: 'width' isn't a setting"
  expect complaint(least + "frets 3") == "7: frets is given twice"
  expect complaint(least + "notes 2") == "7: the scale is given twice"
  expect complaint("margin 3 mm") == "1: margin takes one value"
  expect complaint("margin 0").starts_with("1: '0' isn't a length")
  expect complaint("string 600").starts_with("1: expected 'string")
  expect complaint("string 600 1 open -1") == "1: '-1' isn't a whole number"
  expect complaint("frets 0") == "1: a board needs at least one fret"
  expect complaint("frets 5000000000") == "1: 5000000000 is too large"
  expect complaint("equal 0") == "1: a scale needs at least one note"
  expect complaint("notes 1/1 2/1").starts_with("1: each note has to be")
  expect complaint("notes 1.5").starts_with("1: '1.5' isn't a note")
  expect complaint("tolerance -1") == "1: tolerance can't be negative"
}

test "an incomplete design is refused" {
  expect complaint("") == "a design needs at least two strings"
  expect complaint(least + "string auto 1").starts_with("the first and last strings need lengths")
  expect complaint(least.replace("heel-width 40", "")) == "heel-width is missing"
  expect complaint(least.replace("equal 12", "")).starts_with("the scale is missing")
}

test "the tolerance can't reach halfway to the next note" {
  expect complaint(least + "tolerance 49.999") == "accepted"
  expect complaint(least + "tolerance 50")
    == "tolerance has to be under 50.000 cents, half the smallest step"
  expect complaint(least.replace("equal 12", "notes 60.4c 70.4c 2") + "tolerance 5")
    == "tolerance has to be under 5.000 cents, half the smallest step"
  expect complaint(least.replace("equal 12", "notes 1100c 1100.1c") + "tolerance 0.049")
    == "accepted"
}

test "a length with too many decimals is told so" {
  setting = each("string X 1", "string 600 X", "nut-width X", "margin Xin")
  expect complaint(setting.replace("X", "65.3846153")).contains("up to six decimals")
}

// Up to 0.3, which takes in every gauge in inches.
type Millionths = Int where 1 <= it <= 300_000

test "a thickness that could be in inches is never taken for millimeters unless it says so" (
  drawn: Millionths,
) {
  number = units.Mm.units(each(drawn, 149_999, 150_000))
  word = each("{number}", "+{number}0", "{number}".trim_prefix("0"), "{number.units}e-6")
  line = each("string 700 X", "string 27in X open 1", "string 700 X setback 0.1 # in")
  [bare, metric, inches] =
    ["", "mm", "in"].map(unit => least + line.replace("X", word + unit)) else panic("that's three")

  expect read(metric).strings[2].thickness == number
  expect read(inches).strings[2].thickness == number.mul(units.Mm(25.4), :half_even)
  if number >= 0.15 {
    expect read(bare) == read(metric)
  } else {
    expect complaint(bare).starts_with("7: ")
    expect complaint(bare).ends_with(" {word}in or {word}mm")
  }
}

test "a bare gauge is reported after any other mistake on its line, and before a later line's" {
  expect complaint("string x 0.01").starts_with("1: 'x' isn't a length")
  expect complaint("string 600 0").starts_with("1: '0' isn't a length")
  expect complaint("string 600 0.01\nwidth 3").starts_with("1: a thickness under 0.15")
}

test "a design is whole even with bare gauges, but not with any other mistake" {
  bare = least + "string 700 0.01\n"
  expect is_whole(least) and is_whole(bare)
  expect not is_whole(bare + "width 3") and not is_whole(bare.replace("frets 12", ""))
}

test "only a thickness needs its unit when it's small" {
  expect read(least + "margin 0.1\noverhang 0.1\nstring 0.1 1 setback 0.1") succeeds
}

test "a bridge's spacing makes the heel's width optional" {
  spaced = least + "bridge-spacing 0.416in\n"
  expect read(spaced).bridge_spacing == 10.5664 and read(spaced).heel_width == 40
  expect read(spaced.replace("heel-width 40", "")).heel_width is none
  expect complaint(spaced + "bridge-spacing 10") == "8: bridge-spacing is given twice"
  expect complaint("bridge-spacing 0").starts_with("1: '0' isn't a length")
}

test "a setback may come before or after the open note, and may be zero" {
  options = each("open 4 setback 0.1in", "setback 2.54 open 4")
  expect read(least + "string 700 1 {options}").strings[2]
    == StringPlan { length: 700, thickness: 1, open: 4, setback: 2.54 }
  expect read(least + "string 700 1 setback 0in").has_bridge_settings()
  expect not read(least).has_bridge_settings()
}

test "a bad setback is refused" {
  for word in ["-0.1", "auto", "100001", "1.0000001"] {
    expect complaint("string 600 1 setback {word}").starts_with("1: '{word}' isn't a setback")
  }

  for options in ["setback", "setback 1 setback 1", "open 1 open 1", "setback 1 open"] {
    expect complaint("string 600 1 {options}").starts_with("1: expected 'string")
  }
}

test "a bridge's travel needs no other setting" {
  expect read(least + "bridge-travel 0.5in").bridge_travel == 12.7
  expect read(least + "bridge-travel 8").has_bridge_settings()
  expect complaint("bridge-travel 0").starts_with("1: '0' isn't a length")
}

test "a bridge's slant is from -60 to 60 degrees" {
  text = least + "bridge-spacing 10\nbridge-travel 8\nbridge-slant "
  for word in ["-60", "60.0", "0", "+18", "18.43494882292201"] {
    expect complaint(text + word) == "accepted"
  }

  for word in ["60.000001", "-61", "nan", "inf", "1e1", "18in", "-"] {
    expect complaint(text + word).starts_with("9: '{word}' isn't a slant")
  }
}

test "a bridge's slant needs its spacing and its travel" {
  other = each("", "bridge-spacing 10", "bridge-travel 8")
  expect complaint(least + "bridge-slant 0\n" + other)
    == "bridge-slant needs both bridge-spacing and bridge-travel"
}
