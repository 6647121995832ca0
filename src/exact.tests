// Builds necks whose lengths follow exactly from the design's numbers, and checks their last digits
// against whole-number arithmetic.
import ./board { Board }
import ./bridge_template
import ./design
import ./instrument { Small }
import ./measure { table_rows }
import ./nut_template
import ./report
import ./samples { board_of }
import ./units { Mm, Unit }

// Thousandths of an inch.
type Gauge = Int where 6 <= it <= 130

data Strings { gauges: [Gauge; 9], extra: Small }

fn Strings.count(self) -> Int { 2 + @extra % 8 }

fn Strings.lines(self, first: Str, inner: Str, last: Str) -> Text {
  List
    .filled_by(@count(), i => {
      length = if i == 0 { first } else if i == @count() - 1 { last } else { inner }
      "string {length} 0.{@gauges[i].zero_pad(3)}in\n"
    })
    .join("")
}

// With outer strings that are equally thick, so that they splay alike.
fn Strings.balanced(take self) -> Strings {
  @gauges[@count() - 1] = @gauges[0]
  self
}

fn wires(built: Board, number: Int, unit: Unit) -> List<Mm> {
  built.frets[number - 1].pieces.map(piece => built.wire(piece, unit))
}

test "every wire of an untapered neck is just its width, but not if that's a nanometer more" (
  strings: Strings,
  unit: Unit,
  steps: u8,
) {
  width = unit.step * (450 + Int(steps))
  (over, wire) = each((Mm(0), width), (Mm(0.000001), width + unit.step))
  built = board_of(
    strings.lines("25.5in", each("25.5in", "auto"), "25.5in")
      + "nut-width {width + over}\nheel-width {width + over}\nequal 12\nfrets 12"
  )
  for number in 1..=12 { expect wires(built, number, unit) == [wire] }
}

test "a tapered neck's wires are exact at the octaves" (strings: Strings, unit: Unit, steps: u8) {
  (width, taper) = (unit.step * (450 + Int(steps)), unit.step * each(1, 20))
  built = board_of(
    strings.balanced().lines("628.65", "auto", "628.65")
      + "nut-width {width}\nheel-width {width + taper * 3}\nequal 12\nfrets 24"
  )
  expect wires(built, 12, unit) == [width + taper * 2]
  expect wires(built, 24, unit) == [width + taper * 3]
}

test "a slanted wire is exact where it's 5/4 of the width" (
  strings: Strings,
  unit: Unit,
  steps: u8,
) {
  // The octave goes 3 along the neck for each 4 across. So do the inner strings' points if the
  // strings are all parallel, as they are if they're equally thick.
  alike = Strings { ..strings, gauges: [strings.gauges[0]; 9] }
  quarter = unit.step * (112 + Int(steps) / 8)
  spread = quarter * 4 - Mm(6) - Mm(0.0254) * alike.gauges[0]
  built = board_of(
    alike.lines("800", "auto", "{Mm(800) + (spread * 3).div(2, :down)}")
      + "nut-width {quarter * 4}\nheel-width {quarter * 4}\nequal 12\nfrets 12\nperpendicular 0"
  )
  expect wires(built, 12, unit) == [quarter * 5]
}

test "a slanted wire is exact over auto strings whose lengths aren't whole nanometers" {
  strings = Strings { gauges: [7; 9], extra: 6 }.lines("800", "auto", "970.5653")
  rest = "nut-width 4.72in\nheel-width 4.72in\nequal 12\nfrets 12\nperpendicular 0"
  expect wires(board_of(strings + rest), 12, :inches) == [149.86]  // 5.9 in
}

test "each piece of a split fret gets its slot's true length, rounded up" (
  strings: Strings,
  unit: Unit,
  steps: u8,
) {
  // Lengths are counted in parts of a nanometer here, so that half of a gap is whole.
  (count, parts) = (strings.count(), 2 * (strings.count() - 1))
  (width, thickness) = (unit.step * (450 + Int(steps)), unit.step * each(2, 3))
  half_gap = (width - unit.step * 40 - thickness * count).units

  // The first `cut` strings are tuned to another degree, and so get a piece of their own.
  cut = each(1..count)
  lines = List.filled_by(count, i => "string 600 {thickness} open {if i < cut { 1 } else { 0 }}\n")
  built = board_of(
    lines.join("")
      + "nut-width {width}\nheel-width {width}\nmargin {unit.step * 20}\n"
      + "notes 3/2 2\nfrets 1"
  )

  slots = [cut, count - cut].map(over => {
    (unit.step * 20 + thickness * over).units * parts + half_gap * (2 * over - 1)
  })

  expect wires(built, 1, unit)
    == slots.map(slot => unit.step * slot.ceil_div(unit.step.units * parts))
}

// The last digit of a length that has two decimals in millimeters.
table digit(unit: Unit) -> Mm {
  :millimeters => 0.01
  :inches      => 0.0254
}

// Shows `length / parts` to the nearest digit, with a half going away from zero.
fn shown(length: Mm, parts: Int, unit: Unit, mm_places: Int = 2) -> Text {
  step = digit(unit).units * 100 / Int(10).pow(mm_places) * parts
  count = (2 * length.units.abs() + step) / (2 * step)
  places = if unit is :inches { mm_places + 1 } else { mm_places }
  sign = if length < 0 and count > 0 { "-" } else { "" }
  "{sign}{count / Int(10).pow(places)}.{(count % Int(10).pow(places)).zero_pad(places)}"
}

// Each number is counted in halves of the digit that it's shown to, so many lengths are halfway.
data Halves {
  extra_strings: Small,
  gauges: [u8; 8],
  setbacks: [u8; 8],
  length: u8,
  width: u8,
  margin: u8,
  spacing: u8,
  travel: u8,
}

test "a length that's halfway goes away from zero, in the report and on the templates" (
  drawn: Halves,
  unit: Unit,
) {
  (half, fine_half) = (digit(unit).div(2, :down), digit(unit).div(20, :down))
  gaps = 1 + drawn.extra_strings % 7
  gauges = drawn.gauges[..gaps + 1].map(gauge => fine_half * (400 + Int(gauge)))
  setbacks = drawn.setbacks.map(setback => half * Int(setback))
  length = half * (100_000 + Int(drawn.length))
  width = half * (10_000 + Int(drawn.width))
  margin = half * (500 + Int(drawn.margin))
  travel = half * (2000 + Int(drawn.travel))

  // A few nanometers less, and the saddles aren't halfway.
  spacing = half * (2000 + Int(drawn.spacing))
    - each(Mm(0), if unit is :inches { Mm(0.000002) } else { Mm(0.000001) })

  var text = "nut-width {width}\nmargin {margin}\nequal 12\nfrets 24\n"
    + "bridge-spacing {spacing}\nbridge-travel {travel}\n"
  for i, gauge in gauges {
    given = if 0 < i < gaps { "auto" } else { "{length}" }
    text.add("string {given} {gauge} setback {setbacks[i]}\n")
  }

  plan = design.read(text)
  built = board.build(plan)
  printed = report.write(plan, built, unit)
  (nut, bridge) = (nut_template.draw("", built.neck, unit), bridge_template.draw("", built, unit))

  spare = width - margin * 2 - gauges.sum()
  gap = "{shown(spare, gaps, unit, 3)} {unit.symbol}"
  expect printed.contains("with {gap} between") and nut.contains("Each gap is {gap},")
  expect printed.contains("strings {shown(spacing * gaps, 1, unit)} {unit.symbol} apart")
  expect printed.contains("margins of {shown(margin, 1, unit)} and {shown(margin, 1, unit)} ")
  expect nut.contains("which is {shown(width, 1, unit)} ")

  // The last fret is three quarters of the way from the nut to the saddles.
  heel = width + (spacing * (2 * gaps) + gauges[0] + gauges[gaps] + margin * 4).div(2, :down) * 3
  expect printed.contains(" {shown(heel, 4, unit)} {unit.symbol} wide")

  for i, gauge in gauges {
    center = ((margin + gauges[..i].sum()) * 2 + gauge) * gaps + spare * (2 * i)
    expect table_rows(printed, "Strings")[i][2..]
      == [shown(gauge, 1, unit, 3), shown(center, 2 * gaps, unit, 3)]
    expect nut.contains(
      ">{i + 1}: {shown(gauge, 1, unit, 3)} wide, centered at {shown(center, 2 * gaps, unit)}<"
    )

    across = gauges[0] - gauges[gaps] + spacing * (4 * i - 2 * gaps)
    [_, setback, _, listed, forward, back] =
      table_rows(printed, "Saddles")[i] else panic("it has travel")
    expect setback == shown(setbacks[i], 1, unit) and listed == shown(across, 4, unit)
    expect forward == shown(travel, 2, unit) and back == forward
    if setbacks[i] > 0 { expect bridge.contains("+ {setback} {unit.symbol} setback") }
  }

  for i in [0, gaps] {
    expect table_rows(printed, "Strings")[i][1] == shown(length, 1, unit)
    expect bridge.contains(">{i + 1}: {shown(length, 1, unit)} ")
    expect table_rows(printed, "From the nut")[11][i + 1] == shown(length, 2, unit)
    expect table_rows(printed, "From the nut")[23][i + 1] == shown(length * 3, 4, unit)
  }
}

test "an auto saddle that's halfway along goes away from zero too" (
  strings: Strings,
  unit: Unit,
  halves: u8,
) {
  // The outer strings are parallel, so every saddle is their length from the nut.
  length = digit(unit).div(2, :down) * (100_000 + Int(halves))
  plan = design.read(
    strings.lines("{length}", "auto", "{length}")
      + "nut-width 50\nheel-width 50\nequal 12\nfrets 1\nbridge-travel 10"
  )
  saddles = table_rows(report.write(plan, board.build(plan), unit), "Saddles")
  expect saddles.all(row => row[2] == shown(length, 1, unit))
}
