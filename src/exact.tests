// Builds necks whose lengths follow exactly from the design's numbers, and checks their last digits
// against whole-number arithmetic.
import ./board { Board }
import ./design
import ./instrument { Small }
import ./units { Mm, Unit }

// Thousandths of an inch.
type Gauge = Int where 6 <= it <= 130

data Strings { gauges: [Gauge; 9], extra: Small }

fn Strings.count(self) -> Int { 2 + @extra % 8 }

fn Strings.lines(self, first: Str, inner: Str, last: Str) -> Text {
  List
    .filled_by(@count(), i => {
      length = if i == 0 { first } else if i == @count() - 1 { last } else { inner }
      "string {length} 0.{@gauges[i].zero_pad(3)}in\n"
    })
    .join("")
}

// With outer strings that are equally thick, so that they splay alike.
fn Strings.balanced(take self) -> Strings {
  @gauges[@count() - 1] = @gauges[0]
  self
}

fn board_of(text: Str) -> Board { board.build(design.read(text)) }

fn wires(built: Board, number: Int, unit: Unit) -> List<Mm> {
  built.frets[number - 1].pieces.map(piece => built.wire(piece, unit))
}

test "every wire of an untapered neck is just its width, but not if that's a nanometer more" (
  strings: Strings,
  unit: Unit,
  steps: u8,
) {
  width = unit.step * (450 + Int(steps))
  (over, wire) = each((Mm(0), width), (Mm(0.000001), width + unit.step))
  built = board_of(
    strings.lines("25.5in", each("25.5in", "auto"), "25.5in")
      + "nut-width {width + over}\nheel-width {width + over}\nequal 12\nfrets 12"
  )
  for number in 1..=12 { expect wires(built, number, unit) == [wire] }
}

test "a tapered neck's wires are exact at the octaves" (strings: Strings, unit: Unit, steps: u8) {
  (width, taper) = (unit.step * (450 + Int(steps)), unit.step * each(1, 20))
  built = board_of(
    strings.balanced().lines("628.65", "auto", "628.65")
      + "nut-width {width}\nheel-width {width + taper * 3}\nequal 12\nfrets 24"
  )
  expect wires(built, 12, unit) == [width + taper * 2]
  expect wires(built, 24, unit) == [width + taper * 3]
}

test "a slanted wire is exact where it's 5/4 of the width" (
  strings: Strings,
  unit: Unit,
  steps: u8,
) {
  // The octave goes 3 along the neck for each 4 across. So do the inner strings' points if the
  // strings are all parallel, as they are if they're equally thick.
  alike = Strings { ..strings, gauges: [strings.gauges[0]; 9] }
  quarter = unit.step * (112 + Int(steps) / 8)
  spread = quarter * 4 - Mm(6) - Mm(0.0254) * alike.gauges[0]
  built = board_of(
    alike.lines("800", "auto", "{Mm(800) + (spread * 3).div(2, :down)}")
      + "nut-width {quarter * 4}\nheel-width {quarter * 4}\nequal 12\nfrets 12\nperpendicular 0"
  )
  expect wires(built, 12, unit) == [quarter * 5]
}

test "a slanted wire is exact over auto strings whose lengths aren't whole nanometers" {
  strings = Strings { gauges: [7; 9], extra: 6 }.lines("800", "auto", "970.5653")
  rest = "nut-width 4.72in\nheel-width 4.72in\nequal 12\nfrets 12\nperpendicular 0"
  expect wires(board_of(strings + rest), 12, :inches) == [149.86]  // 5.9 in
}

test "each piece of a split fret gets its slot's true length, rounded up" (
  strings: Strings,
  unit: Unit,
  steps: u8,
) {
  // Lengths are counted in parts of a nanometer here, so that half of a gap is whole.
  (count, parts) = (strings.count(), 2 * (strings.count() - 1))
  (width, thickness) = (unit.step * (450 + Int(steps)), unit.step * each(2, 3))
  half_gap = (width - unit.step * 40 - thickness * count).units

  // The first `cut` strings are tuned to another degree, and so get a piece of their own.
  cut = each(1..count)
  lines = List.filled_by(count, i => "string 600 {thickness} open {if i < cut { 1 } else { 0 }}\n")
  built = board_of(
    lines.join("")
      + "nut-width {width}\nheel-width {width}\nmargin {unit.step * 20}\n"
      + "notes 3/2 2\nfrets 1"
  )

  slots = [cut, count - cut].map(over => {
    (unit.step * 20 + thickness * over).units * parts + half_gap * (2 * over - 1)
  })

  expect wires(built, 1, unit)
    == slots.map(slot => unit.step * slot.ceil_div(unit.step.units * parts))
}
