// Compares the split that each fret gets with listing every split, and ranking them. The model
// takes each piece's line from `fit`, and splits.tests checks those.
import ./board { Board }
import ./design
import ./instrument { Instrument, Small }
import ./leeway { Strip }
import ./samples { just_guitar, neck_of, only_note, parallel, partch_guitar }
import ./units { Cents, Tolerance, pitch_error, to_float, to_mm }

// A piece under `strings` strings. `error` is its worst, and `lean` is in degrees from the fan.
data Wire { strings: Int, line: Line, error: Cents, lean: Int }

fn row_at(plan: design.Design, built: Board, number: Int) -> List<Target> {
  List.filled_by(built.neck.strings.size, i => {
    string = built.neck.strings[i]
    places = built.frets.map(placed => built.neck.own_place(string, placed.stops[i].ideal))
    strip = Strip { sides: built.neck.sides(i), places: [built.neck.nut] + places }
    ideal = built.frets[number - 1].stops[i].ideal
    exact_point = string.exact_point(plan.scale.sounding_share(string.open, u32(number)))
    Target { string, ideal, exact_point, leeway: strip.leeway(number) }
  })
}

// Returns none if these strings can't share a wire.
fn wire_under(row: [Target], steepest: F64, tolerance: Tolerance) -> Wire? {
  line = if row is [lone] { lone.leeway.own } else { try fit.best_line(row, steepest, 100.0) }
  var error: Cents = 0, lean = 0
  for target in row {
    if not target.leeway.allows(line) { return none }
    sounding = target.string.length - to_mm(target.string.path.distance_to(line))
    error = max(error, pitch_error(target.ideal, units.Length(sounding)).abs())

    // A line is fitted to a few millionths of a degree, so a half may come out a hair short.
    own = target.leeway.own.slant
    angle = (line.slant - own).abs().atan2(1.0 + line.slant * own).to_degrees()
    while angle >= F64(lean) + 0.49995 { lean += 1 }
  }

  if error > tolerance { none } else { Wire { strings: row.size, line, error, lean } }
}

fn every_split(row: [Target], steepest: F64, tolerance: Tolerance) -> List<List<Wire>> {
  // splits[n] has those of the first n strings.
  var splits: List<List<List<Wire>>> = [[[]]]
  for end in 1..=row.size {
    var found = List<List<Wire>>()
    for first in 0..end {
      wire = wire_under(row[first..end], steepest, tolerance) else continue
      for before in splits[first] { found.push(before + [wire]) }
    }

    splits.push(found)
  }

  splits[row.size]
}

fn worst_error(split: [Wire]) -> Cents {
  split.map(wire => wire.error).max() else panic("a fret has a piece")
}

fn expect_best_ranked(text: Str) {
  plan = design.read(text)
  built = board.build(plan)
  for index, placed in built.frets {
    splits = every_split(row_at(plan, built, index + 1), built.neck.max_slant(), plan.tolerance)
    best = splits.min_by(
      split => (
        split.size,
        worst_error(split),
        split.sum(wire => wire.lean),
        split.map(wire => -wire.strings),
      )
    ) else panic("each string can have a piece to itself")

    expect placed.pieces.map(piece => piece.end - piece.first) == best.map(wire => wire.strings)
    expect placed.pieces.map(piece => piece.line) == best.map(wire => wire.line)
    expect placed.worst_error() == worst_error(best)
  }
}

test "of an example's equally good splits, the one that leans least is used" {
  text = each(just_guitar.replace("tolerance 2", ""), partch_guitar)
  expect_best_ranked(text + "\ntolerance {each(0, 2, 7)}")
}

test "of any fret's equally good splits, the one that leans least is used" (made: Instrument) {
  expect_best_ranked(made.each_layout().text())
}

test "the split that leans least is used where close frets hold each other's wires back" (
  made: Instrument,
  steps: [Small; 3],
) {
  expect_best_ranked(each(made.dense_design(steps), made.uneven_design(steps)).text())
}

test "the split that leans least is used on twelve strings" (bends: [Small; 12], fan: Small) {
  strings = List.filled_by(12, i => "string {640 + fan * i + bends[i] / 4} 0.5\n").join("")
  rest = "nut-width 89\nheel-width 89\nequal 2\nfrets 2\ntolerance {each(0, 1, 3)}"
  expect_best_ranked(strings + rest)
}

test "a lean of half a degree goes up, though the fitted line is a hair short of it" {
  // The whole fan is at the bridge's slant, and the wire is held to 15 degrees.
  (slant, lean) = each((0.5, 15), (0.501, 14), (7.5, 8), (-7.5, 23), (-7.499, 22))
  bridge = "bridge-spacing 10\nbridge-travel 8\nbridge-slant {slant}"
  strung = neck_of(parallel("600", "600", "600", bridge))
  row = [only_note(strung, 0, 310), only_note(strung, 1, 300)]
  line = fit.best_line(row, strung.max_slant(), 100.0) else panic("the notes are near each other")
  expect from_fan(line, row) == lean
}
