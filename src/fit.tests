import ./samples { fanned_seven, neck_of, only_note, parallel }

fn row_of(text: Str, ideals: [Length]) -> List<Target> {
  strung = neck_of(text)
  List.filled_by(ideals.size, i => only_note(strung, i, ideals[i]))
}

fn square_row(ideals: [Length]) -> List<Target> {
  row_of(parallel("600", "600", "600", "perpendicular 0"), ideals)
}

fn fitted(row: [Target], max_slant: F64) -> Line {
  best_line(row, max_slant, cents_per_octave) else panic("some line is within an octave")
}

fn worst_error(row: [Target], line: Line) -> F64 {
  var worst = 0.0
  for target in row {
    sounding = target.string.path.meet(line).distance_to(target.string.saddle())
    worst = max(worst, (1200.0 * (sounding / to_float(target.ideal)).log2()).abs())
  }

  worst
}

test "points that are in line get that line" {
  line = fitted(square_row([300, 302, 304]), 1.0)
  expect line.x.is_near(298.0, 1e-5) and line.slant.is_near(-0.2, 1e-6)
}

test "a bend's error is shared equally, by pitch" {
  line = fitted(square_row([400, 441, 400]), 1.0)
  expect line.x.is_near(600.0 - 420.0, 1e-5) and line.slant.is_near(0.0, 1e-6)
}

test "the line leans no further than it may" {
  expect fitted(square_row([300, 320]), 0.25).slant.is_near(-0.25, 1e-6)
  expect fitted(square_row([320, 300]), 0.25).slant.is_near(0.25, 1e-6)
}

test "no nudge improves the line" (bends: [u8; 7], shift: i8, turn: i8) {
  row = row_of(fanned_seven, bends.map(bend => Length(units.to_mm(300.0 + F64(bend) / 20.0))))
  line = fitted(row, 5.0)
  nudged = Line { x: line.x + F64(shift) / 1e3, slant: line.slant + F64(turn) / 1e4 }
  expect worst_error(row, line) <= worst_error(row, nudged) + 2.0 * precision
}

test "a line is held a quarter of the way to the fret before, or to the one after" {
  // Left alone, it would be near x = 302.
  var row = square_row([300, 296, 300])
  (before, after, x) = each((300.0, 400.0, 303.0), (0.0, 304.0, 301.0), (296.0, 308.0, 302.0))
  row[1].leeway.before = Line { x: before, slant: 0.0 }
  for i in [0, 2] { row[i].leeway.after = Line { x: after, slant: 0.0 } }

  line = fitted(row, 1.0)
  expect line.x.is_near(x, 1e-5) and line.slant.is_near(0.0, 1e-6)
  expect row.all(target => target.leeway.allows(line))
}

test "there's no line where two strings' leeways don't meet, whatever error is allowed" {
  var row = square_row([300, 296])
  row[0].leeway.after = Line { x: 307.99999, slant: 0.0 }
  row[1].leeway.before = Line { x: 296.0, slant: 0.0 }
  expect best_line(row, 1.0, each(1.0, 100.0, 20_000.0)) is none
}

test "two very short strings get the line through their rounded points" {
  var row = square_row([1, 2])
  row[0].exact_point.x += 8e-7
  expect worst_error(row, fitted(row, 1.0)) < 1e-5
}
