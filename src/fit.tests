import ./design
import ./samples { fanned_seven, parallel }

fn row_of(text: Str, ideals: [Length]) -> List<Target> {
  strings = neck.lay_out(design.read(text)).strings
  List.filled_by(ideals.size, i => Target { string: strings[i], ideal: ideals[i] })
}

fn square_row(ideals: [Length]) -> List<Target> {
  row_of(parallel("600", "600", "600", "perpendicular 0"), ideals)
}

fn worst_error(row: [Target], line: Line) -> F64 {
  var worst = 0.0
  for target in row {
    sounding = target.string.path.meet(line).distance_to(target.string.saddle())
    worst = max(worst, (1200.0 * (sounding / to_float(target.ideal)).log2()).abs())
  }

  worst
}

test "points that are in line get that line" {
  line = best_line(square_row([300, 302, 304]), 1.0)
  expect line.x.is_near(298.0, 1e-5) and line.slant.is_near(-0.2, 1e-6)
}

test "a bend's error is shared equally, by pitch" {
  line = best_line(square_row([400, 441, 400]), 1.0)
  expect line.x.is_near(600.0 - 420.0, 1e-5) and line.slant.is_near(0.0, 1e-6)
}

test "the line leans no further than it may" {
  expect best_line(square_row([300, 320]), 0.25).slant.is_near(-0.25, 1e-6)
  expect best_line(square_row([320, 300]), 0.25).slant.is_near(0.25, 1e-6)
}

test "no nudge improves the line" (bends: [u8; 7], shift: i8, turn: i8) {
  row = row_of(fanned_seven, bends.map(bend => Length(units.to_mm(300.0 + F64(bend) / 20.0))))
  line = best_line(row, 5.0)
  nudged = Line { x: line.x + F64(shift) / 1e3, slant: line.slant + F64(turn) / 1e4 }
  expect worst_error(row, line) <= worst_error(row, nudged) + 2.0 * precision
}
