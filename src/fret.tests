import ./samples { neck_of, only_note, parallel }

// Parallel strings of 600 mm, 10 mm apart, with the nut at x = 0.
fn square_neck(strings: Int) -> Neck {
  width = 10 * strings - 3
  text = "nut-width {width}\nheel-width {width}\nequal 12\nfrets 12\nperpendicular 0\n"
  neck_of(text + "string 600 1\n".repeat(strings))
}

fn fret_for(ideals: [Length], tolerance: Tolerance) -> Fret {
  square = square_neck(ideals.size)
  row = List.filled_by(ideals.size, i => only_note(square, i, ideals[i]))
  place(square, row, tolerance)
}

fn Fret.spans(self) -> Text { @pieces.map(piece => "{piece.first}..{piece.end}").join(" ") }

test "a row that's in line stays straight with no tolerance at all" {
  fret = fret_for([300, 301, 302, 303], 0)
  expect fret.spans() == "0..4" and fret.worst_error() == 0
}

test "a fret stays straight at the tolerance, and is split just past it" {
  // 301/300 is 5.761 cents, which a straight fret halves.
  straight = fret_for([300, 301, 300], 2.881)
  expect straight.spans() == "0..3"
  expect straight.stops.map(stop => stop.error()) == [-2.881, 2.881, -2.881]

  split = fret_for([300, 301, 300], 2.88)
  expect split.spans() == "0..2 2..3" and split.worst_error() == 0
}

test "two strings don't share a wire that's too steep to play" {
  expect fret_for([300, 302.6], 0).spans() == "0..2"
  apart = fret_for([300, 310], 2)
  expect apart.spans() == "0..1 1..2"
  expect apart.pieces[1].line == Line { x: 290.0, slant: 0.0 }
}

test "on a fanned neck, two strings share a wire that's as steep as the bridge, and no steeper" {
  // The bridge goes 10 mm along the neck from one string to the next.
  fanned = neck_of(parallel("600", "610", "620", "perpendicular 0"))
  cases: List<(Length, Text)> = [
    (300.01, "0..2"),
    (299.99, "0..1 1..2"),
    (319.99, "0..2"),
    (320.01, "0..1 1..2"),
  ]
  for (ideal, spans) in cases {
    row = [only_note(fanned, 0, 300), only_note(fanned, 1, ideal)]
    expect place(fanned, row, 0).spans() == spans
  }
}

test "the split is where it leaves the least error, and not where the first piece runs out" {
  expect fret_for([300, 300, 300, 301], 2).spans() == "0..4"
  fret = fret_for([300, 300, 300, 301, 303, 305], 2)
  expect fret.spans() == "0..3 3..6" and fret.worst_error() == 0
}

test "a split moves to save as little as 0.001 cent" {
  // The first two would need a wire that's a hair steeper than 15 degrees.
  expect fret_for([300, 302.6798], 1).worst_error() == 0.001
  expect fret_for([300, 302.6798, 301], 1).spans() == "0..1 1..3"
}

// The model. Evenly spaced parallel strings have a line through all their allowed ranges if each
// three of them do, and no two need too steep a line.
fn can_share(ideals: [F64], cents: F64) -> Bool {
  ratio = F64(2).pow(cents / 1200.0)
  for a in 0..ideals.size {
    for c in a + 1..ideals.size {
      rise = max(ideals[a], ideals[c]) / ratio - min(ideals[a], ideals[c]) * ratio
      if rise > 2.679491924 * F64(c - a) { return false }
      for b in a + 1..c {
        between = ideals[a] + (ideals[c] - ideals[a]) * F64(b - a) / F64(c - a)
        if max(between, ideals[b]) / ratio > min(between, ideals[b]) * ratio { return false }
      }
    }
  }

  true
}

fn least_pieces(ideals: [F64], cents: F64) -> Int {
  var least = ideals.size
  for size in 1..=ideals.size {
    if can_share(ideals[..size], cents) {
      least = min(least, 1 + least_pieces(ideals[size..], cents))
    }
  }

  least
}

test "no way of splitting has fewer pieces, or as many and less error" (
  bends: [u8; 6],
  tenths: u8,
) {
  ideals = bends.map(bend => 300.0 + F64(bend) / 20.0)
  tolerance = Tolerance(Cents.units(Int(tenths) * 100))
  fret = fret_for(ideals.map(ideal => Length(units.to_mm(ideal))), tolerance)

  // Errors are rounded to the nearest 0.001 cent before they're compared.
  expect fret.pieces.size == least_pieces(ideals, to_float(tolerance) + 0.0005)
  if fret.worst_error() > 0 {
    expect least_pieces(ideals, to_float(fret.worst_error()) - 0.001) > fret.pieces.size
  }
}
