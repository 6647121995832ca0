import ./samples { board_of, fanned_seven, just_guitar, parallel, partch_guitar, steep_fan }

test "an ordinary neck matches the usual table for 650 mm" {
  board = board_of(parallel("650", "650", "650", "tolerance 0"))
  for (number, from_nut) in [(1, 36.48), (2, 70.92), (5, 163.05), (7, 216.18), (12, 325.0)] {
    placed = board.frets[number - 1]
    expect placed.stops.all(stop => (650.0 - to_float(stop.actual)).is_near(from_nut, 0.005))
  }

  expect board.frets.all(placed => not placed.is_split())
  expect board.total_wire(:millimeters) == 324.0  // 12 frets of 27 mm
  expect board.neck.strings[0].path.distance_to(board.end).is_near(335.0, 1e-5)
}

test "an even fan has straight frets, with a little error from the spacing at the nut" {
  board = board_of(fanned_seven)
  expect board.frets.size == 24
  expect board.frets.all(placed => not placed.is_split() and 0 < placed.worst_error() <= 1)
}

test "an odd string length splits the frets from where its error outgrows the tolerance" {
  // The middle stop is out of line by 4 mm * (2^(n/12) - 1) / 600 mm, and a fret halves that:
  // 1.92 cents at the 5th fret, and 2.38 at the 6th.
  board = board_of(parallel("600", "604", "600"))
  expect board.frets.map(placed => placed.pieces.size) == [1, 1, 1, 1, 1, 2, 2, 2, 2, 2, 2, 2]
}

test "in just intonation the frets are split, but not the octave" {
  board = board_of(just_guitar)
  expect board.frets[0].is_split() and not board.frets[11].is_split()
}

test "the pieces of a fret end in the middle of a gap" {
  board = board_of(parallel("600", "640", "600"))
  expect board.frets[11].pieces.map(piece => board.wire(piece, :millimeters)) == [8.5, 10.0, 8.5]
}

test "each string lies over its own piece, even where the strings nearly meet" {
  board = board_of("""
    string 600 0.2
    string 700 0.2 open 1
    nut-width 60
    heel-width 8.2
    notes 9/8 2
    frets 11
    perpendicular 40
    overhang 1
    """)
  expect board.frets[10].is_split()
  for piece in board.frets.flat_map(placed => placed.pieces) {
    slot = slot_for(board.neck, piece)
    for string in board.neck.strings[piece.first..piece.end] {
      expect slot.start.y + 0.1 < string.path.meet(piece.line).y < slot.end.y - 0.1
    }
  }
}

test "a slanted fret takes more wire, rounded up" {
  board = board_of(parallel("600", "auto", "640", "perpendicular 0"))
  expect board.wire(board.frets[11].pieces[0], :millimeters) == 38.2  // 27 mm at 45 degrees
}

test "a board that would reach a saddle is refused" {
  text = each(
    parallel("600", "600", "600", "overhang 300"),
    parallel("600", "300", "600"),
    parallel("600", "600", "600").replace("frets 12", "frets 4294967295"),
  )
  expect board_of(text) fails BoardError.reaches_saddle
}

test "the board may end just over 1 mm from the saddles" {
  expect board_of(parallel("600", "600", "600", "overhang 298.99")) succeeds
  expect board_of(parallel("600", "600", "600", "overhang 299.01")) fails BoardError.reaches_saddle
}

test "frets that are too close for their wire are found" {
  expect board_of(fanned_seven).crowded_frets() == []

  // The steps are 600 mm * (1 - 2^(-1/200)) * 2^(-(n-1)/200): 2.005 mm, then 1.998 at the 12th.
  dense = parallel("600", "600", "600").replace("equal 12", "equal 200")
  expect board_of(dense).crowded_frets() == [12]
}

test "frets that are too close at just one edge of a fan are found" {
  // At the short edge, the fan is that of a 597.9 mm string: 2.005 mm, then 1.998 at the 11th.
  (first, last) = each(("600", "612"), ("612", "600"))
  dense = parallel(first, "auto", last, "perpendicular 0").replace("equal 12", "equal 200")
  expect board_of(dense).crowded_frets() == [11, 12]
}

test "a fret that's too close to a slanted nut is found" {
  // The first fret is 2.04 mm from the nut along the short edge, but both lean 45 degrees.
  (first, last) = each(("600", "660"), ("660", "600"))
  dense = parallel(first, "auto", last).replace("equal 12", "equal 200")
  expect board_of(dense).crowded_frets() == [1, 2, 3, 4, 5, 6, 7, 8, 9, 10, 11, 12]
}

test "slanted frets are too close sooner than their spacing along the neck shows" {
  // Frets 99 and 100 lean 40 degrees. They're 2.4 mm apart along the edge, but 1.8 mm side to side.
  crowded = board_of("""
    string 25in 0.3
    string 27.5in 1.35
    nut-width 43
    heel-width 56
    equal 72
    frets 130
    perpendicular 0
    """)
    .crowded_frets()
  expect crowded.has(100) and not crowded.has(90)
}

test "a piece that's too close to the nut or to another piece is found" {
  // The 3 cent step comes first on two of the strings, and third on the odd one.
  odd = each(0..3)
  strings = List.filled_by(3, i => "string 600 1 open {if i == odd { 1 } else { 0 }}\n").join("")
  rest = "nut-width 27\nheel-width 27\nnotes 3c 200c 400c\nfrets 3\ntolerance 1"
  expect board_of(strings + rest).crowded_frets() == [1, 3]
}

test "Partch's scale takes more pieces, so that none leans into the fret before" {
  board = board_of(partch_guitar)
  expect board.crowded_frets() == []
  expect board.frets.sum(placed => placed.pieces.size) == 189
  expect board.total_wire(:millimeters) == 2208.3
  expect board.frets[35].errors() == [[0], [0], [0], [0.182, -0.182], [0]]
  expect board.frets[36].errors() == [[0], [0], [0], [0, 0], [0]]
  expect board.frets[37].errors() == [[0, 0], [0.427, 0.975], [0, 0]]
}

test "strings don't share a wire that would run into the nut" {
  board = board_of("""
    string 350 0.4 open 4
    string auto 0.6 open 0
    string 380 1 open 4
    nut-width 30
    heel-width 30
    notes 81/80 33/32 21/20 16/15 9/8 5/4 4/3 3/2 5/3 2
    frets 2
    """)
  expect board.frets[0].pieces.map(piece => board.wire(piece, :millimeters)) == [9.5, 12.6, 10.2]
  expect board.frets[1].pieces.map(piece => board.wire(piece, :millimeters)) == [9.2, 12.5, 9.8]
  expect board.crowded_frets() == []
}

// The middle string's steps are 18 and 10 cents, and the others' are 24 and 18.
fn close_steps(frets: Int, tolerance: F64) -> Board {
  board_of("""
    string 400 0.5
    string 400 1 open 1
    string 400 2
    nut-width 30
    heel-width 30
    notes 24c 42c 52c 2
    frets {frets}
    tolerance {tolerance}
    """)
}

// The errors on the strings of each piece.
fn Fret.errors(self) -> List<List<units.Cents>> {
  @pieces.map(piece => @stops[piece.first..piece.end].map(stop => stop.error()))
}

test "a wire that's held back from the next fret stays whole if it's still in tune" {
  board = close_steps(2, 4.0)
  expect board.frets[0].errors() == [[-3.505, 2.495, -3.505]]
  expect board.frets[1].errors() == [[1.244, 3.475], [0]]
  expect board.total_wire(:millimeters) == 60.7 and board.crowded_frets() == [2]
}

test "a wire is split if holding it back would put it out of tune" {
  board = close_steps(2, 3.2)
  expect board.frets[0].errors() == [[0], [-0.375, -0.375]]
  expect board.frets[1].errors() == [[0], [0], [0]]
  expect board.total_wire(:millimeters) == 60.5 and board.crowded_frets() == [2]
}

test "nothing holds the last fret back from the bridge" {
  expect close_steps(1, 3.2).frets[0].errors() == [[-3, 3, -3]]
}

test "frets that are only close stay straight, and are found to be crowded" {
  text = parallel("400", "auto", "420").replace("width 27", "width 30")
  board = board_of(text.replace("equal 12\nfrets 12", "equal 200\nfrets 2"))
  expect board.frets.all(placed => placed.errors() == [[0, 0, 0]])
  expect board.total_wire(:millimeters) == 62.5 and board.crowded_frets() == [1, 2]
}

test "a fan that comes to a point on the board, or just at its edge, is refused" {
  (first, last) = each((500, 700), (700, 500))
  expect board_of(steep_fan(each(30.0, 24.5), first, last)) fails BoardError.slots_cross
  expect board_of(steep_fan(24.499999, first, last)) succeeds

  close = board_of(steep_fan(24.0, first, last))
  expect close.frets.all(placed => placed.errors() == [[0, 0]])
  expect close.total_wire(:millimeters) == 817.4 and close.crowded_frets() == [1, 2, 3]
}

test "a piece that misses the nut by less than a drawing can show is only crowded" {
  strings = List.filled_by(6, i => "string {640 - 2 * i} 0.2\n").join("")
  board = board_of(
    strings + """
      string 630.5 0.6 open 2
      nut-width 6046
      heel-width 6046.5
      margin 3000
      notes 12c 21c 36c
      frets 4
      perpendicular 5
      tolerance 0
      """
  )
  tip = slot_for(board.neck, board.frets[0].piece_under(6)).end
  expect 1e-5 < tip.x - board.corners()[3].x < 1e-4
  expect board.crowded_frets().has(1)
}

test "a lone fret that would cross the nut is refused" {
  expect board_of(steep_fan(30.0).replace("frets 3", "frets 1")) fails BoardError.slots_cross
}

test "frets that would meet between two strings are refused" {
  // The fan of a 100 mm middle string comes to a point 5 mm from it, which is the side of its
  // strip.
  (first, last) = each(("600", "1000"), ("1000", "600"))
  text = parallel(first, "100.0", last).replace("frets 12", "frets 1")
  expect board_of(text) fails BoardError.slots_cross
  expect board_of(text.replace("100.0", "100.01")) succeeds
}

test "reaching a saddle comes before crossing, as a reason to refuse a design" {
  expect board_of(steep_fan(30.0) + "overhang 500") fails BoardError.reaches_saddle
  expect board_of(steep_fan(30.0).replace("frets 3", "frets 999")) fails BoardError.reaches_saddle
}

test "the steepest fan on the widest board is refused, and doesn't overflow" {
  expect board_of("""
    string 50000 0.000001mm
    string 100000 0.000001mm
    nut-width 98000.000003
    heel-width 98000.000003
    margin 49000
    equal 12
    frets 1
    """) fails BoardError.slots_cross
}

test "a string can't hang over either edge, even past the last fret" {
  // The outer strings splay by 5 mm, so they use up their 3 mm margins 360 mm from the nut on the
  // short one, which is 60 mm past its 12th fret. On the long one, it's 64 mm past.
  (first, last) = each(("600", "640"), ("640", "600"))
  text = parallel(first, "auto", last, "bridge-spacing 15\nperpendicular 12\n")
  expect board_of(text + "overhang 59.9") succeeds
  expect board_of(text + "overhang 60.1") fails BoardError.hangs_over
}

test "a string that's flush with a parallel edge doesn't hang over it further on" {
  // The short string splays by 5 in 12, and covers just its margin of the slanted nut.
  text = "string 195 1\nstring 565 1\nnut-width 595\nheel-width 670\nmargin 0.125\n"
  expect board_of(text + "equal 12\nfrets 12\nperpendicular 12") succeeds
}

test "a heel that's narrower than the strings is refused for its edges" {
  text = parallel("600", "auto", "640", "bridge-spacing 10")
  width = each("20.9", "10", "0.000001")
  expect board_of(text.replace("heel-width 27", "heel-width {width}")) fails BoardError.hangs_over
}

test "a front stop may be just 1 mm past the end of the board, along the neck" {
  // The short string's saddle is 290 mm past the board, and its setback takes the stops with it.
  (first, last) = each(("600", "640"), ("640", "600"))
  text = parallel(first, "auto", last).replace("600 1", "600 1 setback 0.1")
  expect board_of(text + "bridge-travel 578.2") succeeds
  expect board_of(text + "bridge-travel 578.20001") fails BoardError.reaches_front_stop
}

test "reaching a front stop comes before crossing, as a reason to refuse a design" {
  expect board_of(steep_fan(30.0) + "bridge-travel 1000") fails BoardError.reaches_front_stop
}
