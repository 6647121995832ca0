// Compares the frets of fanned, tapered necks with trying every way to split them. The model takes
// only the strings' ends, their ideal lengths and the sides of their strips from the program.
import ./board { Board }
import ./design
import ./fret { Fret }
import ./instrument { Instrument, Small }
import ./plane { Point, Ray }
import ./samples { board_of, fanned_seven, just_guitar, partch_guitar }
import ./stringing
import ./units { to_float }

// A string, which is in tune when this share of it vibrates. A wire that it shares can't pass on
// the nut's side of a point in `nearest`, or on the bridge's side of one in `furthest`.
data Note {
  nut: Point,
  saddle: Point,
  share: F64,
  nearest: List<Point> = [],
  furthest: List<Point> = [],
}

fn Note.point_at(self, share: F64) -> Point {
  @saddle.moved((@nut.x - @saddle.x) * share, (@nut.y - @saddle.y) * share)
}

// The share that vibrates over a wire with this slant through `point`.
fn Note.share_over(self, point: Point, slant: F64) -> F64 {
  (@saddle.x - point.x - slant * (@saddle.y - point.y))
    / (@saddle.x - @nut.x - slant * (@saddle.y - @nut.y))
}

fn Note.may_stray_to(self, point: Point, slant: F64) -> Bool {
  @nearest.all(limit => past(limit, point, slant) <= 1e-11)
    and @furthest.all(limit => past(limit, point, slant) >= -1e-11)
}

// The program measures a wire's leeway in whole picometers, so a wire that's within a few of its
// limit may go either way.
const hair = 3e-9

fn Note.with_more_leeway(self, more: F64) -> Note {
  Note {
    ..self,
    nearest: @nearest.map(limit => limit.moved(-more, 0.0)),
    furthest: @furthest.map(limit => limit.moved(more, 0.0)),
  }
}

// How far `other` is toward the bridge from a wire with this slant through `point`.
fn past(other: Point, point: Point, slant: F64) -> F64 {
  other.x - point.x - slant * (other.y - point.y)
}

fn slant_between(a: Point, b: Point) -> F64 { (b.x - a.x) / (b.y - a.y) }

fn fan_slant(notes: [Note], share: F64) -> F64 {
  slant_between(notes[0].point_at(share), notes[notes.size - 1].point_at(share))
}

// The end, on this side of its strip, of the slot that string i would have to itself.
fn own_tip(notes: [Note], i: Int, side: Ray) -> Point {
  slant = fan_slant(notes, notes[i].share)
  run = past(notes[i].point_at(notes[i].share), side.start, slant) / (1.0 - slant * side.taper)
  side.start.moved(run, run * side.taper)
}

fn quarter_way(from: Point, to: Point) -> Point {
  Point { x: 0.75 * from.x + 0.25 * to.x, y: 0.75 * from.y + 0.25 * to.y }
}

const slant_of_15_degrees = 0.267949192431123

fn steepest_playable(notes: [Note]) -> F64 {
  max(slant_of_15_degrees, max(fan_slant(notes, 1.0).abs(), fan_slant(notes, 0.0).abs()))
}

// A wire that suits the notes can be slid until it's at the end of an allowed range, and then
// turned until it's at the end of another or as steep as it may be. So try all of those.
fn can_share(notes: [Note], cents: F64, steepest: F64) -> Bool {
  ratio = F64(2).pow(cents / 1200.0)
  ends = notes.flat_map(note => [
    note.point_at(note.share / ratio),
    note.point_at(note.share * ratio),
  ]) + notes.flat_map(note => note.nearest + note.furthest)
  for pivot in ends {
    others = ends.filter(end => end.y > pivot.y)
    for slant in others.map(end => slant_between(pivot, end)) + [-steepest, steepest] {
      suits = slant.abs() <= steepest and notes.all(note => {
        note.share / ratio - 1e-12 <= note.share_over(pivot, slant) <= note.share * ratio + 1e-12
          and note.may_stray_to(pivot, slant)
      })

      if suits { return true }
    }
  }

  false
}

fn least_pieces(notes: [Note], cents: F64, steepest: F64) -> Int {
  // least[n] is the answer for the first n notes.
  var least = List.filled_by(notes.size + 1, n => n)
  for end in 1..=notes.size {
    for first in 0..end {
      if least[first] + 1 < least[end] and can_share(notes[first..end], cents, steepest) {
        least[end] = least[first] + 1
      }
    }
  }

  least[notes.size]
}

fn expect_best_split(placed: Fret, notes: [Note], tolerance: F64) {
  // An error is rounded to the nearest 0.001 cent, from a length that's rounded to a nanometer, so
  // one that's almost exactly 0.0005 over the tolerance may go either way.
  steepest = steepest_playable(notes)
  tight = notes.map(note => note.with_more_leeway(-hair))
  loose = notes.map(note => note.with_more_leeway(hair))
  expect placed.pieces.size <= least_pieces(tight, tolerance + 0.00045, steepest)
  expect placed.pieces.size >= least_pieces(loose, tolerance + 0.00055, steepest)

  worst = to_float(placed.worst_error())
  if worst > 0.0 {
    expect least_pieces(tight, worst - 0.00055, steepest) > placed.pieces.size
  }
}

fn expect_best_lines(placed: Fret, notes: [Note]) {
  steepest = steepest_playable(notes)
  for piece in placed.pieces {
    own = notes[piece.first..piece.end]
    expect piece.line.slant.abs() <= steepest + 1e-9
    expect own.all(
      note => note.with_more_leeway(hair).may_stray_to(piece.line.at(0.0), piece.line.slant)
    )
    if own is [lone] {
      expect piece.line.slant.is_near(fan_slant(notes, lone.share), 1e-9)
    }

    worst = placed.stops[piece.first..piece.end].map(stop => stop.error().abs()).max()
      else panic("a piece has a string")
    if worst > 0 {
      tight = own.map(note => note.with_more_leeway(-hair))
      expect not can_share(tight, to_float(worst) - 0.00055, steepest)
    }
  }
}

// Fret 0 is the nut.
fn notes_at(built: Board, number: Int) -> List<Note> {
  List.filled_by(built.neck.strings.size, i => {
    string = built.neck.strings[i]
    ideal = if number == 0 { string.length } else { built.frets[number - 1].stops[i].ideal }

    // An ideal length is measured from the end of the string's rounded length.
    share = to_float(ideal) / to_float(string.length)
    Note { nut: string.path.start, saddle: string.stopped_at(0.0), share }
  })
}

fn limited_notes_at(built: Board, number: Int) -> List<Note> {
  var notes = notes_at(built, number)
  for i in 0..notes.size {
    for side in [built.neck.border(i), built.neck.border(i + 1)] {
      own = own_tip(notes, i, side)
      notes[i].nearest.push(quarter_way(own, own_tip(notes_at(built, number - 1), i, side)))
      if number < built.frets.size {
        notes[i].furthest.push(quarter_way(own, own_tip(notes_at(built, number + 1), i, side)))
      }
    }
  }

  notes
}

fn expect_best_frets(text: Str) {
  plan = design.read(text)
  built = board.build(plan)
  for index, placed in built.frets {
    notes = limited_notes_at(built, index + 1)
    expect_best_split(placed, notes, to_float(plan.tolerance))
    expect_best_lines(placed, notes)
  }
}

test "no playable split of an example's fret has fewer pieces, or as many and less error" {
  tolerance = each("0", "0.1", "2", "5", "12", "20")
  expect_best_frets(
    each(
      fanned_seven.replace("tolerance 1", "tolerance {tolerance}"),
      just_guitar.replace("tolerance 2", "tolerance {tolerance}"),
      just_guitar.replace("tolerance 2", "tolerance {tolerance}").replace("660", "720"),
    )
  )
}

test "no playable split of any fret has fewer pieces, or as many and less error" (
  made: Instrument,
) {
  expect_best_frets(made.each_layout().text())
}

test "no playable split of a fret in Partch's scale has fewer pieces, or as many and less error" {
  expect_best_frets(partch_guitar + "\ntolerance {each(0, 2, 7)}")
}

test "no playable split is better where close frets hold each other's wires back" (
  made: Instrument,
  steps: [Small; 3],
) {
  uneven = made.uneven_design(steps)
  expect_best_frets(each(made.dense_design(steps), uneven, made.spaced(uneven)).text())
}

test "two strings' leeways may miss each other, or overlap, by a few picometers" {
  // They overlap at the 7th fret, and miss at the 10th.
  text = """
    string 641 0.2 open 1
    string 638 0.2 open 2
    nut-width 17
    heel-width 17.25
    notes 2c 4c 8c
    frets 11
    perpendicular 0
    tolerance 0.05
    """
  expect_best_frets(text)
  frets = board_of(text).frets
  expect not frets[6].is_split() and frets[9].is_split()
}

// The least that any string's own place moves toward the bridge, from one fret to the next.
fn least_advance(plan: design.Design) -> F64 {
  strung = stringing.lay_out(plan)
  rows = List.filled_by(plan.frets + 1, number => strung.strings.map(string => {
    share = plan.scale.sounding_share(string.open, u32(number))
    Note { nut: string.path.start, saddle: string.saddle(), share }
  }))

  var least = F64.infinity()
  for i in 0..strung.strings.size {
    for side in [strung.border(i), strung.border(i + 1)] {
      tips = rows.map(notes => own_tip(notes, i, side))
      for n in 1..tips.size { least = min(least, tips[n].x - tips[n - 1].x) }
    }
  }

  least
}

test "frets are said to cross just where no way of splitting would keep them apart" (
  made: Instrument,
  steps: [Small; 3],
) {
  text = made.uneven_design(steps, margin: each(300.0, 500.0, 800.0)).text()
  plan = design.read(text)
  _ = board.build(plan) catch board.BoardError(problem) {
    // On so wide a board, a slot's tip may reach the saddles, and that reason comes first.
    expect problem is :reaches_saddle or least_advance(plan) <= 0.0
    return
  }

  expect least_advance(plan) > 0.0
}
