// Compares the frets of fanned, tapered necks with trying every way to split them. The model takes
// only the strings' ends and their ideal lengths from the program.
import ./board
import ./design
import ./fret { Fret }
import ./instrument { Instrument }
import ./plane { Point }
import ./samples { fanned_seven, just_guitar }
import ./units { to_float }

// A string, which is in tune when this share of it vibrates.
data Note { nut: Point, saddle: Point, share: F64 }

fn Note.point_at(self, share: F64) -> Point {
  @saddle.moved((@nut.x - @saddle.x) * share, (@nut.y - @saddle.y) * share)
}

// The share that vibrates over a wire with this slant through `point`.
fn Note.share_over(self, point: Point, slant: F64) -> F64 {
  (@saddle.x - point.x - slant * (@saddle.y - point.y))
    / (@saddle.x - @nut.x - slant * (@saddle.y - @nut.y))
}

fn slant_between(a: Point, b: Point) -> F64 { (b.x - a.x) / (b.y - a.y) }

fn fan_slant(notes: [Note], share: F64) -> F64 {
  slant_between(notes[0].point_at(share), notes[notes.size - 1].point_at(share))
}

const slant_of_15_degrees = 0.267949192431123

fn steepest_playable(notes: [Note]) -> F64 {
  max(slant_of_15_degrees, max(fan_slant(notes, 1.0).abs(), fan_slant(notes, 0.0).abs()))
}

// A wire that suits the notes can be slid until it's at the end of one's allowed range, and then
// turned until it's at the end of another's or as steep as it may be. So try all of those.
fn can_share(notes: [Note], cents: F64, steepest: F64) -> Bool {
  ratio = F64(2).pow(cents / 1200.0)
  ends =
    notes.flat_map(note => [note.point_at(note.share / ratio), note.point_at(note.share * ratio)])
  for pivot in ends {
    others = ends.filter(end => end.y > pivot.y)
    for slant in others.map(end => slant_between(pivot, end)) + [-steepest, steepest] {
      suits = slant.abs() <= steepest and notes.all(note => {
        note.share / ratio - 1e-12 <= note.share_over(pivot, slant) <= note.share * ratio + 1e-12
      })

      if suits { return true }
    }
  }

  false
}

fn least_pieces(notes: [Note], cents: F64, steepest: F64) -> Int {
  // least[n] is the answer for the first n notes.
  var least = List.filled_by(notes.size + 1, n => n)
  for end in 1..=notes.size {
    for first in 0..end {
      if least[first] + 1 < least[end] and can_share(notes[first..end], cents, steepest) {
        least[end] = least[first] + 1
      }
    }
  }

  least[notes.size]
}

fn expect_best_split(placed: Fret, notes: [Note], tolerance: F64) {
  // An error is rounded to the nearest 0.001 cent, from a length that's rounded to a nanometer, so
  // one that's almost exactly 0.0005 over the tolerance may go either way.
  steepest = steepest_playable(notes)
  expect placed.pieces.size <= least_pieces(notes, tolerance + 0.00045, steepest)
  expect placed.pieces.size >= least_pieces(notes, tolerance + 0.00055, steepest)

  worst = to_float(placed.worst_error())
  if worst > 0.0 {
    expect least_pieces(notes, worst - 0.00055, steepest) > placed.pieces.size
  }
}

fn expect_best_lines(placed: Fret, notes: [Note]) {
  steepest = steepest_playable(notes)
  for piece in placed.pieces {
    own = notes[piece.first..piece.end]
    expect piece.line.slant.abs() <= steepest + 1e-9
    if own is [lone] {
      expect piece.line.slant.is_near(fan_slant(notes, lone.share), 1e-9)
    }

    worst = placed.stops[piece.first..piece.end].map(stop => stop.error().abs()).max()
      else panic("a piece has a string")
    if worst > 0 {
      expect not can_share(own, to_float(worst) - 0.00055, steepest)
    }
  }
}

fn expect_best_frets(text: Str) {
  plan = design.read(text)
  built = board.build(plan)
  for placed in built.frets {
    notes = List.filled_by(placed.stops.size, i => {
      string = built.neck.strings[i]
      share = to_float(placed.stops[i].ideal) / to_float(string.length)
      Note { nut: string.path.start, saddle: string.saddle(), share }
    })

    expect_best_split(placed, notes, to_float(plan.tolerance))
    expect_best_lines(placed, notes)
  }
}

test "no playable split of an example's fret has fewer pieces, or as many and less error" {
  tolerance = each("0", "0.1", "2", "5", "12", "20")
  expect_best_frets(
    each(
      fanned_seven.replace("tolerance 1", "tolerance {tolerance}"),
      just_guitar.replace("tolerance 2", "tolerance {tolerance}"),
      just_guitar.replace("tolerance 2", "tolerance {tolerance}").replace("660", "720"),
    )
  )
}

test "no playable split of any fret has fewer pieces, or as many and less error" (
  made: Instrument,
) {
  expect_best_frets(made.design_text())
}
