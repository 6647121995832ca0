// Fits a straight line through a row of stopping points, so that its worst pitch error is least.
import ./neck { String }
import ./plane { Line, Point }
import ./units { Length, cents_per_octave, to_float }

// The search stops this near the best error, in cents. Errors are reported to 0.001.
const precision = 1e-6

// A note is in tune when `ideal` of its string vibrates.
pub data Target { string: String, ideal: Length }

// Where stopping the string would make the note this many cents sharp.
pub fn Target.point(self, cents: F64 = 0.0) -> Point {
  @string.stopped_at(to_float(@ideal) * (-cents / cents_per_octave).exp2())
}

// Least squares won't do here: it can leave one string out of tune when another line suits them
// all.
pub fn best_line(row: [Target], max_slant: F64) -> Line {
  require row.size >= 2

  // Allow more and more error until some line fits, and then bisect.
  var too_tight = 0.0, enough = 1.0
  while line_within(row, enough, max_slant) is none {
    too_tight = enough
    enough *= 2.0
  }

  while enough - too_tight > precision {
    middle = (too_tight + enough) / 2.0
    if line_within(row, middle, max_slant) is none { too_tight = middle } else { enough = middle }
  }

  line_within(row, enough, max_slant) else panic("a line was found for this error")
}

// A line has to pass on the bridge's side of each string's flattest allowed point, and on the nut's
// side of each one's sharpest. So each pair of a flat point and a sharp one limits its slant.
fn line_within(row: [Target], cents: F64, max_slant: F64) -> Line? {
  flats = row.map(target => target.point(-cents))
  sharps = row.map(target => target.point(cents))
  var least = -max_slant, most = max_slant
  for flat in flats {
    for sharp in sharps {
      if sharp.y > flat.y {
        most = min(most, Line.between(flat, sharp).slant)
      } else if sharp.y < flat.y {
        least = max(least, Line.between(flat, sharp).slant)
      } else if sharp.x < flat.x {
        return none
      }
    }

    if least > most { return none }
  }

  slant = (least + most) / 2.0
  var nearest = F64.min_value(), furthest = F64.max_value()
  for flat in flats { nearest = max(nearest, Line.through(flat, slant).x) }
  for sharp in sharps { furthest = min(furthest, Line.through(sharp, slant).x) }
  Line { x: (nearest + furthest) / 2.0, slant }
}
