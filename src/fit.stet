// Fits a straight line through a row of stopping points, so that its worst pitch error is least.
import ./leeway { Leeway }
import ./neck { String }
import ./plane { Line, Point }
import ./units { Length, cents_per_octave, float_error, to_float }

// The search stops this near the best error, in cents. Errors are reported to 0.001.
const precision = 1e-6

// On less of a string than this, in millimeters, a nanometer's rounding can show as a pitch error.
const least_exact_length: Length = 10

// A note that a fret has to play on one string.
pub data Target {
  string: String,
  ideal: Length,  // How much of the string should vibrate. Every pitch error is measured from this.
  exact_point: Point,  // Where to stop it, with no rounding. Only `exact_line` needs this.
  leeway: Leeway,
}

// Where stopping the string would make the note this many cents sharp.
fn Target.point(self, cents: F64) -> Point {
  @string.stopped_at(to_float(@ideal) * (-cents / cents_per_octave).exp2())
}

// A line has to pass on the bridge's side of each point in `flats`, and on the nut's side of each
// one in `sharps`.
data Bounds { flats: List<Point> = [], sharps: List<Point> = [] }

// The best of the lines that lean no more than `max_slant`, and keep within each string's leeway.
// Returns none only if none of those is within `max_error` cents.
pub fn best_line(row: [Target], max_slant: F64, max_error: F64) -> Line? {
  require row.size >= 2

  if exact_line(row, max_slant) is some(line) { return line }

  // Most wires don't have to be held back, and the search is several times faster without that.
  free = try best_within(row, Bounds {}, max_slant, max_error)
  if row.all(target => target.leeway.allows(free)) { return free }
  best_within(row, leeway_bounds(row), max_slant, max_error)
}

// The playable line through every exact point, if there is one. The search works from rounded
// lengths, so it could miss this by a nanometer, and change a length's last digit.
fn exact_line(row: [Target], max_slant: F64) -> Line? {
  (first, last) = (row[0].exact_point, row[row.size - 1].exact_point)
  line = Line.through(first, Line.between(first, last).slant.clamp(-max_slant, max_slant))
  suits = row.all(target => {
    target.ideal >= least_exact_length
      and (line.at(target.exact_point.y).x - target.exact_point.x).abs() < float_error
      and target.leeway.allows(line)
  })

  if suits { line } else { none }
}

fn leeway_bounds(row: [Target]) -> Bounds {
  var bounds = Bounds {}
  for target in row {
    for side in target.leeway.sides {
      bounds.flats.push(side.at_position(target.leeway.nearest(side)))
      if target.leeway.furthest(side) is some(limit) { bounds.sharps.push(side.at_position(limit)) }
    }
  }

  bounds
}

// Least squares won't do here: it can leave one string out of tune when another line suits them
// all.
fn best_within(row: [Target], bounds: Bounds, max_slant: F64, max_error: F64) -> Line? {
  // Allow more and more error until some line fits, and then bisect.
  var too_tight = 0.0, enough = 1.0
  while line_within(row, bounds, enough, max_slant) is none {
    if enough >= max_error { return none }
    too_tight = enough
    enough *= 2.0
  }

  while enough - too_tight > precision {
    middle = (too_tight + enough) / 2.0
    fits = line_within(row, bounds, middle, max_slant) is not none
    if fits { enough = middle } else { too_tight = middle }
  }

  line_within(row, bounds, enough, max_slant)
}

// Each string's flattest and sharpest allowed points bound the line too. Each pair of a flat point
// and a sharp one limits its slant.
fn line_within(row: [Target], bounds: Bounds, cents: F64, max_slant: F64) -> Line? {
  var flats = row.map(target => target.point(-cents))
  var sharps = row.map(target => target.point(cents))
  flats.extend(bounds.flats)
  sharps.extend(bounds.sharps)

  var least = -max_slant, most = max_slant
  for flat in flats {
    for sharp in sharps {
      if sharp.y > flat.y {
        most = min(most, Line.between(flat, sharp).slant)
      } else if sharp.y < flat.y {
        least = max(least, Line.between(flat, sharp).slant)
      } else if sharp.x < flat.x {
        return none
      }
    }

    if least > most { return none }
  }

  slant = (least + most) / 2.0
  var nearest = F64.min_value(), furthest = F64.max_value()
  for flat in flats { nearest = max(nearest, Line.through(flat, slant).x) }
  for sharp in sharps { furthest = min(furthest, Line.through(sharp, slant).x) }
  Line { x: (nearest + furthest) / 2.0, slant }
}
