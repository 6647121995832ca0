// How far a shared wire may stray from a string's own place, which is the slot that the string
// would get if it had a piece to itself.
import ./plane { Line, Position, Ray }

// A string's strip of the board. `places[n]` is its own place at fret n, and `places[0]` is the
// nut.
pub data Strip { sides: [Ray; 2], places: List<Line> }

// Whether any two places meet or cross within the strip.
pub fn Strip.places_meet(self) -> Bool {
  claim result == not @in_order()

  for n in 1..@places.size {
    if not @is_past(@places[n], @places[n - 1]) { return true }
  }

  false
}

// Each place is past all of those before it.
pub spec fn Strip.in_order(self) -> Bool {
  every n in 0..@places.size {
    every m in 0..n { @is_past(@places[n], @places[m]) }
  }
}

fn Strip.is_past(self, line: Line, other: Line) -> Bool {
  @sides.all(side => side.position_of(line) > side.position_of(other))
}

pub fn Strip.leeway(self, fret: Int) -> Leeway {
  require 0 < fret < @places.size

  Leeway {
    sides: @sides,
    before: @places[fret - 1],
    own: @places[fret],
    after: @places.get(fret + 1),
  }
}

// The part of a strip around one fret. Nothing comes after the last.
pub data Leeway { sides: [Ray; 2], before: Line, own: Line, after: Line? }

// On both sides, the wire strays at most a quarter of the way to the place before, or the one
// after.
pub spec fn Leeway.holds(self, wire: Line) -> Bool {
  @holds_on(@sides[0], wire) and @holds_on(@sides[1], wire)
}

spec fn Leeway.holds_on(self, side: Ray, wire: Line) -> Bool {
  own = side.position_of(@own)
  stray = side.position_of(wire) - own
  if stray < 0 { return side.position_of(@before) <= own + 4 * stray }
  if stray > 0 and @after is some(next) { return own + 4 * stray <= side.position_of(next) }
  true
}

// How near to the nut a wire may cross this side.
pub fn Leeway.nearest(self, side: Ray) -> Position { quarter_way(side, @own, @before) }

// How far from the nut a wire may cross this side, or none if there's no limit.
pub fn Leeway.furthest(self, side: Ray) -> Position? { quarter_way(side, @own, try @after) }

fn quarter_way(side: Ray, from: Line, to: Line) -> Position {
  start = side.position_of(from)
  start + (side.position_of(to) - start) / 4
}

pub fn Leeway.allows(self, wire: Line) -> Bool {
  claim if result { @holds(wire) }

  @sides.all(side => {
    at = side.position_of(wire)
    is_too_far = @furthest(side) is some(limit) and at > limit
    at >= @nearest(side) and not is_too_far
  })
}
