// How far a shared wire may stray from a string's own place, which is the slot that the string
// would get if it had a piece to itself.
import ./plane { Line, Position, Ray }

// One string at one fret: the sides of its strip of the board, and its own places at this fret and
// its neighbors. The nut comes before the first fret, and nothing comes after the last.
pub data Leeway { sides: [Ray; 2], before: Line, own: Line, after: Line? }

// How near to the nut a wire may cross this side.
pub fn Leeway.nearest(self, side: Ray) -> Position { quarter_way(side, @own, @before) }

// How far from the nut a wire may cross this side, or none if there's no limit.
pub fn Leeway.furthest(self, side: Ray) -> Position? { quarter_way(side, @own, try @after) }

fn quarter_way(side: Ray, from: Line, to: Line) -> Position {
  start = side.position_of(from)
  start + (side.position_of(to) - start) / 4
}

pub fn Leeway.allows(self, wire: Line) -> Bool {
  @sides.all(side => {
    at = side.position_of(wire)
    is_too_far = @furthest(side) is some(limit) and at > limit
    at >= @nearest(side) and not is_too_far
  })
}
