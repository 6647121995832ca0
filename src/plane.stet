// Geometry on the face of the board, in millimeters. x runs along the neck toward the bridge, and y
// runs across it, from the first string's side to the last one's.

pub data Point { x: F64, y: F64 }

pub fn Point.moved(self, x: F64, y: F64) -> Point { Point { x: @x + x, y: @y + y } }

pub fn Point.distance_to(self, other: Point) -> F64 { (other.x - @x).hypot(other.y - @y) }

// A line across the neck, such as a fret. It has this x on the center line, and gains `slant` for
// each millimeter of y.
pub data Line { x: F64, slant: F64 }

pub fn Line.through(point: Point, slant: F64) -> Line {
  Line { x: point.x - slant * point.y, slant }
}

pub fn Line.between(a: Point, b: Point) -> Line { Line.through(a, (b.x - a.x) / (b.y - a.y)) }

pub fn Line.at(self, y: F64) -> Point { Point { x: @x + @slant * y, y } }

// Its angle from square.
pub fn Line.degrees(self) -> F64 { @slant.atan().to_degrees() }

// A line along the neck from the nut, such as a string. Its y gains `taper` for each millimeter of
// x.
pub data Ray { start: Point, taper: F64 }

pub fn Ray.toward(start: Point, end: Point) -> Ray {
  Ray { start, taper: (end.y - start.y) / (end.x - start.x) }
}

pub fn Ray.at(self, distance: F64) -> Point {
  x = @start.x + distance / @taper.hypot(1.0)
  Point { x, y: @y_at(x) }
}

pub fn Ray.y_at(self, x: F64) -> F64 { @start.y + @taper * (x - @start.x) }

// The ray that's halfway between these two at every x.
pub fn Ray.midway_to(self, other: Ray) -> Ray {
  x = (@start.x + other.start.x) / 2.0
  Ray {
    start: Point { x, y: (@y_at(x) + other.y_at(x)) / 2.0 },
    taper: (@taper + other.taper) / 2.0,
  }
}

// How far along the ray it crosses `line`. That's negative if the line is behind its start.
pub fn Ray.distance_to(self, line: Line) -> F64 {
  run = (line.at(@start.y).x - @start.x) / (1.0 - line.slant * @taper)
  run * @taper.hypot(1.0)
}

pub fn Ray.meet(self, line: Line) -> Point { @at(@distance_to(line)) }

// A place along a ray, in picometers from its start. They're whole numbers, so that float error
// doesn't decide a tie, and so that rules about their order can be proved.
pub type Position = Int where -far_off <= it <= far_off

const picometers_per_mm = 1e9

// 1,000 km. Lines that cross a ray beyond this have the same position, and so count as meeting.
const far_off = 1_000_000_000_000_000_000

pub fn Ray.position_of(self, line: Line) -> Position {
  (@distance_to(line) * picometers_per_mm).round().to_int_clamped(-far_off, far_off)
}

pub fn Ray.at_position(self, position: Position) -> Point { @at(F64(position) / picometers_per_mm) }

// The straight stretch between two different points.
pub data Segment { start: Point, end: Point }

pub fn Segment.length(self) -> F64 { @start.distance_to(@end) }

// The distance between two segments where they're nearest.
pub fn Segment.distance_to(self, other: Segment) -> F64 {
  if @separates_ends_of(other) and other.separates_ends_of(self) { return 0.0 }
  min(
    min(@distance_to_point(other.start), @distance_to_point(other.end)),
    min(other.distance_to_point(@start), other.distance_to_point(@end)),
  )
}

fn Segment.separates_ends_of(self, other: Segment) -> Bool {
  @locate(other.start).y * @locate(other.end).y < 0.0
}

fn Segment.distance_to_point(self, point: Point) -> F64 {
  at = @locate(point)
  at.distance_to(Point { x: at.x.clamp(0.0, @length()), y: 0.0 })
}

// Where a point is, if x runs along the segment from its start, and y square to it.
fn Segment.locate(self, point: Point) -> Point {
  (cos, sin) = ((@end.x - @start.x) / @length(), (@end.y - @start.y) / @length())
  (x, y) = (point.x - @start.x, point.y - @start.y)
  Point { x: x * cos + y * sin, y: y * cos - x * sin }
}

test "a ray meets a slanted line at a point that's on both" {
  ray = Ray.toward(Point { x: 1.0, y: 1.0 }, Point { x: 9.0, y: 7.0 })
  line = Line.between(Point { x: 3.0, y: 0.0 }, Point { x: 7.0, y: 8.0 })
  expect ray.distance_to(line) == 5.0
  expect ray.meet(line) == Point { x: 5.0, y: 4.0 }
  expect ray.distance_to(Line { x: -3.0, slant: 0.0 }) == -5.0
}

test "segments are nearest where they cross, or else at an end of one" {
  slanted = Segment { start: Point { x: 0.0, y: 0.0 }, end: Point { x: 8.0, y: 6.0 } }
  (x, y, distance) = each((4.0, 0.0, 0.0), (4.0, 8.0, 4.0), (11.0, 0.0, 3.0), (11.0, 10.0, 5.0))
  (near, far) = (Point { x, y }, Point { x, y: 20.0 })
  square = each(Segment { start: near, end: far }, Segment { start: far, end: near })
  expect slanted.distance_to(square).is_near(distance, 1e-12)
  expect square.distance_to(slanted).is_near(distance, 1e-12)
}
