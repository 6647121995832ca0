// Geometry on the face of the board, in millimeters. x runs along the neck toward the bridge, and y
// runs across it, from the first string's side to the last one's.

pub data Point { x: F64, y: F64 }

pub fn Point.moved(self, x: F64, y: F64) -> Point { Point { x: @x + x, y: @y + y } }

pub fn Point.distance_to(self, other: Point) -> F64 { (other.x - @x).hypot(other.y - @y) }

// A line across the neck, such as a fret. It has this x on the center line, and gains `slant` for
// each millimeter of y.
pub data Line { x: F64, slant: F64 }

pub fn Line.through(point: Point, slant: F64) -> Line {
  Line { x: point.x - slant * point.y, slant }
}

pub fn Line.between(a: Point, b: Point) -> Line { Line.through(a, (b.x - a.x) / (b.y - a.y)) }

pub fn Line.at(self, y: F64) -> Point { Point { x: @x + @slant * y, y } }

// Its angle from square.
pub fn Line.degrees(self) -> F64 { @slant.atan().to_degrees() }

// A line along the neck from the nut, such as a string. Its y gains `taper` for each millimeter of
// x.
pub data Ray { start: Point, taper: F64 }

pub fn Ray.toward(start: Point, end: Point) -> Ray {
  Ray { start, taper: (end.y - start.y) / (end.x - start.x) }
}

pub fn Ray.at(self, distance: F64) -> Point {
  x = @start.x + distance / @taper.hypot(1.0)
  Point { x, y: @y_at(x) }
}

pub fn Ray.y_at(self, x: F64) -> F64 { @start.y + @taper * (x - @start.x) }

// The ray that's halfway between these two at every x.
pub fn Ray.midway_to(self, other: Ray) -> Ray {
  x = (@start.x + other.start.x) / 2.0
  Ray {
    start: Point { x, y: (@y_at(x) + other.y_at(x)) / 2.0 },
    taper: (@taper + other.taper) / 2.0,
  }
}

// How far along the ray it crosses `line`. That's negative if the line is behind its start.
pub fn Ray.distance_to(self, line: Line) -> F64 {
  run = (line.at(@start.y).x - @start.x) / (1.0 - line.slant * @taper)
  run * @taper.hypot(1.0)
}

pub fn Ray.meet(self, line: Line) -> Point { @at(@distance_to(line)) }

test "a ray meets a slanted line at a point that's on both" {
  ray = Ray.toward(Point { x: 1.0, y: 1.0 }, Point { x: 9.0, y: 7.0 })
  line = Line.between(Point { x: 3.0, y: 0.0 }, Point { x: 7.0, y: 8.0 })
  expect ray.distance_to(line) == 5.0
  expect ray.meet(line) == Point { x: 5.0, y: 4.0 }
  expect ray.distance_to(Line { x: -3.0, slant: 0.0 }) == -5.0
}
