// A neck whose strings are laid out. It gives the fan that frets follow, and each string's strip of
// the board.
import ./heel { Heel }
import ./nut { Notch }
import ./plane { Line, Point, Ray }
import ./units { Length, Mm, to_float }

// A fret may always lean this far, however square the nut and the bridge are.
const easy_slant_degrees = 15.0

// Use `length`, which is in whole nanometers, and the methods that go by it. Frets and their pitch
// errors are measured that way, so that rules about them can be proved.
//
// A name with `exact` in it skips that rounding, which only an auto string's length needs. Use one
// just where a nanometer could change a printed digit: to place the saddle, to show the length, or
// to see whether a row of points is exactly in line.
pub data String {
  path: Ray,
  length: Length,
  exact_length: F64,
  thickness: Length,
  open: u32,
  notch: Notch,
}

pub fn String.saddle(self) -> Point { @path.at(@exact_length) }

// Where to stop the string so that `sounding` millimeters of it vibrate.
pub fn String.stopped_at(self, sounding: F64) -> Point { @path.at(to_float(@length) - sounding) }

// Where to stop the string so that this share of it vibrates.
pub fn String.stopped_at_share(self, share: F64) -> Point { @stopped_at(share * to_float(@length)) }

// The same point, from the exact length. Even where the two lengths are equal, its float error is
// different, so using one in place of the other can change the last decimal in a template.
pub fn String.exact_point(self, share: F64) -> Point { @path.at(@exact_length * (1.0 - share)) }

// The string's edge toward the first string's side if `side` is -1, or the last one's if it's 1.
pub fn String.edge(self, side: F64) -> Ray {
  reach = to_float(@thickness) / 2.0 * @path.taper.hypot(1.0)
  Ray { ..@path, start: @path.start.moved(0.0, side * reach) }
}

pub data Neck {
  strings: List<String>,
  nut: Line,
  bridge: Line,
  nut_width: Length,
  edges: [Ray; 2],  // The board's, from the nut's corners, with the first string's side first.
  least_at_bridge: F64,  // The least distance across the neck between two strings' centers there.
  heel: Heel?,  // What the edges were fitted to, or none if they're parallel to the outer strings.
} where strings.size >= 2

// The gap between the edges of any two neighboring strings at the nut, in whole nanometers.
pub fn Neck.gap(self) -> Mm {
  (first, second) = (@strings[0].notch, @strings[1].notch)
  Mm.units((second.start - first.end) / first.parts)
}

// The least distance across the neck between two strings' centers, at the nut or the bridge.
pub fn Neck.least_spacing(self) -> F64 {
  min(least_spacing_of(@strings, path => path.start), @least_at_bridge)
}

// The least distance across the neck from one string's point to the next one's.
pub fn least_spacing_of(strings: [String], point_on: fn(Ray) -> Point) -> F64 {
  var least = F64.infinity()
  for i in 1..strings.size {
    least = min(least, point_on(strings[i].path).y - point_on(strings[i - 1].path).y)
  }

  least
}

// The steepest that a fret may lean. Any two points have a line through them, but a string slides
// out of tune on a steep one.
pub fn Neck.max_slant(self) -> F64 {
  max(max(@nut.slant.abs(), @bridge.slant.abs()), easy_slant_degrees.to_radians().tan())
}

// The slant of the fan at the place that leaves this share of the strings sounding.
pub fn Neck.fan_slant(self, share: F64) -> F64 {
  (first, last) = (@strings[0], @strings[@strings.size - 1])
  Line.between(first.stopped_at_share(share), last.stopped_at_share(share)).slant
}

// The line that a string gets if it has a piece to itself. It follows the fan, and leaves
// `sounding` of the string to vibrate.
pub fn Neck.own_place(self, string: String, sounding: Length) -> Line {
  slant = @fan_slant(to_float(sounding) / to_float(string.length))
  Line.through(string.stopped_at(to_float(sounding)), slant)
}

// String i has the strip of board between borders i and i + 1. The outer borders are the board's
// edges, and the others run down the middle of the gaps.
pub fn Neck.border(self, i: Int) -> Ray {
  require 0 <= i <= @strings.size

  if i == 0 { return @edges[0] }
  if i == @strings.size { return @edges[1] }
  @strings[i - 1].edge(1.0).midway_to(@strings[i].edge(-1.0))
}

// The two sides of string i's strip.
pub fn Neck.sides(self, i: Int) -> [Ray; 2] { [@border(i), @border(i + 1)] }
