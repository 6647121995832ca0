// Lays the strings out from the nut to their saddles. The outer two set the fan, and the others aim
// at evenly spaced points on the line between those two's saddles.
import ./design { Design, StringPlan }
import ./nut { Notch }
import ./plane { Line, Point, Ray }
import ./units { Length, Mm, to_float }

// With no perpendicular fret in the design, the fan is square where a pure fifth is stopped.
const fifth_share = 2.0 / 3.0

// A fret may always lean this far, however square the nut and the bridge are.
const easy_slant_degrees = 15.0

// Keeps strings and frets from running alongside each other, where they'd have no clear crossing.
const max_skew = 0.5

pub data String { path: Ray, length: Length, thickness: Length, open: u32, notch: Notch }

pub fn String.saddle(self) -> Point { @path.at(to_float(@length)) }

// Where to stop the string so that `sounding` millimeters of it vibrate.
pub fn String.stopped_at(self, sounding: F64) -> Point { @path.at(to_float(@length) - sounding) }

// The string's edge toward the first string's side if `side` is -1, or the last one's if it's 1.
fn String.edge(self, side: F64) -> Ray {
  reach = to_float(@thickness) / 2.0 * @path.taper.hypot(1.0)
  Ray { ..@path, start: @path.start.moved(0.0, side * reach) }
}

pub data Neck { strings: List<String>, nut: Line, bridge: Line, nut_width: Length }
  where strings.size >= 2

pub table NeckError | message: Str {
  nut_too_narrow    | "the strings and margins don't fit in nut-width"
  strings_touch     | "strings would touch before their saddles: raise heel-width"
  touch_at_nut      | "strings would touch where they splay from the nut: raise nut-width"
  over_edge         | "an outer string would hang over the edge of the board: raise margin"
  too_splayed       | "the strings splay too much for their lengths: check the widths and the frets"
  too_fanned        | "the fan is too steep for the neck's taper: bring the outer lengths closer"
  too_long          | "an auto string would be over 100 m long"
}

// Each of the design's strings has a notch of its own thickness, and the gaps between them are
// equal.
pub spec fn evenly_strung(strings: [String], plans: [StringPlan]) -> Bool {
  strings.size == plans.size
    and every i in 0..plans.size {
      strings[i].notch.end - strings[i].notch.start == plans[i].thickness
    }
    and every i in 1..plans.size {
      0 < strings[i].notch.start - strings[i - 1].notch.end
        and strings[i].notch.start - strings[i - 1].notch.end
          == strings[1].notch.start - strings[0].notch.end
    }
}

// Each string has the thickness and the tuning that the design gives it, and any length too.
pub spec fn as_planned(strings: [String], plans: [StringPlan]) -> Bool {
  strings.size == plans.size and every i in 0..plans.size {
    strings[i].thickness == plans[i].thickness
      and strings[i].open == plans[i].open
      and if plans[i].length is some(length) { strings[i].length == length }
  }
}

// The notches run from one margin to the other, short of it by under a nanometer for each gap.
pub spec fn margin_to_margin(neck: Neck, design: Design) -> Bool {
  last = neck.strings.size - 1
  far = design.nut_width - design.margin
  neck.nut_width == design.nut_width
    and neck.strings[0].notch.start == design.margin
    and (far - neck.strings[last].notch.end).units < last
    and every string in neck.strings {
      design.margin <= string.notch.start and string.notch.end <= far
    }
}

pub fn lay_out(design: Design) -> Neck {
  claim if succeeds { as_planned(result.strings, design.strings) }
  claim if succeeds { evenly_strung(result.strings, design.strings) }
  claim if succeeds { margin_to_margin(result, design) }

  notches = nut.notches(design.nut_width, design.margin, design.strings.map(plan => plan.thickness))
    else fail NeckError.nut_too_narrow

  last = design.strings.size - 1
  (first_nut, first_saddle) = outer_ends(design, design.strings[0], notches[0], side: -1.0)
  (last_nut, last_saddle) = outer_ends(design, design.strings[last], notches[last], side: 1.0)
  spacing = (last_saddle.y - first_saddle.y) / F64(last)
  if spacing <= 0.0 { fail NeckError.strings_touch }

  nut_line = Line.between(first_nut, last_nut)
  bridge = Line.between(first_saddle, last_saddle)
  var strings = List<String>()
  for i, plan in design.strings {
    invariant strings.size == i and every k in 0..i { strings[k].notch == notches[k] }
    invariant as_planned(strings, design.strings[..i])

    start = nut_line.at(y_at_nut(design, notches[i]))
    aim = bridge.at(first_saddle.y + spacing * F64(i))
    strings.push(stretch(plan, notches[i], start, aim))
  }

  neck = Neck { strings, nut: nut_line, bridge, nut_width: design.nut_width }
  neck.check_playable()
  neck
}

fn y_at_nut(design: Design, notch: Notch) -> F64 {
  notch.center() - to_float(design.nut_width) / 2.0
}

// An outer string's ends at the nut and the saddle. It keeps its margin at the last fret too.
fn outer_ends(design: Design, plan: StringPlan, notch: Notch, side: F64) -> (Point, Point) {
  length = to_float(plan.length else panic("a design's outer strings have lengths"))
  nut_y = y_at_nut(design, notch)
  heel_y = side * to_float(design.heel_width - design.margin * 2 - plan.thickness) / 2.0
  splay = (heel_y - nut_y) / (1.0 - design.scale.sounding_share(plan.open, design.frets))
  if splay.abs() >= length { fail NeckError.too_splayed }

  // The perpendicular fret is at x = 0.
  run = (length * length - splay * splay).sqrt()
  saddle_x = run * perpendicular_share(design)
  (Point { x: saddle_x - run, y: nut_y }, Point { x: saddle_x, y: nut_y + splay })
}

fn perpendicular_share(design: Design) -> F64 {
  fret = design.perpendicular else return fifth_share
  design.scale.sounding_share(0, fret)
}

fn stretch(plan: StringPlan, notch: Notch, start: Point, aim: Point) -> String {
  if (aim.y - start.y).abs() >= max_skew * (aim.x - start.x) { fail NeckError.too_splayed }
  length =
    plan.length else Length.of(units.to_mm(start.distance_to(aim))) else fail NeckError.too_long
  String { path: Ray.toward(start, aim), length, thickness: plan.thickness, open: plan.open, notch }
}

fn Neck.check_playable(self) {
  // Two strings needn't be neighbors to touch, since those between them may be shorter.
  for i, string in @strings {
    if @strings[..i].any(before => touch(before, string)) { fail NeckError.strings_touch }
  }

  steepest = @max_slant()
  if @strings.any(string => steepest * string.path.taper.abs() >= max_skew) {
    fail NeckError.too_fanned
  }

  @check_room_at_nut()
}

// A string that splays from a slanted nut covers a little more of its face than the notch does.
fn Neck.check_room_at_nut(self) {
  for i in 1..@strings.size {
    if @strings[i].edge(-1.0).meet(@nut).y <= @strings[i - 1].edge(1.0).meet(@nut).y {
      fail NeckError.touch_at_nut
    }
  }

  first = @strings[0].edge(-1.0).meet(@nut)
  last = @strings[@strings.size - 1].edge(1.0).meet(@nut)
  if max(-first.y, last.y) > to_float(@nut_width) / 2.0 { fail NeckError.over_edge }
}

// If they're apart at the nut, it's enough to look where the shorter one ends.
fn touch(a: String, b: String) -> Bool {
  x = min(a.saddle().x, b.saddle().x)
  b.edge(-1.0).y_at(x) <= a.edge(1.0).y_at(x)
}

// The gap between the edges of any two neighboring strings at the nut.
pub fn Neck.gap(self) -> Mm { @strings[1].notch.start - @strings[0].notch.end }

// The least distance across the neck between two strings' centers, at the nut or the bridge.
pub fn Neck.least_spacing(self) -> F64 {
  var least = F64.infinity()
  for i in 1..@strings.size {
    (a, b) = (@strings[i - 1].path, @strings[i].path)
    least = min(least, min(b.start.y - a.start.y, b.meet(@bridge).y - a.meet(@bridge).y))
  }

  least
}

// The steepest that a fret may lean. Any two points have a line through them, but a string slides
// out of tune on a steep one.
pub fn Neck.max_slant(self) -> F64 {
  max(max(@nut.slant.abs(), @bridge.slant.abs()), easy_slant_degrees.to_radians().tan())
}

// The slant of the fan at the place that leaves this share of the strings sounding.
pub fn Neck.fan_slant(self, share: F64) -> F64 {
  first = @strings[0]
  last = @strings[@strings.size - 1]
  Line.between(
    first.stopped_at(share * to_float(first.length)),
    last.stopped_at(share * to_float(last.length)),
  ).slant
}

// The line that a string gets if it has a piece to itself. It follows the fan, and leaves
// `sounding` of the string to vibrate.
pub fn Neck.own_place(self, string: String, sounding: Length) -> Line {
  slant = @fan_slant(to_float(sounding) / to_float(string.length))
  Line.through(string.stopped_at(to_float(sounding)), slant)
}

// String i has the strip of board between borders i and i + 1. The outer borders are the board's
// edges, and the others run down the middle of the gaps.
pub fn Neck.border(self, i: Int) -> Ray {
  require 0 <= i <= @strings.size

  half = to_float(@nut_width) / 2.0
  if i == 0 { return Ray { ..@strings[0].path, start: @nut.at(-half) } }
  before = @strings[i - 1]
  if i == @strings.size { return Ray { ..before.path, start: @nut.at(half) } }

  before.edge(1.0).midway_to(@strings[i].edge(-1.0))
}

// The two sides of string i's strip.
pub fn Neck.sides(self, i: Int) -> [Ray; 2] { [@border(i), @border(i + 1)] }
