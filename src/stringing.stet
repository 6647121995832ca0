// Lays the strings out from the nut to their saddles. The outer two set the fan, and the others aim
// at evenly spaced points on the line between those two's saddles. With a bridge spacing, it's the
// saddles themselves that are evenly spaced, and the board's edges are fitted around the strings.
import ./design { Design, StringPlan }
import ./neck { Heel, HeelPoint, Neck, String }
import ./neck_limits { NeckError, splays_too_much }
import ./nut { Notch }
import ./plane { Line, Point, Ray }
import ./units { Length, to_float }

// With no perpendicular fret or bridge slant, the fan is square where a pure fifth is stopped.
const fifth_share = 2.0 / 3.0

// Each of the design's strings has a notch of its own thickness, and the gaps between them are
// equal.
pub spec fn evenly_strung(strings: [String], plans: [StringPlan]) -> Bool {
  strings.size == plans.size
    and every i in 0..plans.size {
      strings[i].notch.parts == plans.size - 1
        and strings[i].notch.end - strings[i].notch.start
          == plans[i].thickness.units * strings[i].notch.parts
    }
    and every i in 1..plans.size {
      0 < strings[i].notch.start - strings[i - 1].notch.end
        and strings[i].notch.start - strings[i - 1].notch.end
          == strings[1].notch.start - strings[0].notch.end
    }
}

// Each string has the thickness and the tuning that the design gives it, and any length too.
pub spec fn as_planned(strings: [String], plans: [StringPlan]) -> Bool {
  strings.size == plans.size and every i in 0..plans.size {
    strings[i].thickness == plans[i].thickness
      and strings[i].open == plans[i].open
      and if plans[i].length is some(length) { strings[i].length == length }
  }
}

// The notches run exactly from one margin to the other.
pub spec fn margin_to_margin(neck: Neck, design: Design) -> Bool {
  (first, last) = (neck.strings[0].notch, neck.strings[neck.strings.size - 1].notch)
  neck.nut_width == design.nut_width
    and first.start == design.margin.units * first.parts
    and last.end == (design.nut_width - design.margin).units * last.parts
    and every string in neck.strings {
      first.start <= string.notch.start and string.notch.end <= last.end
    }
}

pub fn lay_out(design: Design) -> Neck {
  claim if succeeds { as_planned(result.strings, design.strings) }
  claim if succeeds { evenly_strung(result.strings, design.strings) }
  claim if succeeds { margin_to_margin(result, design) }

  notches = nut.notches(design.nut_width, design.margin, design.strings.map(plan => plan.thickness))
    else fail NeckError.nut_too_narrow

  last = design.strings.size - 1
  (first_nut, first_saddle) = outer_ends(design, notches, 0, side: -1.0)
  (last_nut, last_saddle) = outer_ends(design, notches, last, side: 1.0)
  spacing = (last_saddle.y - first_saddle.y) / F64(last)
  if spacing <= 0.0 { fail NeckError.strings_touch }

  nut_line = Line.between(first_nut, last_nut)
  bridge = Line.between(first_saddle, last_saddle)
  var strings = List<String>()
  for i, plan in design.strings {
    invariant strings.size == i and every k in 0..i { strings[k].notch == notches[k] }
    invariant as_planned(strings, design.strings[..i])

    start = nut_line.at(y_at_nut(design, notches[i]))
    aim = aim_for(design, plan, start, bridge.at(first_saddle.y + spacing * F64(i)))
    strings.push(stretch(plan, notches[i], start, aim))
  }

  heel = heel_for(design, strings[0], strings[last])
  neck = Neck {
    strings,
    nut: nut_line,
    bridge,
    nut_width: design.nut_width,
    bridge_spacing: design.bridge_spacing,
    heel,
  }

  neck_limits.check(neck)
  neck
}

fn y_at_nut(design: Design, notch: Notch) -> F64 {
  notch.center() - to_float(design.nut_width) / 2.0
}

// An outer string's ends at the nut and the saddle.
fn outer_ends(design: Design, notches: [Notch], i: Int, side: F64) -> (Point, Point) {
  plan = design.strings[i]
  nut_y = y_at_nut(design, notches[i])
  splay = match design.bridge_spacing {
    some(spacing) => splay_to_spacing(spacing, notches, side)
    none => splay_to_heel(design, plan, nut_y, side)
  }

  run = run_along(plan.length else panic("a design's outer strings have lengths"), splay)
  saddle = outer_saddle(design, run, nut_y + splay)
  (Point { x: saddle.x - run, y: nut_y }, saddle)
}

// Both outer strings splay equally, which centers the saddles between their notches.
fn splay_to_spacing(spacing: Length, notches: [Notch], side: F64) -> F64 {
  last = notches.size - 1
  side * (to_float(spacing) * F64(last) - (notches[last].center() - notches[0].center())) / 2.0
}

// The string keeps its margin at the last fret too.
fn splay_to_heel(design: Design, plan: StringPlan, nut_y: F64, side: F64) -> F64 {
  width = design.heel_width else panic("a design with no bridge spacing has a heel width")
  heel_y = side * to_float(width - design.margin * 2 - plan.thickness) / 2.0
  (heel_y - nut_y) / (1.0 - design.scale.sounding_share(plan.open, design.frets))
}

// How far a string runs along the neck, if it goes `splay` across it.
fn run_along(string_length: Length, splay: F64) -> F64 {
  length = to_float(string_length)
  if splay.abs() >= length { fail NeckError.too_splayed }
  (length * length - splay * splay).sqrt()
}

// Turns the fan, by sliding an outer string along the neck. The perpendicular fret is at x = 0, or
// else the middle of the bridge is, if its slant sets the fan.
fn outer_saddle(design: Design, run: F64, y: F64) -> Point {
  x = match (design.perpendicular, design.bridge_slant) {
    (some(fret), _) => run * design.scale.sounding_share(0, fret)
    (none, some(slant)) => slant * y
    (none, none) => run * fifth_share
  }

  Point { x, y }
}

// An odd length moves a saddle along its string, but a bridge's spacing holds it at the same y.
fn aim_for(design: Design, plan: StringPlan, start: Point, on_bridge: Point) -> Point {
  if design.bridge_spacing is none { return on_bridge }
  length = plan.length else return on_bridge
  Point { x: start.x + run_along(length, on_bridge.y - start.y), y: on_bridge.y }
}

fn stretch(plan: StringPlan, notch: Notch, start: Point, aim: Point) -> String {
  if splays_too_much(start, aim) { fail NeckError.too_splayed }
  exact_length = plan.length.map(given => to_float(given)) else start.distance_to(aim)
  length = plan.length else Length.of(units.to_mm(exact_length)) else fail NeckError.too_long
  path = Ray.toward(start, aim)
  String { path, length, exact_length, thickness: plan.thickness, open: plan.open, notch }
}

fn heel_for(design: Design, first: String, last: String) -> Heel? {
  if design.bridge_spacing is none { return none }
  Heel { first: heel_point(design, first, side: -1.0), last: heel_point(design, last, side: 1.0) }
}

fn heel_point(design: Design, string: String, side: F64) -> HeelPoint {
  share = design.scale.sounding_share(string.open, design.frets)
  ideal = string.stopped_at(share * to_float(string.length))
  string_out = side * ideal.y + to_float(string.thickness) / 2.0
  edge_out = match design.heel_width {
    some(width) => to_float(width) / 2.0
    none => string_out + to_float(design.margin)
  }

  HeelPoint { at: Point { x: ideal.x, y: side * edge_out }, margin: edge_out - string_out }
}
