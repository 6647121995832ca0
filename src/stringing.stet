// Lays the strings out from the nut to their saddles. The outer two set the fan, and the others aim
// at evenly spaced points on the line between those two's saddles.
//
// There are two kinds of neck, and `lay_out` chooses between them. Either the board's width places
// the strings, or a bridge's spacing does, and the board is then fitted around them.
import ./design { Design, StringPlan }
import ./heel { Heel }
import ./neck { Neck, String, least_spacing_of }
import ./neck_limits { NeckError, splays_too_much }
import ./nut { Notch }
import ./plane { Line, Point, Ray }
import ./units { Length, to_float }

// With no perpendicular fret or bridge slant, the fan is square where a pure fifth is stopped.
const fifth_share = 2.0 / 3.0

// Each of the design's strings has a notch of its own thickness, and the gaps between them are
// equal.
pub spec fn evenly_strung(strings: [String], plans: [StringPlan]) -> Bool {
  strings.size == plans.size
    and every i in 0..plans.size {
      strings[i].notch.parts == plans.size - 1
        and strings[i].notch.end - strings[i].notch.start
          == plans[i].thickness.units * strings[i].notch.parts
    }
    and every i in 1..plans.size {
      0 < strings[i].notch.start - strings[i - 1].notch.end
        and strings[i].notch.start - strings[i - 1].notch.end
          == strings[1].notch.start - strings[0].notch.end
    }
}

// Each string has the thickness and the tuning that the design gives it, and any length too.
pub spec fn as_planned(strings: [String], plans: [StringPlan]) -> Bool {
  strings.size == plans.size and every i in 0..plans.size {
    strings[i].thickness == plans[i].thickness
      and strings[i].open == plans[i].open
      and if plans[i].length is some(length) { strings[i].length == length }
  }
}

// The notches run exactly from one margin to the other.
pub spec fn margin_to_margin(neck: Neck, design: Design) -> Bool {
  (first, last) = (neck.strings[0].notch, neck.strings[neck.strings.size - 1].notch)
  neck.nut_width == design.nut_width
    and first.start == design.margin.units * first.parts
    and last.end == (design.nut_width - design.margin).units * last.parts
    and every string in neck.strings {
      first.start <= string.notch.start and string.notch.end <= last.end
    }
}

pub fn lay_out(design: Design) -> Neck {
  claim if succeeds { as_planned(result.strings, design.strings) }
  claim if succeeds { evenly_strung(result.strings, design.strings) }
  claim if succeeds { margin_to_margin(result, design) }

  notches = nut.notches(design.nut_width, design.margin, design.strings.map(plan => plan.thickness))
    else fail NeckError.nut_too_narrow

  match design.bridge_spacing {
    none => by_board_width(design, notches)
    some(spacing) => by_bridge_spacing(design, notches, to_float(spacing))
  }
}

// Each string is as it was planned, and has its own one of these notches.
spec fn in_their_notches(strings: [String], plans: [StringPlan], notches: [Notch]) -> Bool {
  as_planned(strings, plans)
    and strings.size <= notches.size
    and every i in 0..strings.size { strings[i].notch == notches[i] }
}

// The outer strings keep their margins all along, so the board's edges are parallel to them.
fn by_board_width(design: Design, notches: [Notch]) -> Neck {
  claim if succeeds { in_their_notches(result.strings, design.strings, notches) }
  claim if succeeds { result.nut_width == design.nut_width }

  last = notches.size - 1
  fan = set_fan(
    design,
    notches,
    first_splay: splay_keeping_margin(design, notches, 0, side: -1.0),
    last_splay: splay_keeping_margin(design, notches, last, side: 1.0),
  )

  // An odd length moves a saddle along its string.
  strings = string_up(design, notches, fan, aim: (_, _, on_bridge) => on_bridge)
  [first_corner, last_corner] = nut_corners(design, fan)
  neck = Neck {
    strings,
    nut: fan.nut,
    bridge: fan.bridge,
    nut_width: design.nut_width,
    edges: [
      Ray { ..strings[0].path, start: first_corner },
      Ray { ..strings[last].path, start: last_corner },
    ],
    least_at_bridge: least_spacing_of(strings, path => path.meet(fan.bridge)),
    heel: none,
  }

  neck_limits.check_strings(neck, if_touching: :strings_touch)
  neck
}

// How far outer string i has to go across the neck, to keep its margin at the last fret too.
fn splay_keeping_margin(design: Design, notches: [Notch], i: Int, side: F64) -> F64 {
  plan = design.strings[i]
  width = design.heel_width else panic("a design with no bridge spacing has a heel width")
  last_fret_y = side * to_float(width - design.margin * 2 - plan.thickness) / 2.0
  (last_fret_y - y_at_nut(design, notches[i]))
    / (1.0 - design.scale.sounding_share(plan.open, design.frets))
}

// The saddles themselves are evenly spaced, and the board's edges run to a heel that's fitted
// around the strings.
fn by_bridge_spacing(design: Design, notches: [Notch], spacing: F64) -> Neck {
  claim if succeeds { in_their_notches(result.strings, design.strings, notches) }
  claim if succeeds { result.nut_width == design.nut_width }

  // Both outer strings splay equally, which centers the saddles between their notches.
  last = notches.size - 1
  splay = (spacing * F64(last) - (notches[last].center() - notches[0].center())) / 2.0
  fan = set_fan(design, notches, first_splay: -splay, last_splay: splay)

  // An odd length moves a saddle along the neck, but the bridge holds it at the same y.
  strings = string_up(design, notches, fan, aim: (plan, start, on_bridge) => {
    length = plan.length else return on_bridge
    Point { x: start.x + run_along(length, on_bridge.y - start.y), y: on_bridge.y }
  })

  heel = Heel.around(design, strings)
  [first_corner, last_corner] = nut_corners(design, fan)
  neck = Neck {
    strings,
    nut: fan.nut,
    bridge: fan.bridge,
    nut_width: design.nut_width,
    edges: [Ray.toward(first_corner, heel.first.at), Ray.toward(last_corner, heel.last.at)],
    least_at_bridge: spacing,
    heel,
  }

  neck_limits.check_strings(neck, if_touching: :spacing_too_close)
  neck_limits.check_edges(neck, heel)
  neck
}

// The lines through the outer strings' ends. On the bridge's, the first string is at `first_y`, and
// the others aim at points that are `step` apart across the neck.
data Fan { nut: Line, bridge: Line, first_y: F64, step: F64 }

// Each splay is how far that outer string goes across the neck, from its notch to its saddle.
fn set_fan(design: Design, notches: [Notch], first_splay: F64, last_splay: F64) -> Fan {
  last = notches.size - 1
  (first_nut, first_saddle) = outer_ends(design, notches, 0, first_splay)
  (last_nut, last_saddle) = outer_ends(design, notches, last, last_splay)
  step = (last_saddle.y - first_saddle.y) / F64(last)
  if step <= 0.0 { fail NeckError.strings_touch }

  Fan {
    nut: Line.between(first_nut, last_nut),
    bridge: Line.between(first_saddle, last_saddle),
    first_y: first_saddle.y,
    step,
  }
}

// Outer string i's ends at the nut and the saddle.
fn outer_ends(design: Design, notches: [Notch], i: Int, splay: F64) -> (Point, Point) {
  length = design.strings[i].length else panic("a design's outer strings have lengths")
  nut_y = y_at_nut(design, notches[i])
  run = run_along(length, splay)
  saddle = outer_saddle(design, run, nut_y + splay)
  (Point { x: saddle.x - run, y: nut_y }, saddle)
}

// How far a string runs along the neck, if it goes `splay` across it.
fn run_along(string_length: Length, splay: F64) -> F64 {
  length = to_float(string_length)
  if splay.abs() >= length { fail NeckError.too_splayed }
  (length * length - splay * splay).sqrt()
}

// Turns the fan, by sliding an outer string along the neck. The perpendicular fret is at x = 0, or
// else the middle of the bridge is, if its slant sets the fan.
fn outer_saddle(design: Design, run: F64, y: F64) -> Point {
  x = match (design.perpendicular, design.bridge_slant) {
    (some(fret), _) => run * design.scale.sounding_share(0, fret)
    (none, some(slant)) => slant * y
    (none, none) => run * fifth_share
  }

  Point { x, y }
}

fn y_at_nut(design: Design, notch: Notch) -> F64 {
  notch.center() - to_float(design.nut_width) / 2.0
}

fn nut_corners(design: Design, fan: Fan) -> [Point; 2] {
  half = to_float(design.nut_width) / 2.0
  [fan.nut.at(-half), fan.nut.at(half)]
}

// Stretches each string from its notch toward the point that `aim` gives for its plan, its start
// and its point on the bridge's line.
fn string_up<E>(
  design: Design,
  notches: [Notch],
  fan: Fan,
  aim: fn(StringPlan, Point, Point) -> Point fails E,
) -> List<String> {
  claim if succeeds { in_their_notches(result, design.strings, notches) }

  var strings = List<String>()
  for i, plan in design.strings {
    start = fan.nut.at(y_at_nut(design, notches[i]))
    on_bridge = fan.bridge.at(fan.first_y + fan.step * F64(i))
    strings.push(stretch(plan, notches[i], start, aim(plan, start, on_bridge)))
  }

  strings
}

fn stretch(plan: StringPlan, notch: Notch, start: Point, aim: Point) -> String {
  if splays_too_much(start, aim) { fail NeckError.too_splayed }
  exact_length = plan.length.map(given => to_float(given)) else start.distance_to(aim)
  length = plan.length else Length.of(units.to_mm(exact_length)) else fail NeckError.too_long
  path = Ray.toward(start, aim)
  String { path, length, exact_length, thickness: plan.thickness, open: plan.open, notch }
}
