// Refuses a neck that couldn't be played: one whose strings touch, hang over an edge, or splay too
// much.
import ./heel { Heel }
import ./neck { Neck, String }
import ./plane { Line, Point, Ray }
import ./units { to_float }

// Keeps strings and frets from running alongside each other, where they'd have no clear crossing.
const max_skew = 0.5

pub table NeckError | message: Str {
  nut_too_narrow    | "the strings and margins don't fit in nut-width"
  strings_touch     | "strings would touch before their saddles: raise heel-width"
  spacing_too_close | "strings would touch before their saddles: raise bridge-spacing"
  touch_at_nut      | "strings would touch where they splay from the nut: raise nut-width"
  over_edge         | "an outer string would hang over the edge of the board: raise margin"
  too_splayed       | "the strings splay too much for their lengths: check the widths and the frets"
  edge_too_splayed  | "an edge of the board would splay too much: check the widths, the fan and the frets"
  too_fanned        | "the fan is too steep for the neck's taper: bring the outer lengths closer"
  too_long          | "an auto string would be over 100 m long"
}

// `if_touching` names the setting that would move the saddles apart.
pub fn check_strings(neck: Neck, if_touching: NeckError) {
  if any_touch(neck.strings, neck.strings.map(string => string.saddle())) { fail if_touching }
  if neck.strings.any(string => frets_run_along(neck, string.path)) { fail NeckError.too_fanned }
  check_room_at_nut(neck)
}

// An edge that's fitted to a heel has a string's limits, since each slot needs a clear crossing
// with it too.
pub fn check_edges(neck: Neck, heel: Heel) {
  for (edge, point) in [(neck.edges[0], heel.first.at), (neck.edges[1], heel.last.at)] {
    if splays_too_much(edge.start, point) or frets_run_along(neck, edge) {
      fail NeckError.edge_too_splayed
    }
  }
}

pub fn splays_too_much(start: Point, end: Point) -> Bool {
  (end.y - start.y).abs() >= max_skew * (end.x - start.x)
}

fn frets_run_along(neck: Neck, ray: Ray) -> Bool { neck.max_slant() * ray.taper.abs() >= max_skew }

// A string that splays from a slanted nut covers a little more of its face than the notch does.
fn check_room_at_nut(neck: Neck) {
  (strings, nut) = (neck.strings, neck.nut)
  for i in 1..strings.size {
    if strings[i].edge(-1.0).meet(nut).y <= strings[i - 1].edge(1.0).meet(nut).y {
      fail NeckError.touch_at_nut
    }
  }

  first = strings[0].edge(-1.0).meet(nut)
  last = strings[strings.size - 1].edge(1.0).meet(nut)
  if max(-first.y, last.y) > to_float(neck.nut_width) / 2.0 { fail NeckError.over_edge }
}

// Whether an outer string is over an edge of the board where it crosses this line.
pub fn hangs_over_at(neck: Neck, line: Line) -> Bool {
  // The strings are on the board at the nut, so only an edge that's fitted to a heel can cross one.
  // Measuring a parallel edge again would let float error refuse a string that's flush with it.
  if neck.heel is none { return false }

  neck.strings[0].edge(-1.0).meet(line).y < neck.edges[0].meet(line).y
    or neck.strings[neck.strings.size - 1].edge(1.0).meet(line).y > neck.edges[1].meet(line).y
}

// Whether any two strings would touch, if they ran from their notches to these saddles instead.
pub fn would_touch(neck: Neck, saddles: [Point]) -> Bool {
  moved = List.filled_by(neck.strings.size, i => {
    String { ..neck.strings[i], path: Ray.toward(neck.strings[i].path.start, saddles[i]) }
  })

  any_touch(moved, saddles)
}

// Two strings needn't be neighbors to touch, since those between them may be shorter. If they're
// apart at the nut, it's enough to look where the shorter one ends.
fn any_touch(strings: [String], saddles: [Point]) -> Bool {
  for i, string in strings {
    for k, before in strings[..i] {
      x = min(saddles[k].x, saddles[i].x)
      if string.edge(-1.0).y_at(x) <= before.edge(1.0).y_at(x) { return true }
    }
  }

  false
}
