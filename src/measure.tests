// Tools that measure what the program makes, as a maker would from the paper. The geometry is
// worked out here afresh, without the program's own.
import ./neck { String }
import ./plane { Point }
import ./units { to_float }

// All that the maker is given.
pub data Printout { board: Text, nut: Text, bridge: Text, report: Text }

pub fn Printout.nuts(self) -> List<Point> { paths(@board, ["string"]).map(line => line[0]) }
pub fn Printout.saddles(self) -> List<Point> { paths(@bridge, ["string"]).map(line => line[1]) }
pub fn Printout.slots(self) -> List<List<Point>> { paths(@board, ["fret", "piece"]) }

// The board's corners, starting at the nut on the first string's side.
pub fn Printout.corners(self) -> List<Point> { paths(@board, ["outline"])[0] }

pub fn Printout.crosses(self) -> List<Point> {
  paths(@bridge, ["saddle"]).chunks(2).map(arms => Point { x: arms[1][0].x, y: arms[0][0].y })
}

pub fn Printout.rows(self, heading: Str) -> List<List<Str>> { table_rows(@report, heading) }

// The numbers on one line of the report's summary.
pub fn Printout.summary(self, heading: Str) -> List<F64> {
  line = @report.lines().first_where(text => text.starts_with(heading))
    else panic("the summary has that line")
  line.words().filter_map(word => word.trim_suffix("°,").to_float())
}

pub fn Printout.crowded_frets(self) -> List<Text> {
  (_, some(rest)) = @report.cut_text("from the fret or nut before: ") else return []
  rest.cut('\n').0.split_text(", ").map(word => "{word}")
}

// The words of each row in one of a report's tables.
pub fn table_rows(report: Str, heading: Str) -> List<List<Str>> {
  section = report.split_text("\n\n").first_where(text => text.starts_with(heading))
    else panic("the report has that table")
  section.lines()[2..].map(line => line.words().list())
}

// The numbers among the words of some text.
pub fn numbers_in(text: Str) -> List<F64> { text.words().filter_map(word => word.to_float()) }

// The value of the first attribute with this name.
pub fn attribute(svg: Str, name: Str) -> Text {
  (_, some(rest)) = svg.cut_text(" {name}=\"") else panic("the attribute is there")
  rest.cut('"').0
}

pub fn number(text: Str) -> F64 { text.to_float() else panic("that's a number") }

// The points of each path that's drawn with one of these pens, in order.
pub fn paths(svg: Str, pens: [Str]) -> List<List<Point>> {
  var found = List<List<Point>>()
  for element in svg.split('<') {
    if not pens.any(pen => element.starts_with("path class=\"{pen}\"")) { continue }
    found.push(attribute(element, "d").words().filter_map(word => point(word)))
  }

  found
}

// The y of the baseline of the first label that has just this text.
pub fn label_y(svg: Str, text: Str) -> F64 {
  element =
    svg.split('<').first_where(part => part.ends_with(">{text}")) else panic("the label is there")
  number(attribute(element, "y"))
}

fn point(word: Str) -> Point? {
  (x, some(y)) = word.cut(',') else return none
  Point { x: number(x), y: number(y) }
}

pub fn middle(a: Point, b: Point) -> Point { Point { x: (a.x + b.x) / 2.0, y: (a.y + b.y) / 2.0 } }

// The point that's this share of the way from the start of a slot to its end.
pub fn along(slot: [Point], share: F64) -> Point {
  slot[0].moved((slot[1].x - slot[0].x) * share, (slot[1].y - slot[0].y) * share)
}

// The y at x of the line through a and b.
pub fn y_on(a: Point, b: Point, x: F64) -> F64 { a.y + (b.y - a.y) * (x - a.x) / (b.x - a.x) }

// It's positive if the last string's end is nearer to the bridge.
pub fn slant_degrees(first: Point, last: Point) -> F64 {
  (last.x - first.x).atan2(last.y - first.y).to_degrees()
}

// Its sign says which side of the line from a to b the point is on.
pub fn side(a: Point, b: Point, p: Point) -> F64 {
  (b.x - a.x) * (p.y - a.y) - (b.y - a.y) * (p.x - a.x)
}

// Both ends of `slot` are on the bridge's side of the line through `other` if `sign` is -1, or on
// the nut's side if it's 1, give or take `slack` millimeters.
pub fn is_beside(slot: [Point], other: [Point], sign: F64, slack: F64) -> Bool {
  slot.all(tip => sign * side(other[0], other[1], tip) / other[0].distance_to(other[1]) > -slack)
}

// The share of the string that's beyond the slot, or none if the slot isn't under it.
pub fn sounding_share(nut: Point, saddle: Point, slot: [Point]) -> F64? {
  if side(nut, saddle, slot[0]) * side(nut, saddle, slot[1]) > 0.0 { return none }
  beyond = side(slot[0], slot[1], saddle)
  beyond / (beyond - side(slot[0], slot[1], nut))
}

// Slides a pair of dividers along two slots, to where they're nearest.
pub fn room_between(a: [Point], b: [Point]) -> F64 {
  lowest(on_a => lowest(on_b => along(a, on_a).distance_to(along(b, on_b))))
}

// The least value from 0 to 1 of a function that falls and then rises.
fn lowest(f: fn(F64) -> F64) -> F64 {
  var low = 0.0, high = 1.0
  while high - low > 1e-6 {
    (left, right) = (0.51 * low + 0.49 * high, 0.49 * low + 0.51 * high)
    if f(left) < f(right) { high = right } else { low = left }
  }

  f(low)
}

// Where a cut square across the neck at x enters and leaves the string.
pub fn cut_at(string: String, x: F64) -> (F64, F64) {
  (start, end) = (string.path.start, string.saddle())
  center = start.y + (end.y - start.y) * (x - start.x) / (end.x - start.x)
  half = to_float(string.thickness) / 2.0 * start.distance_to(end) / (end.x - start.x)
  (center - half, center + half)
}
