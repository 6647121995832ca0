// Tools that measure what the program makes, as a maker would.
import ./neck { String }
import ./plane { Point }
import ./units { to_float }

// The value of the first attribute with this name.
pub fn attribute(svg: Str, name: Str) -> Text {
  (_, some(rest)) = svg.cut_text(" {name}=\"") else panic("the attribute is there")
  rest.cut('"').0
}

pub fn number(text: Str) -> F64 { text.to_float() else panic("that's a number") }

// The points of each path that's drawn with one of these pens, in order.
pub fn paths(svg: Str, pens: [Str]) -> List<List<Point>> {
  var found = List<List<Point>>()
  for element in svg.split('<') {
    if not pens.any(pen => element.starts_with("path class=\"{pen}\"")) { continue }
    found.push(attribute(element, "d").words().filter_map(word => point(word)))
  }

  found
}

// The y of the baseline of the first label that has just this text.
pub fn label_y(svg: Str, text: Str) -> F64 {
  element =
    svg.split('<').first_where(part => part.ends_with(">{text}")) else panic("the label is there")
  number(attribute(element, "y"))
}

fn point(word: Str) -> Point? {
  (x, some(y)) = word.cut(',') else return none
  Point { x: number(x), y: number(y) }
}

// Where a cut square across the neck at x enters and leaves the string.
pub fn cut_at(string: String, x: F64) -> (F64, F64) {
  (start, end) = (string.path.start, string.saddle())
  center = start.y + (end.y - start.y) * (x - start.x) / (end.x - start.x)
  half = to_float(string.thickness) / 2.0 * start.distance_to(end) / (end.x - start.x)
  (center - half, center + half)
}
