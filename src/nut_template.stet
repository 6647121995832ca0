// The template for the nut, seen from above, with a notch as wide as each string.
import ./neck { Neck, String }
import ./plane { Point, Ray }
import ./sheet { Sheet, text_size }
import ./units { Unit, to_float }

// How much of the nut and of the board is drawn, in millimeters along the neck.
const nut_depth = 5.0
const board_depth = 20.0

pub fn draw(title: Str, neck: Neck, unit: Unit) -> Text {
  first = neck.border(0)
  last = neck.border(neck.strings.size)
  var sheet = Sheet(first.start)
  sheet.polygon(:outline, behind(first, last))
  for edge in [first, last] { sheet.line(:outline, edge.start, edge.at(board_depth)) }
  center = neck.nut.at(0.0)
  sheet.line(:guide, center.moved(-2.0 * nut_depth, 0.0), center.moved(board_depth, 0.0))

  labels_x = sheet.high.x + 2.0
  size = min(text_size, neck.least_spacing())
  for i, string in neck.strings {
    end = Point { x: labels_x, y: string.path.y_at(labels_x) }
    sheet.line(:string, string.path.start, end)
    sheet.polygon(:notch, notch_outline(neck, string))

    thickness = unit.number(to_float(string.thickness), 3)
    along = unit.number(first.start.distance_to(string.path.start), 2)
    sheet.label(end.moved(2.0, 0.0), "{i + 1}: {thickness} wide, centered at {along}", size)
  }

  face = unit.with_symbol(first.start.distance_to(last.start), 2)
  gap = unit.with_symbol(to_float(neck.gap()), 3)
  sheet.label(
    sheet.below(8.0),
    "Centers are in {unit.word} along the nut's face, which is {face} long.",
  )
  sheet.label(sheet.below(3.0), "Each gap is {gap}, measured square across the neck.")
  sheet.finish("{title}: nut", unit)
}

// A notch runs in line with its string.
fn notch_outline(neck: Neck, string: String) -> [Point; 4] {
  radius = to_float(string.thickness) / 2.0
  behind(
    Ray { ..string.path, start: neck.nut.at(string.path.start.y - radius) },
    Ray { ..string.path, start: neck.nut.at(string.path.start.y + radius) },
  )
}

// The part of the nut that lies between two rays.
fn behind(a: Ray, b: Ray) -> [Point; 4] { [a.start, b.start, b.at(-nut_depth), a.at(-nut_depth)] }
