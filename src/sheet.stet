// A full-size SVG drawing, whose unit is the millimeter. The page grows to hold what's drawn on it.
import markup
import unicode
import ./plane { Point }
import ./units { Unit }

const page_margin = 8.0
pub const text_size = 3.0

// Styles are attributes, since the programs that drive laser cutters often ignore style sheets.
pub table Pen | color: Literal | width: Literal | fill: Literal | dashes: Literal {
  outline     | "#000000"      | "0.25"         | "none"        | "none"
  fret        | "#000000"      | "0.3"          | "none"        | "none"
  piece       | "#c62828"      | "0.3"          | "none"        | "none"
  string      | "#5b8fc7"      | "0.12"         | "none"        | "none"
  notch       | "none"         | "0"            | "#000000"     | "none"
  saddle      | "#000000"      | "0.15"         | "none"        | "none"
  travel      | "#8fd19e"      | "0.8"          | "none"        | "none"
  stops       | "#2e7d32"      | "0.15"         | "none"        | "none"
  guide       | "#888888"      | "0.12"         | "none"        | "5 1 1 1"
  ruler       | "#000000"      | "0.15"         | "none"        | "none"
}

// `share` is how much of a text lies to the left of its point.
pub table Anchor | share: F64 {
  start          | 0.0
  middle         | 0.5
}

pub type Sheet { shapes: List<Html> = [], pub readonly low: Point, pub readonly high: Point }

// Starts a sheet that holds `point`.
pub fn Sheet.new(point: Point) -> Sheet { Sheet { low: point, high: point } }

fn Sheet.cover(edit self, point: Point) {
  @low = Point { x: min(@low.x, point.x), y: min(@low.y, point.y) }
  @high = Point { x: max(@high.x, point.x), y: max(@high.y, point.y) }
}

fn mm(value: F64) -> Text { units.fixed(value, 4) }

pub fn Sheet.line(edit self, pen: Pen, from: Point, to: Point) { @path(pen, [from, to], "") }

pub fn Sheet.polygon(edit self, pen: Pen, corners: [Point]) { @path(pen, corners, " Z") }

fn Sheet.path(edit self, pen: Pen, points: [Point], ending: Str) {
  for point in points { @cover(point) }
  steps = "M " + points.map(point => "{mm(point.x)},{mm(point.y)}").join(" L ") + ending
  @shapes.push("""
    <path class="{pen.name}" d="{steps}"
      fill="{pen.fill}" stroke="{pen.color}" stroke-width="{pen.width}" stroke-dasharray="{pen.dashes}"/>

    """)
}

// A monospace character is a little over 0.6 of its size wide.
pub fn text_width(text: Str, size: F64 = text_size) -> F64 {
  0.61 * size * F64(unicode.display_width(text))
}

// The text is centered vertically on `at`.
pub fn Sheet.label(
  edit self,
  at: Point,
  text: Str,
  size: F64 = text_size,
  anchor: Anchor = :start,
) {
  width = text_width(text, size)
  @cover(at.moved(-width * anchor.share, -size / 2.0))
  @cover(at.moved(width * (1.0 - anchor.share), size / 2.0))
  @shapes.push("""
    <text x="{mm(at.x)}" y="{mm(at.y + 0.35 * size)}" font-size="{mm(size)}" text-anchor="{anchor.name}">{text}</text>

    """)
}

// The point at the left of the drawing that's `gap` below everything in it.
pub fn Sheet.below(self, gap: F64) -> Point { Point { x: @low.x, y: @high.y + gap } }

// Its ticks are `spacing` millimeters apart, and `length` is what its caption says.
data Ruler { length: Text, spacing: F64, divisions: Int, long_tick_every: Int }

table ruler_for(unit: Unit) -> Ruler {
  :millimeters => Ruler { length: "100 mm", spacing: 10.0, divisions: 10, long_tick_every: 5 }
  :inches      => Ruler { length: "4 in", spacing: 6.35, divisions: 16, long_tick_every: 4 }
}

// Printers like to shrink a page to fit, so each sheet has a ruler to check it by.
fn Sheet.ruler(edit self, ruler: Ruler) {
  start = @below(10.0)
  @line(:ruler, start, start.moved(ruler.spacing * F64(ruler.divisions), 0.0))
  for i in 0..=ruler.divisions {
    tick = start.moved(ruler.spacing * F64(i), 0.0)
    @line(:ruler, tick, tick.moved(0.0, if i % ruler.long_tick_every == 0 { -3.0 } else { -1.5 }))
  }

  @label(start.moved(0.0, 4.0), "Print at full size: this ruler is {ruler.length} long.")
}

// Adds the title and the ruler, and returns the SVG file.
pub fn Sheet.finish(take self, title: Str, unit: Unit) -> Text {
  @label(@low.moved(0.0, -8.0), title, size: 4.0)
  @ruler(ruler_for(unit))

  corner = @low.moved(-page_margin, -page_margin)
  width = mm(@high.x + page_margin - corner.x)
  height = mm(@high.y + page_margin - corner.y)
  page: Html = """
    <svg xmlns="http://www.w3.org/2000/svg" width="{width}mm" height="{height}mm"
      viewBox="{mm(corner.x)} {mm(corner.y)} {width} {height}" font-family="monospace" xml:space="preserve">
    {@shapes}</svg>

    """
  page.xml()
}
