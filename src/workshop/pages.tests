// Measures the page that each template is drawn on.
import ../instrument { Instrument }
import ../measure { attribute, number, paths }
import ../sheet { Pen }
import ./printer { print_design, print_each_layout }

test "each template is full size, and no line runs off its page" (made: Instrument) {
  printed = print_each_layout(made)
  for svg in [printed.board, printed.nut, printed.bridge] {
    view = attribute(svg, "viewBox")
    [left, top, width, height] = view.words().list() else panic("a viewBox has four numbers")
    expect attribute(svg, "width") == "{width}mm" and attribute(svg, "height") == "{height}mm"

    for path in paths(svg, Pen.all.map(pen => pen.name)) {
      expect path.all(point => 0.0 < point.x - number(left) < number(width))
      expect path.all(point => 0.0 < point.y - number(top) < number(height))
    }
  }
}

test "in inches, every line but the ruler is drawn in the same place on a full-size page" (
  made: Instrument,
) {
  settings = made.compensated(made.each_layout())
  (metric, inches) = (print_design(settings), print_design(settings, :inches))
  pens = Pen.all.filter(pen => pen != :ruler).map(pen => pen.name)
  for (before, svg) in [
    (metric.board, inches.board),
    (metric.nut, inches.nut),
    (metric.bridge, inches.bridge),
  ] {
    expect paths(svg, pens) == paths(before, pens)

    view = attribute(svg, "viewBox")
    [left, top, width, height] = view.words().list() else panic("a viewBox has four numbers")
    expect attribute(before, "viewBox").starts_with("{left} {top} ")
    expect attribute(svg, "width") == "{width}mm" and attribute(svg, "height") == "{height}mm"
  }
}
