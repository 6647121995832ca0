import ./measure { attribute, paths }

const origin = Point { x: 0.0, y: 0.0 }

test "a unit is a millimeter, and the page holds the drawing with a margin" {
  var sheet = Sheet(origin)
  sheet.line(:fret, Point { x: -100.0, y: 0.0 }, Point { x: 400.0, y: 50.0 })
  svg = sheet.finish("Title")
  expect attribute(svg, "width") == "516.0000mm" and attribute(svg, "height") == "91.5000mm"
  expect attribute(svg, "viewBox") == "-108.0000 -18.0000 516.0000 91.5000"
  expect paths(svg, ["fret"]) == [[Point { x: -100.0, y: 0.0 }, Point { x: 400.0, y: 50.0 }]]
}

test "the ruler is as long as it says" {
  svg = Sheet(origin).finish("Title")
  ruler = paths(svg, ["ruler"])[0]
  expect ruler[0].distance_to(ruler[1]) == 100.0 and svg.contains("100 mm long")
}

test "a title can't break the file" {
  svg = Sheet(origin).finish("<b> & \u{1}")
  expect svg.contains("&lt;b&gt; &amp; ") and not svg.contains("\u{1}")
}
