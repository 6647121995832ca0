import ./measure { attribute, paths }

const origin = Point { x: 0.0, y: 0.0 }

test "a unit is a millimeter, and the page holds the drawing with a margin" {
  var sheet = Sheet(origin)
  sheet.line(:fret, Point { x: -100.0, y: 0.0 }, Point { x: 400.0, y: 50.0 })
  svg = sheet.finish("Title", :millimeters)
  expect attribute(svg, "width") == "516.0000mm" and attribute(svg, "height") == "91.5000mm"
  expect attribute(svg, "viewBox") == "-108.0000 -18.0000 516.0000 91.5000"
  expect paths(svg, ["fret"]) == [[Point { x: -100.0, y: 0.0 }, Point { x: 400.0, y: 50.0 }]]
}

test "the ruler is as long as it says" {
  svg = Sheet(origin).finish("Title", :millimeters)
  ruler = paths(svg, ["ruler"])[0]
  expect ruler[0].distance_to(ruler[1]) == 100.0 and svg.contains("100 mm long")
}

test "the ruler in inches is 4 long, with a tick at each quarter and a longer one at each inch" {
  svg = Sheet(origin).finish("Title", :inches)
  expect svg.contains(">Print at full size: this ruler is 4 in long.<")

  lines = paths(svg, ["ruler"])
  (ruler, ticks) = (lines[0], lines[1..])
  expect ruler[0].distance_to(ruler[1]) == 101.6 and ticks.size == 17
  for quarters, tick in ticks {
    expect tick[0].distance_to(ruler[0].moved(25.4 * F64(quarters) / 4.0, 0.0)) < 1e-9
    expect tick[0].distance_to(tick[1]) == if quarters % 4 == 0 { 3.0 } else { 1.5 }
  }
}

test "a title can't break the file" {
  svg = Sheet(origin).finish("<b> & \u{1}", :millimeters)
  expect svg.contains("&lt;b&gt; &amp; ") and not svg.contains("\u{1}")
}
