import ./measure { paths }
import ./samples { board_of, parallel }

fn drawn(text: Str, unit: Unit = :millimeters) -> Text { draw("Test", board_of(text), unit) }

test "each saddle is marked at its own length, beyond the end of the board" {
  svg = drawn(parallel("600", "601", "600", "perpendicular 0\ntolerance 0"))
  crosses =
    paths(svg, ["saddle"]).map(arm => ((arm[0].x + arm[1].x) / 2.0, (arm[0].y + arm[1].y) / 2.0))
  expect crosses
    == [(600.0, -10.0), (600.0, -10.0), (601.0, 0.0), (601.0, 0.0), (600.0, 10.0), (600.0, 10.0)]

  // The 12th fret's longer piece ends at 300.75 mm, and the overhang is 10 mm.
  expect paths(svg, ["outline"]) == [[Point { x: 310.75, y: -13.5 }, Point { x: 310.75, y: 13.5 }]]
  expect svg.contains("2: 601.00 mm")
}

test "labels and captions mention compensation only where there is some" {
  plain = parallel("600", "601", "600")
  svg = drawn(plain.replace("601 1", "601 1 setback 2.5"))
  expect svg.contains(">1: 600.00 mm<") and svg.contains(">2: 601.00 mm + 2.50 mm setback<")
  expect svg.contains("and then its setback") and not svg.contains("no compensation")
  expect drawn(plain).contains("nut, with no compensation.<")
}

test "the labels can be in inches" {
  svg = drawn(parallel("600", "601", "600").replace("601 1", "601 1 setback 2.5"), :inches)
  expect svg.contains(">1: 23.622 in<") and svg.contains(">2: 23.661 in + 0.098 in setback<")
}
