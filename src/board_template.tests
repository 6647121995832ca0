import ./measure { paths }
import ./samples { board_of, parallel }

fn drawn(text: Str, unit: Unit = :millimeters) -> Text { draw("Test", board_of(text), unit) }

test "the outline runs from the nut to the overhang past the last fret" {
  outline = paths(drawn(parallel("600", "600", "600", "perpendicular 0")), ["outline"])[0]
  expect outline.map(corner => (corner.x, corner.y))
    == [(0.0, -13.5), (310.0, -13.5), (310.0, 13.5), (0.0, 13.5)]
}

test "split frets have their own pen, and every wire is listed" {
  svg = drawn(parallel("600", "604", "600"))
  expect paths(svg, ["fret"]).size == 5 and paths(svg, ["piece"]).size == 14
  expect svg.contains(" 1: 27.0<") and svg.contains(">12: 18.9 + 8.5<")
}

test "wires in inches are each rounded up, and then added" {
  // 27 mm is 1.063 in.
  svg = drawn(parallel("600", "604", "600"), :inches)
  expect svg.contains(" 1: 1.07<") and svg.contains(">12: 0.75 + 0.34<")
  expect drawn(parallel("600", "600", "600"), :inches)
    .contains(">Wire to cut for each fret, in inches, from string 1&#39;s side. 12.84 in in all.<")
}

test "each piece of a split fret has its fret's number beside it" {
  // Each fret has a number at the edge too.
  svg = drawn(parallel("600", "604", "600"))
  expect [5, 6, 12].map(number => svg.count(">{number}<")) == [1, 3, 3]
}

test "fret numbers don't run into each other" {
  svg = drawn(parallel("600", "600", "600").replace("equal 12", "equal 200"))
  expect svg.contains(">5<") and not svg.contains(">6<") and svg.contains(">7<")
}
