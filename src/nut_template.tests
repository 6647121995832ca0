import ./measure { paths }
import ./samples { fanned_seven, neck_of, parallel }

fn drawn(text: Str, unit: Unit = :millimeters) -> Text { draw("Test", neck_of(text), unit) }

test "the drawn notches are as wide as their strings, with equal gaps" {
  notches = paths(drawn(fanned_seven), ["notch"])
  expect notches.size == 7
  for i, gauge in [10.0, 13.0, 17.0, 26.0, 36.0, 46.0, 59.0] {
    expect (notches[i][1].y - notches[i][0].y).is_near(gauge * 0.0254, 2e-4)

    // 48 mm, less two margins of 3 mm and 0.207 inches of string, in six gaps.
    if i > 0 {
      expect (notches[i][0].y - notches[i - 1][1].y).is_near(6.1237, 2e-4)
    }
  }
}

test "centers are given along the face of a slanted nut" {
  // The nut goes 15 mm along the neck for 20 mm across, so it's 5/4 of its width long.
  svg = drawn(parallel("600", "auto", "630", "perpendicular 12"))
  expect svg.contains("which is 33.75 mm long") and svg.contains("2: 1.000 wide, centered at 16.88")
  expect svg.contains("Each gap is 9.000 mm")
}

test "the labels and captions can be in inches" {
  svg = drawn(parallel("600", "auto", "630", "perpendicular 12"), :inches)
  expect svg.contains(">2: 0.0394 wide, centered at 0.664<")
  expect svg.contains(">Centers are in inches along the nut&#39;s face, which is 1.329 in long.<")
  expect svg.contains(">Each gap is 0.3543 in, measured square across the neck.<")
}
