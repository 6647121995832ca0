import ./measure { cut_at }
import ./samples { each_cramped_neck, fanned_seven, neck_of, parallel }

test "a neck that can't be strung is refused" {
  expect neck_of(
    fanned_seven.replace("nut-width 48", "nut-width 11")
  ) fails NeckError.nut_too_narrow
  expect neck_of(
    fanned_seven.replace("heel-width 66", "heel-width 5")
  ) fails NeckError.strings_touch
  expect neck_of(
    fanned_seven.replace("heel-width 66", "heel-width 20")
  ) fails NeckError.strings_touch
  expect neck_of(
    fanned_seven.replace("heel-width 66", "heel-width 660")
  ) fails NeckError.too_splayed
  expect neck_of(
    fanned_seven.replace("heel-width 66", "heel-width 66in")
  ) fails NeckError.too_splayed
  expect neck_of(fanned_seven.replace("27in", "270in")) fails NeckError.too_fanned
}

test "a string may splay by just under 1 in 2" {
  // That's 268.3 mm on a string of 600 mm.
  text = parallel("600", "600", "600")
  expect neck_of(text.replace("heel-width 27", "heel-width 295")) succeeds
  expect neck_of(text.replace("heel-width 27", "heel-width 296")) fails NeckError.too_splayed
}

test "a fan is refused once its slant times a string's taper reaches a half" {
  // The first string's taper is 0.1005, and the nut's slant is 4.969, and then 4.994.
  text =
    parallel("600", "auto", "798", "perpendicular 12").replace("heel-width 27", "heel-width 87")
  expect neck_of(text) succeeds
  expect neck_of(text.replace("798", "799")) fails NeckError.too_fanned
}

test "strings can't touch beyond the saddle of a short one between them" {
  // The outer strings are 1 mm thick, and their saddles are 0.98 mm apart, and then 1.02.
  text = parallel("600", "500", "600")
  expect neck_of(text.replace("heel-width 27", "heel-width 17.49")) fails NeckError.strings_touch
  expect neck_of(text.replace("heel-width 27", "heel-width 17.51")) succeeds
}

// Thick strings that splay from a steep nut.
fn steep_bass(first: Int, last: Int, more: Str) -> Neck {
  neck_of("""
    string {first} 3
    string auto 3
    string {last} 3
    heel-width 30
    equal 12
    frets 12
    perpendicular 12
    {more}
    """)
}

test "strings can't touch where they leave a slanted nut" {
  // With a slant of 3.2 and a taper of 0.025, the short string's edge is 0.13 mm past its notch.
  (first, last) = each((600, 640), (640, 600))
  expect steep_bass(first, last, "nut-width 15.24") fails NeckError.touch_at_nut
  expect steep_bass(first, last, "nut-width 15.28").gap() == 0.14
}

test "a string can't hang over the end of a slanted nut" {
  // With a slant of 2.6 and a taper of 0.032, the short string's edge is 0.134 mm past its notch.
  (first, last) = each((600, 640), (640, 600))
  expect steep_bass(first, last, "nut-width 11\nmargin 0.13") fails NeckError.over_edge
  expect steep_bass(first, last, "nut-width 11\nmargin 0.14") succeeds
}

test "however cramped a neck is, no string touches another or hangs off it" {
  neck = each_cramped_neck() else return

  // Strings are straight, so they're closest where one of them starts or ends.
  for x in neck.strings.flat_map(string => [string.path.start.x, string.saddle().x]) {
    var free_from = neck.border(0).y_at(x)
    for string in neck.strings {
      if x < string.path.start.x or x > string.saddle().x { continue }
      (near, far) = cut_at(string, x)
      expect free_from < near
      free_from = far
    }

    expect free_from < neck.border(3).y_at(x)
  }
}

test "a spacing that the strings can't keep is refused" {
  expect neck_of(parallel("600", "600", "600", "bridge-spacing 1.01")) succeeds
  expect neck_of(
    parallel("600", "600", "600", "bridge-spacing 1")
  ) fails NeckError.spacing_too_close
  expect neck_of(parallel("600", "600", "600", "bridge-spacing 278")) succeeds
  spacing = each(279, 700)
  expect neck_of(
    parallel("600", "600", "600", "bridge-spacing {spacing}")
  ) fails NeckError.too_splayed
}

test "an inner string that's too short to reach its saddle is refused" {
  text = "string 600 1\n" + parallel("10", "600", "600", "bridge-spacing 40")
  expect neck_of(text) fails NeckError.too_splayed
}

// Parallel strings, on a board that widens from 27 mm at the nut.
fn flared(first: Str, last: Str, heel_width: Int) -> Neck {
  text = parallel(first, "auto", last, "bridge-spacing 10\nperpendicular 0")
  neck_of(text.replace("heel-width 27", "heel-width {heel_width}"))
}

test "an edge may splay by just under 1 in 2" {
  // That's 150 mm by the short string's 12th fret.
  (first, last) = each(("600", "610"), ("610", "600"))
  expect flared(first, last, 326) succeeds
  expect flared(first, last, 327) fails NeckError.edge_too_splayed
}

test "an edge is refused once the fan's slant times its taper reaches a half" {
  // The bridge's slant is 4, so the limit is 37.5 mm by the short string's 12th fret.
  (first, last) = each(("600", "680"), ("680", "600"))
  expect flared(first, last, 101) succeeds
  expect flared(first, last, 102) fails NeckError.edge_too_splayed
}

test "an edge can't run backward from the nut's corner" {
  // The corner is 3.5 mm past the short string's notch, and the frets are 2.08 mm apart.
  text = parallel("600", "auto", "660", "bridge-spacing 10").replace("equal 12", "equal 200")
  expect neck_of(text.replace("frets 12", "frets 1")) fails NeckError.edge_too_splayed
  expect neck_of(text.replace("frets 12", "frets 2")) succeeds
}
