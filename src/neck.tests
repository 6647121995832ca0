import ./instrument { Instrument }
import ./samples { fanned_seven, parallel }

fn neck_of(text: Str) -> Neck { lay_out(design.read(text)) }

fn Point.is_at(self, x: F64, y: F64) -> Bool { @distance_to(Point { x, y }) < 1e-6 }

test "the fan turns about the perpendicular fret" {
  strings = neck_of(parallel("600", "auto", "640", "perpendicular 12")).strings
  expect strings[1].length == 620
  expect strings[0].path.start.is_at(-300.0, -10.0) and strings[0].saddle().is_at(300.0, -10.0)
  expect strings[1].path.start.is_at(-310.0, 0.0) and strings[1].saddle().is_at(310.0, 0.0)
  expect strings[2].path.start.is_at(-320.0, 10.0) and strings[2].saddle().is_at(320.0, 10.0)
}

test "the fan is square at the fifth, unless the design says where" {
  expect neck_of(parallel("600", "auto", "640")).fan_slant(2.0 / 3.0).is_near(0.0, 1e-9)
  expect neck_of(parallel("600", "auto", "640", "perpendicular 0")).nut.slant == 0.0
}

test "the perpendicular fret is counted from the root, however the strings are tuned" {
  text = parallel("600", "auto", "640").replace(" 1\n", " 1 open 1\n") + "perpendicular 1"
  expect neck_of(text.replace("equal 12", "notes 9/8 2")).fan_slant(8.0 / 9.0).is_near(0.0, 1e-9)
}

test "an odd length moves its saddle, and leaves the nut straight" {
  middle = neck_of(parallel("600", "630", "640", "perpendicular 12")).strings[1]
  expect middle.path.start.is_at(-310.0, 0.0) and middle.saddle().is_at(320.0, 0.0)
}

test "the board has the widths that the design gives" {
  neck = neck_of(fanned_seven)
  heel =
    Line.between(neck.strings[0].stopped_at(647.7 / 4.0), neck.strings[6].stopped_at(685.8 / 4.0))
  expect neck.border(7).start.y - neck.border(0).start.y == 48.0
  expect (neck.border(7).meet(heel).y - neck.border(0).meet(heel).y).is_near(66.0, 0.01)
}

test "auto saddles are evenly spaced on a straight bridge" {
  neck = neck_of(fanned_seven)
  saddles = neck.strings.map(string => string.saddle())
  for i, saddle in saddles {
    on_bridge = neck.bridge.at(saddles[0].y + (saddles[6].y - saddles[0].y) * F64(i) / 6.0)
    expect saddle.is_at(on_bridge.x, on_bridge.y)
  }
}

test "strings of any length cross the bridge's line evenly spaced" (made: Instrument) {
  neck = neck_of(made.design_text())
  ys = neck.strings.map(string => string.path.meet(neck.bridge).y)
  for i in 1..ys.size { expect (ys[i] - ys[i - 1]).is_near(ys[1] - ys[0], 1e-9) }
}

test "a fret may lean as far as the nut or the bridge, or else 15 degrees" {
  // The outer strings are 20 mm apart.
  (long, perpendicular, slant) =
    each(("640", 0, 2.0), ("640", 12, 1.0), ("640", 24, 1.5), ("606", 0, 0.3), ("605", 0, 0.267949))
  (first, last) = each(("600", long), (long, "600"))
  neck = neck_of(parallel(first, "auto", last, "perpendicular {perpendicular}"))
  expect neck.max_slant().is_near(slant, 1e-6)
}

test "a neck that can't be strung is refused" {
  expect neck_of(
    fanned_seven.replace("nut-width 48", "nut-width 11")
  ) fails NeckError.nut_too_narrow
  expect neck_of(
    fanned_seven.replace("heel-width 66", "heel-width 5")
  ) fails NeckError.strings_touch
  expect neck_of(
    fanned_seven.replace("heel-width 66", "heel-width 20")
  ) fails NeckError.strings_touch
  expect neck_of(
    fanned_seven.replace("heel-width 66", "heel-width 660")
  ) fails NeckError.too_splayed
  expect neck_of(
    fanned_seven.replace("heel-width 66", "heel-width 66in")
  ) fails NeckError.too_splayed
  expect neck_of(fanned_seven.replace("27in", "270in")) fails NeckError.too_fanned
}

test "a string may splay by just under 1 in 2" {
  // That's 268.3 mm on a string of 600 mm.
  text = parallel("600", "600", "600")
  expect neck_of(text.replace("heel-width 27", "heel-width 295")) succeeds
  expect neck_of(text.replace("heel-width 27", "heel-width 296")) fails NeckError.too_splayed
}

test "a fan is refused once its slant times a string's taper reaches a half" {
  // The first string's taper is 0.1005, and the nut's slant is 4.969, and then 4.994.
  text =
    parallel("600", "auto", "798", "perpendicular 12").replace("heel-width 27", "heel-width 87")
  expect neck_of(text) succeeds
  expect neck_of(text.replace("798", "799")) fails NeckError.too_fanned
}

test "strings can't touch beyond the saddle of a short one between them" {
  // The outer strings are 1 mm thick, and their saddles are 0.98 mm apart, and then 1.02.
  text = parallel("600", "500", "600")
  expect neck_of(text.replace("heel-width 27", "heel-width 17.49")) fails NeckError.strings_touch
  expect neck_of(text.replace("heel-width 27", "heel-width 17.51")) succeeds
}

// Thick strings that splay from a steep nut.
fn steep_bass(first: Int, last: Int, more: Str) -> Neck {
  neck_of("""
    string {first} 3
    string auto 3
    string {last} 3
    heel-width 30
    equal 12
    frets 12
    perpendicular 12
    {more}
    """)
}

test "strings can't touch where they leave a slanted nut" {
  // With a slant of 3.2 and a taper of 0.025, the short string's edge is 0.13 mm past its notch.
  (first, last) = each((600, 640), (640, 600))
  expect steep_bass(first, last, "nut-width 15.24") fails NeckError.touch_at_nut
  expect steep_bass(first, last, "nut-width 15.28").gap() == 0.14
}

test "a string can't hang over the end of a slanted nut" {
  // With a slant of 2.6 and a taper of 0.032, the short string's edge is 0.134 mm past its notch.
  (first, last) = each((600, 640), (640, 600))
  expect steep_bass(first, last, "nut-width 11\nmargin 0.13") fails NeckError.over_edge
  expect steep_bass(first, last, "nut-width 11\nmargin 0.14") succeeds
}

// Three strings at the limits of what can be strung, or none if the design is refused.
fn each_cramped_neck() -> Neck? {
  middle = each("auto", "450", "700")
  last = each(520, 600, 680)
  gap = each(0.01, 0.1, 1.0, 12.0)
  margin = each(0.01, 0.1, 3.0)
  bridge_spread = each(1.0, 3.0, 5.0, 20.0, 60.0)
  outside = 2.0 * margin + 2.0
  nut_spread = 2.0 * gap + 4.0
  neck_of("""
    string 600 3
    string {middle} 2
    string {last} 1
    nut-width {(outside + nut_spread).to_fixed(3)}
    heel-width {(outside + (nut_spread + bridge_spread) / 2.0).to_fixed(3)}
    margin {margin}
    equal 12
    frets 12
    """) catch NeckError(_) {
    return none
  }
}

// Where a cut square across the neck at x enters and leaves the string.
fn String.cut_at(self, x: F64) -> (F64, F64) {
  (start, end) = (@path.start, @saddle())
  center = start.y + (end.y - start.y) * (x - start.x) / (end.x - start.x)
  half = to_float(@thickness) / 2.0 * start.distance_to(end) / (end.x - start.x)
  (center - half, center + half)
}

test "however cramped a neck is, no string touches another or hangs off it" {
  neck = each_cramped_neck() else return

  // Strings are straight, so they're closest where one of them starts or ends.
  for x in neck.strings.flat_map(string => [string.path.start.x, string.saddle().x]) {
    var free_from = neck.border(0).y_at(x)
    for string in neck.strings {
      if x < string.path.start.x or x > string.saddle().x { continue }
      (near, far) = string.cut_at(x)
      expect free_from < near
      free_from = far
    }

    expect free_from < neck.border(3).y_at(x)
  }
}

test "a border stays in the middle of its gap, all along a tapered neck" {
  neck = each_cramped_neck() else return
  for i in 1..neck.strings.size {
    for x in [-150.0, 0.0, 200.0] {
      (_, gap_start) = neck.strings[i - 1].cut_at(x)
      (gap_end, _) = neck.strings[i].cut_at(x)
      expect neck.border(i).y_at(x).is_near((gap_start + gap_end) / 2.0, 1e-9)
    }
  }
}

test "at a bridge's spacing, an auto saddle is in line and an odd one keeps its place across" {
  neck = neck_of("""
    string 600 1
    string 400 1
    string auto 1
    string 620 1
    nut-width 37
    equal 12
    frets 5
    bridge-spacing 70
    """)
  for i, y in [-105.0, -35.0, 35.0, 105.0] { expect neck.strings[i].saddle().y.is_near(y, 1e-6) }
  expect neck.strings[2].saddle().is_at(neck.bridge.at(35.0).x, 35.0)
}

test "short strings that would cross beyond their saddles leave room for labels" {
  strings = ["600", "300", "300", "600"].map(length => "string {length} 1\n").join("")
  expect neck_of(strings + "nut-width 37\nequal 12\nfrets 5\nbridge-spacing 4").least_spacing()
    == 4.0
}

test "a spacing that the strings can't keep is refused" {
  expect neck_of(parallel("600", "600", "600", "bridge-spacing 1.01")) succeeds
  expect neck_of(
    parallel("600", "600", "600", "bridge-spacing 1")
  ) fails NeckError.spacing_too_close
  expect neck_of(parallel("600", "600", "600", "bridge-spacing 278")) succeeds
  spacing = each(279, 700)
  expect neck_of(
    parallel("600", "600", "600", "bridge-spacing {spacing}")
  ) fails NeckError.too_splayed
}

test "an inner string that's too short to reach its saddle is refused" {
  text = "string 600 1\n" + parallel("10", "600", "600", "bridge-spacing 40")
  expect neck_of(text) fails NeckError.too_splayed
}

// Parallel strings, on a board that widens from 27 mm at the nut.
fn flared(first: Str, last: Str, heel_width: Int) -> Neck {
  text = parallel(first, "auto", last, "bridge-spacing 10\nperpendicular 0")
  neck_of(text.replace("heel-width 27", "heel-width {heel_width}"))
}

test "an edge may splay by just under 1 in 2" {
  // That's 150 mm by the short string's 12th fret.
  (first, last) = each(("600", "610"), ("610", "600"))
  expect flared(first, last, 326) succeeds
  expect flared(first, last, 327) fails NeckError.edge_too_splayed
}

test "an edge is refused once the fan's slant times its taper reaches a half" {
  // The bridge's slant is 4, so the limit is 37.5 mm by the short string's 12th fret.
  (first, last) = each(("600", "680"), ("680", "600"))
  expect flared(first, last, 101) succeeds
  expect flared(first, last, 102) fails NeckError.edge_too_splayed
}

test "an edge can't run backward from the nut's corner" {
  // The corner is 3.5 mm past the short string's notch, and the frets are 2.08 mm apart.
  text = parallel("600", "auto", "660", "bridge-spacing 10").replace("equal 12", "equal 200")
  expect neck_of(text.replace("frets 12", "frets 1")) fails NeckError.edge_too_splayed
  expect neck_of(text.replace("frets 12", "frets 2")) succeeds
}

test "a bridge's slant turns the fan, unless a fret is perpendicular" {
  text = parallel("600", "auto", "640", "bridge-spacing 10\nbridge-travel 8\nbridge-slant -45\n")
  neck = neck_of(text)
  expect neck.bridge.slant.is_near(-1.0, 1e-9) and neck.nut.slant.is_near(-3.0, 1e-9)
  expect neck_of(text + "perpendicular 12").bridge.slant.is_near(1.0, 1e-9)
}
