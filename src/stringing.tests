import ./instrument { Instrument }
import ./samples { fanned_seven, neck_of, parallel }

fn Point.is_at(self, x: F64, y: F64) -> Bool { @distance_to(Point { x, y }) < 1e-6 }

test "the fan turns about the perpendicular fret" {
  strings = neck_of(parallel("600", "auto", "640", "perpendicular 12")).strings
  expect strings[1].length == 620
  expect strings[0].path.start.is_at(-300.0, -10.0) and strings[0].saddle().is_at(300.0, -10.0)
  expect strings[1].path.start.is_at(-310.0, 0.0) and strings[1].saddle().is_at(310.0, 0.0)
  expect strings[2].path.start.is_at(-320.0, 10.0) and strings[2].saddle().is_at(320.0, 10.0)
}

test "the fan is square at the fifth, unless the design says where" {
  expect neck_of(parallel("600", "auto", "640")).fan_slant(2.0 / 3.0).is_near(0.0, 1e-9)
  expect neck_of(parallel("600", "auto", "640", "perpendicular 0")).nut.slant == 0.0
}

test "the perpendicular fret is counted from the root, however the strings are tuned" {
  text = parallel("600", "auto", "640").replace(" 1\n", " 1 open 1\n") + "perpendicular 1"
  expect neck_of(text.replace("equal 12", "notes 9/8 2")).fan_slant(8.0 / 9.0).is_near(0.0, 1e-9)
}

test "an odd length moves its saddle, and leaves the nut straight" {
  middle = neck_of(parallel("600", "630", "640", "perpendicular 12")).strings[1]
  expect middle.path.start.is_at(-310.0, 0.0) and middle.saddle().is_at(320.0, 0.0)
}

test "the board has the widths that the design gives" {
  neck = neck_of(fanned_seven)
  heel =
    Line.between(neck.strings[0].stopped_at(647.7 / 4.0), neck.strings[6].stopped_at(685.8 / 4.0))
  expect neck.border(7).start.y - neck.border(0).start.y == 48.0
  expect (neck.border(7).meet(heel).y - neck.border(0).meet(heel).y).is_near(66.0, 0.01)
}

test "auto saddles are evenly spaced on a straight bridge" {
  neck = neck_of(fanned_seven)
  saddles = neck.strings.map(string => string.saddle())
  for i, saddle in saddles {
    on_bridge = neck.bridge.at(saddles[0].y + (saddles[6].y - saddles[0].y) * F64(i) / 6.0)
    expect saddle.is_at(on_bridge.x, on_bridge.y)
  }
}

test "strings of any length cross the bridge's line evenly spaced" (made: Instrument) {
  neck = neck_of(made.plain_design().text())
  ys = neck.strings.map(string => string.path.meet(neck.bridge).y)
  for i in 1..ys.size { expect (ys[i] - ys[i - 1]).is_near(ys[1] - ys[0], 1e-9) }
}

test "at a bridge's spacing, an auto saddle is in line and an odd one keeps its place across" {
  neck = neck_of("""
    string 600 1
    string 400 1
    string auto 1
    string 620 1
    nut-width 37
    equal 12
    frets 5
    bridge-spacing 70
    """)
  for i, y in [-105.0, -35.0, 35.0, 105.0] { expect neck.strings[i].saddle().y.is_near(y, 1e-6) }
  expect neck.strings[2].saddle().is_at(neck.bridge.at(35.0).x, 35.0)
}

test "a bridge's slant turns the fan, unless a fret is perpendicular" {
  text = parallel("600", "auto", "640", "bridge-spacing 10\nbridge-travel 8\nbridge-slant -45\n")
  neck = neck_of(text)
  expect neck.bridge.slant.is_near(-1.0, 1e-9) and neck.nut.slant.is_near(-3.0, 1e-9)
  expect neck_of(text + "perpendicular 12").bridge.slant.is_near(1.0, 1e-9)
}
