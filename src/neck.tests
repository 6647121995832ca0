import ./samples { fanned_seven, parallel }

fn neck_of(text: Str) -> Neck { lay_out(design.read(text)) }

fn Point.is_at(self, x: F64, y: F64) -> Bool { @distance_to(Point { x, y }) < 1e-6 }

test "the fan turns about the perpendicular fret" {
  strings = neck_of(parallel("600", "auto", "640", "perpendicular 12")).strings
  expect strings[1].length == 620
  expect strings[0].path.start.is_at(-300.0, -10.0) and strings[0].saddle().is_at(300.0, -10.0)
  expect strings[1].path.start.is_at(-310.0, 0.0) and strings[1].saddle().is_at(310.0, 0.0)
  expect strings[2].path.start.is_at(-320.0, 10.0) and strings[2].saddle().is_at(320.0, 10.0)
}

test "the fan is square at the fifth, unless the design says where" {
  expect neck_of(parallel("600", "auto", "640")).fan_slant(2.0 / 3.0).is_near(0.0, 1e-9)
  expect neck_of(parallel("600", "auto", "640", "perpendicular 0")).nut.slant == 0.0
}

test "an odd length moves its saddle, and leaves the nut straight" {
  middle = neck_of(parallel("600", "630", "640", "perpendicular 12")).strings[1]
  expect middle.path.start.is_at(-310.0, 0.0) and middle.saddle().is_at(320.0, 0.0)
}

test "the board has the widths that the design gives" {
  neck = neck_of(fanned_seven)
  heel =
    Line.between(neck.strings[0].stopped_at(647.7 / 4.0), neck.strings[6].stopped_at(685.8 / 4.0))
  expect neck.border(7).start.y - neck.border(0).start.y == 48.0
  expect (neck.border(7).meet(heel).y - neck.border(0).meet(heel).y).is_near(66.0, 0.01)
}

test "auto saddles are evenly spaced on a straight bridge" {
  neck = neck_of(fanned_seven)
  saddles = neck.strings.map(string => string.saddle())
  for i, saddle in saddles {
    on_bridge = neck.bridge.at(saddles[0].y + (saddles[6].y - saddles[0].y) * F64(i) / 6.0)
    expect saddle.is_at(on_bridge.x, on_bridge.y)
  }
}

test "a neck that can't be strung is refused" {
  expect neck_of(
    fanned_seven.replace("nut-width 48", "nut-width 11")
  ) fails NeckError.nut_too_narrow
  expect neck_of(
    fanned_seven.replace("heel-width 66", "heel-width 5")
  ) fails NeckError.strings_touch
  expect neck_of(
    fanned_seven.replace("heel-width 66", "heel-width 20")
  ) fails NeckError.strings_touch
  expect neck_of(
    fanned_seven.replace("heel-width 66", "heel-width 660")
  ) fails NeckError.too_splayed
  expect neck_of(
    fanned_seven.replace("heel-width 66", "heel-width 66in")
  ) fails NeckError.too_splayed
  expect neck_of(fanned_seven.replace("27in", "270in")) fails NeckError.too_fanned
}
