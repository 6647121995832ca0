import ./samples { one_piece_seven, parallel }
import ./stringing

fn bridge_of(text: Str) -> Bridge {
  plan = design.read(text)
  place(plan, stringing.lay_out(plan))
}

fn rooms_of(text: Str) -> List<Room> { bridge_of(text).saddles.filter_map(saddle => saddle.room) }

test "the nearest and the furthest saddle share the spare travel" {
  expect share_travel([1, -2, 3], 8) == [
    Room { forward: 4.5, back: 3.5 },
    Room { forward: 1.5, back: 6.5 },
    Room { forward: 6.5, back: 1.5 },
  ]
}

test "the travel that's needed is rounded up" {
  expect share_travel([0, 8.5], 8) fails TooLittleTravel { needed: 8.5 }
  expect share_travel([8.500001, 0], 8.5) fails TooLittleTravel { needed: 8.500001 }

  cases: List<(Mm, Unit, Text)> = [
    (8.5, :millimeters, "8.5 mm"),
    (8.500001, :millimeters, "8.6 mm"),
    (8.636, :inches, "0.34 in"),  // From 8.7 mm, it would be 0.35.
    (8.636001, :inches, "0.35 in"),
  ]
  for (needed, unit, shown) in cases {
    expect TooLittleTravel { needed }.message(unit).contains("needs {shown} of")
  }
}

test "auto saddles may sit right on their stops, at any slant" {
  // Strings 2 and 6 have the least and the most setback.
  text = one_piece_seven
    .replace("setback 2\n", "setback 0.3\n")
    .replace("setback 3.8", "setback 8.3")
    .replace("0.416in", each("0.416in", "14"))
    .replace("slant 18", "slant {each(-60..61)}")
  rooms = rooms_of(text)
  expect rooms[1] == Room { forward: 0, back: 8 } and rooms[5] == Room { forward: 8, back: 0 }
  expect rooms_of(text.replace("travel 8", "travel 7.999999")) fails TooLittleTravel { needed: 8 }
}

test "a setback can't swing its string into the next one" {
  // The outer string ends 0.1 mm from its neighbor, which comes 4.45 mm inward over its length. A
  // setback of 13.8 mm leaves that one 0.1 mm further out there.
  text =
    "string 600 1\n" + parallel("600.0", "600", "600", "bridge-spacing 1.1").replace("27", "37")
  expect bridge_of(text.replace("600.0 1", "600 1 setback 13")) succeeds
  expect bridge_of(text.replace("600.0 1", "600 1 setback 14")) fails BridgeError.uneven_setbacks
}
