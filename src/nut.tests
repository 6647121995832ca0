// One of three notches, whose edges are at these millimeters.
fn notch_at(start: Int, end: Int) -> Notch {
  Notch { start: start * 2_000_000, end: end * 2_000_000, parts: 2 }
}

test "thicker strings have their centers further apart" {
  cut = notches(30, 3, [1, 2, 5]) else panic("they fit")
  expect cut == [notch_at(3, 4), notch_at(12, 14), notch_at(22, 27)]
  expect cut.map(notch => notch.center()) == [3.5, 13.0, 24.5]
}

test "the thickest string may be in the middle" {
  expect notches(30, 3, [1, 5, 2])?.get(1) == notch_at(12, 17)
}

test "strings that would touch are refused" {
  expect notches(10, 3, [2, 2]) is none
  expect notches(10, 30, [1, 1]) is none
  expect notches(10.000001, 3, [2, 2]) is not none
}
