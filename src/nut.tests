test "thicker strings have their centers further apart" {
  cut = notches(30, 3, [1, 2, 5]) else panic("they fit")
  expect cut
    == [Notch { start: 3, end: 4 }, Notch { start: 12, end: 14 }, Notch { start: 22, end: 27 }]
  expect cut.map(notch => notch.center()) == [3.5, 13.0, 24.5]
}

test "the thickest string may be in the middle" {
  expect notches(30, 3, [1, 5, 2])?.get(1) == Notch { start: 12, end: 17 }
}

test "strings that would touch are refused" {
  expect notches(10, 3, [2, 2]) is none
  expect notches(10, 30, [1, 1]) is none
  expect notches(10.000001, 3, [2, 2]) is not none
}
