test "a length is in millimeters unless it says inches" {
  expect read_length("648") == 648
  expect read_length("3.5mm") == 3.5
  expect read_length("25.5in") == 647.7
  expect read_length("0.0095in") == 0.2413
  expect read_length(".010in") == 0.254
}

test "what isn't a length is refused" {
  word = each("", "in", "0", "-3", "12cm", "1inmm", "100001", "4000in", "9000000000000in", "nan")
  expect read_length(word) is none
}

test "a shorter string is sharp, and a longer one is flat" {
  expect pitch_error(600, 300) == 1200
  expect pitch_error(600, 400) == 701.955
  expect pitch_error(400, 500) == -386.314
  expect pitch_error(100_000, 0.000001) == 43849.451
}

test "zero has no sign" {
  expect [-0.04, -0.06, 12.0].map(value => fixed(value, 1)) == ["0.0", "-0.1", "12.0"]
}
