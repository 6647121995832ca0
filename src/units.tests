test "a length is in millimeters unless it says inches" {
  expect try_read_length("648") == 648
  expect try_read_length("3.5mm") == 3.5
  expect try_read_length("25.5in") == 647.7
  expect try_read_length("0.0095in") == 0.2413
  expect try_read_length(".010in") == 0.254
}

test "what isn't a length is refused" {
  word = each("", "in", "0", "-3", "12cm", "1inmm", "100001", "4000in", "9000000000000in", "nan")
  expect try_read_length(word) is none
}

test "a shorter string is sharp, and a longer one is flat" {
  expect pitch_error(600, 300) == 1200
  expect pitch_error(600, 400) == 701.955
  expect pitch_error(400, 500) == -386.314
  expect pitch_error(100_000, 0.000001) == 43849.451
}

test "zero has no sign" {
  expect [-0.04, -0.06, 12.0].map(value => fixed(value, 1)) == ["0.0", "-0.1", "12.0"]
  expect [-0.012, -0.013].map(value => Unit.inches.number(value, 2)) == ["0.000", "-0.001"]
}

test "a length has one more decimal in inches" {
  expect Unit.all.map(unit => unit.with_symbol(647.7, 2)) == ["647.70 mm", "25.500 in"]
  expect Unit.all.map(unit => unit.number(0.2413, 3)) == ["0.241", "0.0095"]
}

test "inches come from the true length, and not from its rounded millimeters" {
  // 0.01 mm would be 0.000 in.
  expect Unit.all.map(unit => unit.number(0.014, 2)) == ["0.01", "0.001"]
}

test "an odd sixteenth of an inch is rounded away from zero, whatever the float error" {
  sixteenths = 2 * each(0..320) + 1
  millimeters = F64(sixteenths) / 16.0 * 25.4
  thousandths = (125 * sixteenths + 1) / 2
  text = "{thousandths / 1000}.{(thousandths % 1000).zero_pad(3)}"
  expect Unit.inches.number(millimeters, 2) == text
  expect Unit.inches.number(-millimeters, 2) == "-{text}"
}

test "millimeters that are halfway are rounded away from zero, whatever the float error" {
  expect [5.005, -5.005, 56.675].map(value => Unit.millimeters.number(value, 2))
    == ["5.01", "-5.01", "56.68"]
}

test "only inches are measured to the nanometer before they're rounded" {
  expect Unit.millimeters.number(5.005 - 1e-7, 2) == "5.00"

  // 3/16 in is 4.7625 mm.
  expect [1e-7, 5e-7, 6e-7].map(short => Unit.inches.number(4.7625 - short, 2))
    == ["0.188", "0.188", "0.187"]
}

test "rounding up leaves a whole step alone, but not a nanometer more" {
  expect Unit.millimeters.round_up(31.7) == 31.7 and Unit.millimeters.round_up(31.700001) == 31.8
  expect Unit.inches.round_up(31.75) == try_read_length("1.25in")
  expect Unit.inches.round_up(31.750001) == try_read_length("1.26in")
}

test "a length that's rounded up loses nothing when it's shown" (unit: Unit, length: Length) {
  rounded = unit.round_up(length)
  expect try_read_mm(unit.number(to_float(rounded), 1) + unit.symbol) == rounded
}
