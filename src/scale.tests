fn note(word: Str) -> F64 { try_read_note(word) else panic("that's a note") }

fn just_major() -> Scale {
  Scale.of_notes("9/8 5/4 4/3 3/2 5/3 15/8 2".words().map(word => note(word)))
}

test "a note is a ratio, equal steps or cents" {
  expect note("3/2").is_near(701.955, 0.001)
  expect note("2") == 1200.0
  expect note(`7\12`) == 700.0
  expect note("350.5c") == 350.5
}

test "what isn't a note is refused" {
  expect try_read_note(each("", "c", "3/", "/2", "3/0", "0/2", "-3/2", "1.5", `7\0`, "1e999c"))
    is none
}

test "twelve equal steps halve the string at each twelfth fret" {
  scale = Scale.equal(12, 1200.0)
  expect scale.sounding_share(0, 0) == 1.0
  expect scale.sounding_share(0, 1).is_near(1.0 - 1.0 / 17.817154, 1e-8)
  expect scale.sounding_share(5, 12) == 0.5
  expect scale.sounding_share(0, 24) == 0.25
}

test "a scale needn't repeat at the octave" {
  expect Scale.equal(13, note("3")).sounding_share(0, 13).is_near(1.0 / 3.0, 1e-12)
}

test "a scale repeats from its last note" {
  expect just_major().sounding_share(0, 4).is_near(2.0 / 3.0, 1e-12)
  expect just_major().sounding_share(0, 11).is_near(1.0 / 3.0, 1e-12)
}

test "a string that's tuned to another degree goes on up the scale from there" {
  expect just_major().sounding_share(1, 1).is_near(9.0 / 10.0, 1e-12)
  expect just_major().sounding_share(6, 2).is_near(5.0 / 6.0, 1e-12)
  expect just_major().sounding_share(13, 2).is_near(5.0 / 6.0, 1e-12)
}

test "a scale has to rise" {
  expect Scale.of_notes([]) fails :no_notes
  expect Scale.of_notes([0.0, 1200.0]) fails :not_rising
  expect Scale.of_notes([700.0, 700.0]) fails :not_rising
  expect Scale.of_notes([700.0, 500.0, 1200.0]) fails :not_rising
  expect Scale.equal(0, 1200.0) fails :no_notes
  expect Scale.equal(12_000, 1200.0) succeeds
  expect Scale.equal(12_001, 1200.0) fails :not_rising
}

test "notes may be exactly 0.1 cent apart, wherever they are" (cents: u16) {
  whole = Int(cents) + 1
  expect Scale.of_notes([note("{whole}c"), note("{whole}.1c")]) succeeds
  expect Scale.of_notes([note("{whole}c"), note("{whole}.099999999c")]) fails :not_rising
}
