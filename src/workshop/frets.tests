// Measures the slots on the board's template, the pitches that they play and the wires for them.
import ../board
import ../instrument { Instrument, Small }
import ../measure { Printout, is_beside, number, sounding_share, y_on }
import ./printer { print_design, print_each_layout }

fn expect_slots_apart(printed: Printout, slack: F64 = 0.0) {
  (saddles, slots, corners) = (printed.saddles(), printed.slots(), printed.corners())
  expect slots.all(slot => is_beside(slot, [corners[0], corners[3]], -1.0, slack))

  // Two slots that don't touch have one that's wholly to one side of the other.
  for i, nut in printed.nuts() {
    under = slots.filter(slot => sounding_share(nut, saddles[i], slot) is not none)
    for index, slot in under {
      for before in under[..index] {
        expect is_beside(slot, before, -1.0, slack) or is_beside(before, slot, 1.0, slack)
      }
    }
  }
}

test "a neck that's cut on the lines plays each note once, as the report says" (made: Instrument) {
  printed = print_each_layout(made)
  (nuts, saddles, slots) = (printed.nuts(), printed.saddles(), printed.slots())
  rows = printed.rows("Each wire")  // The fret, the length, the slant, and then the errors.
  positions = printed.rows("From the nut")

  expect nuts.size == made.string_count() and rows.size == slots.size
  for i, nut in nuts {
    expect nut.distance_to(saddles[i]).is_near(made.length(i), 2e-4)
  }

  // Drawings are rounded to 0.0001 mm and errors to 0.001 cent, which is the slack below.
  var frets_met = List.filled(nuts.size, 0)
  for at, slot in slots {
    expect -2e-4 <= number(rows[at][1]) - slot[0].distance_to(slot[1]) <= 0.1002

    var column = 3
    for i, nut in nuts {
      share = sounding_share(nut, saddles[i], slot) else continue
      frets_met[i] += 1
      expect rows[at][0] == "{frets_met[i]}"

      from_nut = number(positions[frets_met[i] - 1][i + 1])
      expect from_nut.is_near(made.length(i) * (1.0 - share), 0.0055)

      heard = 1200.0 * (1.0 / share / made.interval(i, frets_met[i])).log2()
      expect heard.abs() <= F64(made.tolerance) + 0.003
      expect heard.is_near(number(rows[at][column]), 0.003)
      column += 1
    }

    expect column == rows[at].size
  }

  expect frets_met.all(met => met == made.fret_count())
}

test "a slot ends at the edge of the board, or in the middle of a gap" (made: Instrument) {
  printed = print_each_layout(made)
  (nuts, saddles, corners) = (printed.nuts(), printed.saddles(), printed.corners())
  for tip in printed.slots().flat_map(slot => slot) {
    centers = List.filled_by(nuts.size, i => y_on(nuts[i], saddles[i], tip.x))
    next = centers.count(center => center < tip.y)
    if next == 0 {
      expect tip.y.is_near(y_on(corners[0], corners[1], tip.x), 2e-4)
    } else if next == nuts.size {
      expect tip.y.is_near(y_on(corners[3], corners[2], tip.x), 2e-4)
    } else {
      // A string that splays is a little wider than its thickness, square across the neck.
      room = [next - 1, next].map(i => {
        width = made.thickness(i) * made.length(i) / (saddles[i].x - nuts[i].x)
        (centers[i] - tip.y).abs() - width / 2.0
      })

      expect room[0].is_near(room[1], 3e-4)
    }
  }
}

test "a wire that's cut in inches fills its slot, with under 0.01 in to spare" (made: Instrument) {
  printed = print_design(made.each_layout(), :inches)
  rows = printed.rows("Each wire")
  for at, slot in printed.slots() {
    expect -2e-4 <= 25.4 * number(rows[at][1]) - slot[0].distance_to(slot[1]) <= 0.2542
  }
}

test "no slot touches the nut, or another under the same string" (
  made: Instrument,
  steps: [Small; 3],
) {
  (plain, uneven) = (made.plain_design(), made.uneven_design(steps))
  settings = each(
    plain,
    made.dense_design(steps),
    uneven,
    made.spaced(plain, made.roomy_heel_width()),
    made.spaced(uneven),
  )
  expect_slots_apart(print_design(settings))
}

test "however wide the margins are, a board isn't drawn with slots that touch" (
  made: Instrument,
  steps: [Small; 3],
) {
  settings = made.uneven_design(steps, margin: each(30.0, 300.0, 3000.0))
  printed = print_design(settings) catch board.BoardError(_) { return }

  // The fan may come to a point a hair outside the board, and drawings are rounded to 0.0001 mm.
  expect_slots_apart(printed, slack: 2e-4)
}
