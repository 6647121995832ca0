// Measures the bridge's template: the saddles, their setbacks and their travel.
import ../bridge { TooLittleTravel }
import ../instrument { Instrument, Settings }
import ../measure { Printout, along, middle, number, numbers_in, paths, slant_degrees }
import ./printer { print_design, print_each_layout }

// Each saddle's bar is as long as its travel, and holds its cross where the report says.
fn expect_travel(printed: Printout, travel: F64) {
  (bars, crosses) = (paths(printed.bridge, ["travel"]), printed.crosses())
  expect bars.size == crosses.size and printed.bridge.contains("travel, from stop to stop")
  for i, cross in crosses {
    expect bars[i].all(stop => stop.y == cross.y)

    (forward, back) = (cross.x - bars[i][0].x, bars[i][1].x - cross.x)
    expect forward >= 0.0 and back >= 0.0 and (forward + back).is_near(travel, 2e-4)

    row = printed.rows("Saddles")[i]
    expect number(row[4]).is_near(forward, 0.0052) and number(row[5]).is_near(back, 0.0052)
  }
}

// A bridge that's slanted against its fan may need 150 mm of travel, which a short board can clear.
fn with_few_frets(made: Instrument) -> Instrument { Instrument { ..made, extra_frets: 0 } }

fn print_one_piece(made: Instrument, travel: F64, turns_fan: Bool) -> Printout {
  print_design(made.compensated(with_few_frets(made).one_piece_design(travel, turns_fan)))
}

// The travel that the program asks for, if it's offered just 0.1 mm.
fn travel_asked(made: Instrument, turns_fan: Bool) -> F64 {
  _ = print_one_piece(made, 0.1, turns_fan) catch TooLittleTravel(refusal) {
    return numbers_in(refusal.message(:millimeters))[0]
  }

  0.1
}

test "the bridge's template lines up with the board, and has a cross at each saddle" (
  made: Instrument,
) {
  printed = print_each_layout(made)
  expect paths(printed.bridge, ["outline"])[0] == printed.corners()[1..3]

  (arms, saddles) = (paths(printed.bridge, ["saddle"]), printed.saddles())
  expect arms.size == 2 * saddles.size
  for at, arm in arms {
    expect middle(arm[0], arm[1]).distance_to(saddles[at / 2]) < 2e-4
  }
}

test "saddles are at the bridge's spacing, centered between the outer notches" (made: Instrument) {
  printed = print_design(made.spaced(made.plain_design()))
  (nuts, saddles, last) = (printed.nuts(), printed.saddles(), made.string_count() - 1)
  for i in 1..=last {
    expect (saddles[i].y - saddles[i - 1].y).is_near(made.bridge_spacing(), 2e-4)
  }

  expect middle(saddles[0], saddles[last]).y.is_near(middle(nuts[0], nuts[last]).y, 2e-4)
}

test "a setback moves its cross along the neck, and changes nothing else" (made: Instrument) {
  settings = made.each_layout()
  (before, after) = (print_design(settings), print_design(made.compensated(settings)))
  expect after.board == before.board and after.nut == before.nut

  others = [before, after].map(printed => {
    printed.report.split_text("\n\n").filter(part => not part.starts_with("Saddles")).join("")
  })

  expect others[0] == others[1]

  origin = middle(after.corners()[0], after.corners()[3])
  for i, saddle in before.saddles() {
    cross = after.crosses()[i]
    expect cross.distance_to(saddle.moved(made.setback(i), 0.0)) < 2e-4

    row = after.rows("Saddles")[i]
    expect number(row[1]) == made.setback(i)
    expect number(row[2]).is_near(cross.x - origin.x, 0.0052)
    expect number(row[3]).is_near(cross.y - origin.y, 0.0052)
  }
}

test "a separate unit has its saddle in the middle of its travel" (made: Instrument) {
  settings = each(made.plain_design(), made.spaced(made.plain_design()))
  printed = print_design(Settings { ..made.compensated(settings), bridge_travel: "15" })
  expect_travel(printed, 15.0)
  expect printed.rows("Saddles").all(row => row[4] == "7.50" and row[5] == "7.50")
  expect paths(printed.bridge, ["stops"]).is_empty() and not printed.bridge.contains("front stops")
}

test "a one-piece bridge has its front stops in line, where they leave the most room" (
  made: Instrument,
) {
  turns_fan = each(true, false)
  travel = travel_asked(made, turns_fan) + 5.0
  printed = print_one_piece(made, travel, turns_fan)
  expect_travel(printed, travel)

  (bars, crosses, last) =
    (paths(printed.bridge, ["travel"]), printed.crosses(), made.string_count() - 1)
  stops = paths(printed.bridge, ["stops"])[0]
  expect slant_degrees(stops[0], stops[1]).is_near(made.bridge_degrees(), 0.002)
  for i, bar in bars {
    expect bar[0].distance_to(along(stops, F64(i) / F64(last))) < 2e-4
  }

  // Sliding the bridge either way leaves some saddle with less room.
  least = [-0.001, 0.0, 0.001].map(slide => {
    rooms = List.filled_by(bars.size, i => {
      min(crosses[i].x - bars[i][0].x - slide, bars[i][1].x + slide - crosses[i].x)
    })

    rooms.min() else panic("a bridge has saddles")
  })

  expect least[0] < least[1] and least[1] > least[2]

  if turns_fan {
    outer = [0, last].map(i => crosses[i].moved(-made.setback(i), 0.0))
    expect slant_degrees(outer[0], outer[1]).is_near(made.bridge_degrees(), 0.002)
  } else {
    expect printed.board == print_design(made.spaced(with_few_frets(made).plain_design())).board
  }
}

test "the travel that a refusal asks for is enough, and 0.1 mm less isn't" (made: Instrument) {
  turns_fan = each(true, false)
  travel = travel_asked(made, turns_fan)
  expect_travel(print_one_piece(made, travel, turns_fan), travel)
  if travel > 0.1 {
    expect print_one_piece(made, travel - 0.1, turns_fan) fails TooLittleTravel { .. }
  }
}

test "the travel that a refusal asks for in inches is enough, and 0.01 in less isn't" (
  made: Instrument,
) {
  settings = made.compensated(with_few_frets(made).one_piece_design(0.1, each(true, false)))
  _ = print_design(settings, :inches) catch TooLittleTravel(refusal) {
    asked = numbers_in(refusal.message(:inches))[0]
    offers = [asked, asked - 0.01].map(inches => {
      Settings { ..settings, bridge_travel: "{inches.to_fixed(2)}in" }
    })

    expect print_design(offers[0], :inches) succeeds
    if asked > 0.01 {
      expect print_design(offers[1], :inches) fails TooLittleTravel { .. }
    }
  }
}
