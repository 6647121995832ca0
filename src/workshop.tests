// Builds instruments from the printed templates alone, and listens to them. The geometry and the
// pitches are worked out here afresh, without the program's own.
import ./board
import ./board_template
import ./bridge { TooLittleTravel }
import ./bridge_template
import ./design
import ./instrument { Instrument, Settings, Small }
import ./measure {
  Printout, along, attribute, is_beside, label_y, middle, number, numbers_in, paths, room_between,
  side, slant_degrees, sounding_share, y_on,
}
import ./nut_template
import ./plane { Point }
import ./report
import ./sheet { Pen }
import ./units { Unit, to_float }

const default_margin = 3.0
const default_overhang = 10.0

// Runs the rest of the test once for each way of laying out the strings and edges.
fn print_each_layout(made: Instrument) -> Printout { print_design(made.each_layout()) }

fn print_design(settings: Settings, unit: Unit = :millimeters) -> Printout {
  plan = design.read(settings.text())
  built = board.build(plan)
  Printout {
    board: board_template.draw("", built, unit),
    nut: nut_template.draw("", built.neck, unit),
    bridge: bridge_template.draw("", built, unit),
    report: report.write(plan, built, unit),
  }
}

test "a neck that's cut on the lines plays each note once, as the report says" (made: Instrument) {
  printed = print_each_layout(made)
  (nuts, saddles, slots) = (printed.nuts(), printed.saddles(), printed.slots())
  rows = printed.rows("Each wire")  // The fret, the length, the slant, and then the errors.
  positions = printed.rows("From the nut")

  expect nuts.size == made.string_count() and rows.size == slots.size
  for i, nut in nuts {
    expect nut.distance_to(saddles[i]).is_near(made.length(i), 2e-4)
  }

  // Drawings are rounded to 0.0001 mm and errors to 0.001 cent, which is the slack below.
  var frets_met = List.filled(nuts.size, 0)
  for at, slot in slots {
    expect -2e-4 <= number(rows[at][1]) - slot[0].distance_to(slot[1]) <= 0.1002

    var column = 3
    for i, nut in nuts {
      share = sounding_share(nut, saddles[i], slot) else continue
      frets_met[i] += 1
      expect rows[at][0] == "{frets_met[i]}"

      from_nut = number(positions[frets_met[i] - 1][i + 1])
      expect from_nut.is_near(made.length(i) * (1.0 - share), 0.0055)

      heard = 1200.0 * (1.0 / share / made.interval(i, frets_met[i])).log2()
      expect heard.abs() <= F64(made.tolerance) + 0.003
      expect heard.is_near(number(rows[at][column]), 0.003)
      column += 1
    }

    expect column == rows[at].size
  }

  expect frets_met.all(met => met == made.fret_count())
}

test "the outer strings keep their margins at the last fret, however they're tuned" (
  made: Instrument,
) {
  printed = print_design(made.plain_design())
  corners = printed.corners()
  (i, outward, edge) = each(
    (0, -1.0, [corners[0], corners[1]]),
    (made.string_count() - 1, 1.0, [corners[3], corners[2]]),
  )
  (nut, saddle) = (printed.nuts()[i], printed.saddles()[i])
  inset = default_margin + made.thickness(i) / 2.0
  last_stop_y = saddle.y + (nut.y - saddle.y) / made.interval(i, made.fret_count())
  expect (outward * last_stop_y + inset).is_near(made.heel_width() / 2.0, 2e-4)

  // The board's edge runs beside the string all the way.
  beside = edge.map(corner => corner.y - y_on(nut, saddle, corner.x))
  expect beside[0].is_near(beside[1], 3e-4)
}

test "saddles are at the bridge's spacing, centered between the outer notches" (made: Instrument) {
  printed = print_design(made.spaced(made.plain_design()))
  (nuts, saddles, last) = (printed.nuts(), printed.saddles(), made.string_count() - 1)
  for i in 1..=last {
    expect (saddles[i].y - saddles[i - 1].y).is_near(made.bridge_spacing(), 2e-4)
  }

  expect middle(saddles[0], saddles[last]).y.is_near(middle(nuts[0], nuts[last]).y, 2e-4)
}

test "with a bridge's spacing, the heel has its margins or its width, as the report says" (
  made: Instrument,
) {
  width: F64? = each(none, made.roomy_heel_width())
  printed = print_design(made.spaced(made.plain_design(), width))
  corners = printed.corners()
  var reaches = List<F64>(), margins = List<F64>()
  for (i, outward, from, to) in [(0, -1.0, 0, 1), (made.string_count() - 1, 1.0, 3, 2)] {
    string = [printed.saddles()[i], printed.nuts()[i]]
    ideal = along(string, 1.0 / made.interval(i, made.fret_count()))
    reach = outward * y_on(corners[from], corners[to], ideal.x)
    reaches.push(reach)
    margins.push(reach - outward * ideal.y - made.thickness(i) / 2.0)
  }

  match width {
    some(given) => expect reaches.all(reach => reach.is_near(given / 2.0, 2e-4))
    none => expect margins.all(margin => margin.is_near(default_margin, 2e-4))
  }

  for at, measured in [reaches.sum(), margins[0], margins[1]] {
    expect printed.summary("Heel")[at].is_near(measured, 0.0053)
  }
}

test "a slot ends at the edge of the board, or in the middle of a gap" (made: Instrument) {
  printed = print_each_layout(made)
  (nuts, saddles, corners) = (printed.nuts(), printed.saddles(), printed.corners())
  for tip in printed.slots().flat_map(slot => slot) {
    centers = List.filled_by(nuts.size, i => y_on(nuts[i], saddles[i], tip.x))
    next = centers.count(center => center < tip.y)
    if next == 0 {
      expect tip.y.is_near(y_on(corners[0], corners[1], tip.x), 2e-4)
    } else if next == nuts.size {
      expect tip.y.is_near(y_on(corners[3], corners[2], tip.x), 2e-4)
    } else {
      // A string that splays is a little wider than its thickness, square across the neck.
      room = [next - 1, next].map(i => {
        width = made.thickness(i) * made.length(i) / (saddles[i].x - nuts[i].x)
        (centers[i] - tip.y).abs() - width / 2.0
      })

      expect room[0].is_near(room[1], 3e-4)
    }
  }
}

test "the board ends along the fan, the overhang past the furthest slot" (made: Instrument) {
  printed = print_each_layout(made)
  [_, first, last, _] = printed.corners() else panic("a board has four corners")
  tips = printed.slots().flat_map(slot => slot)
  room = tips.map(tip => side(first, last, tip) / (last.y - first.y))
  expect room.min()?.is_near(default_overhang, 5e-4) == true

  // It's parallel to where the last fret would be if the outer strings were tuned to the root.
  share = made.tuning.frequency(0) / made.tuning.frequency(made.fret_count())
  stops = [0, made.string_count() - 1].map(i => {
    (nut, saddle) = (printed.nuts()[i], printed.saddles()[i])
    saddle.moved((nut.x - saddle.x) * share, (nut.y - saddle.y) * share)
  })

  expect slant_degrees(first, last).is_near(slant_degrees(stops[0], stops[1]), 0.002)
}

test "the nut has a notch under each string, with equal gaps between the margins" (
  made: Instrument,
) {
  printed = print_each_layout(made)
  (nuts, saddles, corners) = (printed.nuts(), printed.saddles(), printed.corners())
  expect paths(printed.nut, ["outline"])[0][..2] == [corners[0], corners[3]]
  expect (corners[3].y - corners[0].y).is_near(made.nut_width(), 2e-4)

  all_strings = List.filled_by(nuts.size, i => made.thickness(i)).sum()
  gap = (made.nut_width() - 2.0 * default_margin - all_strings) / F64(nuts.size - 1)
  notches = paths(printed.nut, ["notch"])
  expect notches.size == nuts.size

  var y = corners[0].y + default_margin
  for i, notch in notches {
    expect notch[0].y.is_near(y, 2e-4) and notch[1].y.is_near(y + made.thickness(i), 2e-4)
    expect middle(notch[0], notch[1]).distance_to(nuts[i]) < 2e-4

    [_, length, thickness, center] = printed.rows("Strings")[i] else panic("a string has a row")
    expect number(length) == made.length(i) and number(thickness) == made.thickness(i)
    expect number(center).is_near(nuts[i].y - corners[0].y, 7e-4)
    expect printed.nut.contains(">{i + 1}: {thickness} wide")

    // The notch is in line with its string.
    back = middle(notch[2], notch[3])
    expect back.y.is_near(y_on(nuts[i], saddles[i], back.x), 2e-4)
    y += made.thickness(i) + gap
  }
}

test "the bridge's template lines up with the board, and has a cross at each saddle" (
  made: Instrument,
) {
  printed = print_each_layout(made)
  expect paths(printed.bridge, ["outline"])[0] == printed.corners()[1..3]

  (arms, saddles) = (paths(printed.bridge, ["saddle"]), printed.saddles())
  expect arms.size == 2 * saddles.size
  for at, arm in arms {
    expect middle(arm[0], arm[1]).distance_to(saddles[at / 2]) < 2e-4
  }
}

test "a setback moves its cross along the neck, and changes nothing else" (made: Instrument) {
  settings = made.each_layout()
  (before, after) = (print_design(settings), print_design(made.compensated(settings)))
  expect after.board == before.board and after.nut == before.nut

  others = [before, after].map(printed => {
    printed.report.split_text("\n\n").filter(part => not part.starts_with("Saddles")).join("")
  })

  expect others[0] == others[1]

  origin = middle(after.corners()[0], after.corners()[3])
  for i, saddle in before.saddles() {
    cross = after.crosses()[i]
    expect cross.distance_to(saddle.moved(made.setback(i), 0.0)) < 2e-4

    row = after.rows("Saddles")[i]
    expect number(row[1]) == made.setback(i)
    expect number(row[2]).is_near(cross.x - origin.x, 0.0052)
    expect number(row[3]).is_near(cross.y - origin.y, 0.0052)
  }
}

// Each saddle's bar is as long as its travel, and holds its cross where the report says.
fn expect_travel(printed: Printout, travel: F64) {
  (bars, crosses) = (paths(printed.bridge, ["travel"]), printed.crosses())
  expect bars.size == crosses.size and printed.bridge.contains("travel, from stop to stop")
  for i, cross in crosses {
    expect bars[i].all(stop => stop.y == cross.y)

    (forward, back) = (cross.x - bars[i][0].x, bars[i][1].x - cross.x)
    expect forward >= 0.0 and back >= 0.0 and (forward + back).is_near(travel, 2e-4)

    row = printed.rows("Saddles")[i]
    expect number(row[4]).is_near(forward, 0.0052) and number(row[5]).is_near(back, 0.0052)
  }
}

test "a separate unit has its saddle in the middle of its travel" (made: Instrument) {
  settings = each(made.plain_design(), made.spaced(made.plain_design()))
  printed = print_design(Settings { ..made.compensated(settings), bridge_travel: "15" })
  expect_travel(printed, 15.0)
  expect printed.rows("Saddles").all(row => row[4] == "7.50" and row[5] == "7.50")
  expect paths(printed.bridge, ["stops"]).is_empty() and not printed.bridge.contains("front stops")
}

// A bridge that's slanted against its fan may need 150 mm of travel, which a short board can clear.
fn with_few_frets(made: Instrument) -> Instrument { Instrument { ..made, extra_frets: 0 } }

fn print_one_piece(made: Instrument, travel: F64, turns_fan: Bool) -> Printout {
  print_design(made.compensated(with_few_frets(made).one_piece_design(travel, turns_fan)))
}

// The travel that the program asks for, if it's offered just 0.1 mm.
fn travel_asked(made: Instrument, turns_fan: Bool) -> F64 {
  _ = print_one_piece(made, 0.1, turns_fan) catch TooLittleTravel(refusal) {
    return numbers_in(refusal.message(:millimeters))[0]
  }

  0.1
}

test "a one-piece bridge has its front stops in line, where they leave the most room" (
  made: Instrument,
) {
  turns_fan = each(true, false)
  travel = travel_asked(made, turns_fan) + 5.0
  printed = print_one_piece(made, travel, turns_fan)
  expect_travel(printed, travel)

  (bars, crosses, last) =
    (paths(printed.bridge, ["travel"]), printed.crosses(), made.string_count() - 1)
  stops = paths(printed.bridge, ["stops"])[0]
  expect slant_degrees(stops[0], stops[1]).is_near(made.bridge_degrees(), 0.002)
  for i, bar in bars {
    expect bar[0].distance_to(along(stops, F64(i) / F64(last))) < 2e-4
  }

  // Sliding the bridge either way leaves some saddle with less room.
  least = [-0.001, 0.0, 0.001].map(slide => {
    rooms = List.filled_by(bars.size, i => {
      min(crosses[i].x - bars[i][0].x - slide, bars[i][1].x + slide - crosses[i].x)
    })

    rooms.min() else panic("a bridge has saddles")
  })

  expect least[0] < least[1] and least[1] > least[2]

  if turns_fan {
    outer = [0, last].map(i => crosses[i].moved(-made.setback(i), 0.0))
    expect slant_degrees(outer[0], outer[1]).is_near(made.bridge_degrees(), 0.002)
  } else {
    expect printed.board == print_design(made.spaced(with_few_frets(made).plain_design())).board
  }
}

test "the travel that a refusal asks for is enough, and 0.1 mm less isn't" (made: Instrument) {
  turns_fan = each(true, false)
  travel = travel_asked(made, turns_fan)
  expect_travel(print_one_piece(made, travel, turns_fan), travel)
  if travel > 0.1 {
    expect print_one_piece(made, travel - 0.1, turns_fan) fails TooLittleTravel { .. }
  }
}

test "the travel that a refusal asks for in inches is enough, and 0.01 in less isn't" (
  made: Instrument,
) {
  settings = made.compensated(with_few_frets(made).one_piece_design(0.1, each(true, false)))
  _ = print_design(settings, :inches) catch TooLittleTravel(refusal) {
    asked = numbers_in(refusal.message(:inches))[0]
    offers = [asked, asked - 0.01].map(inches => {
      Settings { ..settings, bridge_travel: "{inches.to_fixed(2)}in" }
    })

    expect print_design(offers[0], :inches) succeeds
    if asked > 0.01 {
      expect print_design(offers[1], :inches) fails TooLittleTravel { .. }
    }
  }
}

test "each template labels each string beside it, with the sizes that are drawn" (
  made: Instrument,
) {
  printed = print_each_layout(made)
  (nuts, saddles, corner) = (printed.nuts(), printed.saddles(), printed.corners()[0])
  stubs = paths(printed.nut, ["string"])
  for i, nut in nuts {
    notch = "{i + 1}: {made.thickness(i).to_fixed(3)} wide, centered at "
    (_, some(rest)) = printed.nut.cut_text(notch) else panic("each notch has a label")
    center = rest.cut('<').0
    expect number(center).is_near(corner.distance_to(nut), 0.0052)

    // A baseline is just below the middle of its text.
    expect 0.0 < label_y(printed.board, "{i + 1}") - nut.y < 1.5
    expect 0.0 < label_y(printed.nut, notch + center) - stubs[i][1].y < 1.5
    expect 0.0
      < label_y(printed.bridge, "{i + 1}: {made.length(i).to_fixed(2)} mm") - saddles[i].y
      < 1.5
  }
}

test "the board's template lists the report's wires, and both add them up" (made: Instrument) {
  (unit, places, symbol) = each((Unit.millimeters, 1, "mm"), (Unit.inches, 2, "in"))
  printed = print_design(made.each_layout(), unit)
  rows = printed.rows("Each wire")
  for fret in 1..=made.fret_count() {
    lengths = rows.filter(row => row[0] == "{fret}").map(row => row[1]).join(" + ")
    expect [">", "> "].any(start => printed.board.contains("{start}{fret}: {lengths}<"))
  }

  total = rows.sum(row => number(row[1])).to_fixed(places)
  expect printed.board.contains(" {total} {symbol} in all")
  expect printed.report.contains("Fret wire    {total} {symbol}")
}

test "the report's slants and its summary are those of the drawings" (made: Instrument) {
  printed = print_each_layout(made)
  (nuts, saddles, rows) = (printed.nuts(), printed.saddles(), printed.rows("Each wire"))
  for at, slot in printed.slots() {
    expect number(rows[at][2].trim_suffix("°")).is_near(slant_degrees(slot[0], slot[1]), 0.052)
  }

  last = nuts.size - 1
  expect printed.summary("Nut")[0].is_near(slant_degrees(nuts[0], nuts[last]), 0.052)
  expect printed.summary("Bridge")[0].is_near(slant_degrees(saddles[0], saddles[last]), 0.052)
  expect printed.summary("Bridge")[1].is_near(saddles[last].y - saddles[0].y, 0.0052)

  errors = rows.flat_map(row => row[3..].map(word => number(word).abs()))
  expect printed.summary("Worst error")[0] == errors.max()

  pieces = List.filled_by(made.fret_count(), k => rows.count(row => row[0] == "{k + 1}"))
  expect printed.summary("Frets") == [F64(pieces.count(n => n == 1)), F64(pieces.count(n => n > 1))]
}

test "the report warns of just the frets that are drawn within 2 mm of the one before" (
  made: Instrument,
  steps: [Small; 3],
) {
  printed = print_design(made.dense_design(steps))
  (nuts, saddles, slots) = (printed.nuts(), printed.saddles(), printed.slots())
  corners = printed.corners()

  var room = List.filled(made.fret_count(), F64.infinity())
  for i, nut in nuts {
    var before: List<Point> = [corners[0], corners[3]]
    for index, slot in slots.filter(cut => sounding_share(nut, saddles[i], cut) is not none) {
      room[index] = min(room[index], room_between(before, slot))
      before = slot
    }
  }

  // Drawings are rounded, so a fret that's almost exactly at the limit may go either way.
  warned = printed.crowded_frets()
  for index, least in room {
    expect warned.has("{index + 1}") == (least < 2.0) or least.is_near(2.0, 1e-3)
  }
}

fn expect_slots_apart(printed: Printout, slack: F64 = 0.0) {
  (saddles, slots, corners) = (printed.saddles(), printed.slots(), printed.corners())
  expect slots.all(slot => is_beside(slot, [corners[0], corners[3]], -1.0, slack))

  // Two slots that don't touch have one that's wholly to one side of the other.
  for i, nut in printed.nuts() {
    under = slots.filter(slot => sounding_share(nut, saddles[i], slot) is not none)
    for index, slot in under {
      for before in under[..index] {
        expect is_beside(slot, before, -1.0, slack) or is_beside(before, slot, 1.0, slack)
      }
    }
  }
}

test "no slot touches the nut, or another under the same string" (
  made: Instrument,
  steps: [Small; 3],
) {
  (plain, uneven) = (made.plain_design(), made.uneven_design(steps))
  settings = each(
    plain,
    made.dense_design(steps),
    uneven,
    made.spaced(plain, made.roomy_heel_width()),
    made.spaced(uneven),
  )
  expect_slots_apart(print_design(settings))
}

test "however wide the margins are, a board isn't drawn with slots that touch" (
  made: Instrument,
  steps: [Small; 3],
) {
  settings = made.uneven_design(steps, margin: each(30.0, 300.0, 3000.0))
  printed = print_design(settings) catch board.BoardError(_) { return }

  // The fan may come to a point a hair outside the board, and drawings are rounded to 0.0001 mm.
  expect_slots_apart(printed, slack: 2e-4)
}

test "each template is full size, and no line runs off its page" (made: Instrument) {
  printed = print_each_layout(made)
  for svg in [printed.board, printed.nut, printed.bridge] {
    view = attribute(svg, "viewBox")
    [left, top, width, height] = view.words().list() else panic("a viewBox has four numbers")
    expect attribute(svg, "width") == "{width}mm" and attribute(svg, "height") == "{height}mm"

    for path in paths(svg, Pen.all.map(pen => pen.name)) {
      expect path.all(point => 0.0 < point.x - number(left) < number(width))
      expect path.all(point => 0.0 < point.y - number(top) < number(height))
    }
  }
}

test "in inches, every line but the ruler is drawn in the same place on a full-size page" (
  made: Instrument,
) {
  settings = made.compensated(made.each_layout())
  (metric, inches) = (print_design(settings), print_design(settings, :inches))
  pens = Pen.all.filter(pen => pen != :ruler).map(pen => pen.name)
  for (before, svg) in [
    (metric.board, inches.board),
    (metric.nut, inches.nut),
    (metric.bridge, inches.bridge),
  ] {
    expect paths(svg, pens) == paths(before, pens)

    view = attribute(svg, "viewBox")
    [left, top, width, height] = view.words().list() else panic("a viewBox has four numbers")
    expect attribute(before, "viewBox").starts_with("{left} {top} ")
    expect attribute(svg, "width") == "{width}mm" and attribute(svg, "height") == "{height}mm"
  }
}

test "a wire that's cut in inches fills its slot, with under 0.01 in to spare" (made: Instrument) {
  printed = print_design(made.each_layout(), :inches)
  rows = printed.rows("Each wire")
  for at, slot in printed.slots() {
    expect -2e-4 <= 25.4 * number(rows[at][1]) - slot[0].distance_to(slot[1]) <= 0.2542
  }
}
