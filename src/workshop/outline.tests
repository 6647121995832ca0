// Measures the nut and the outline of the board.
import ../instrument { Instrument }
import ../measure { along, middle, number, paths, side, slant_degrees, y_on }
import ./printer { print_design, print_each_layout }

const default_margin = 3.0
const default_overhang = 10.0

test "the nut has a notch under each string, with equal gaps between the margins" (
  made: Instrument,
) {
  printed = print_each_layout(made)
  (nuts, saddles, corners) = (printed.nuts(), printed.saddles(), printed.corners())
  expect paths(printed.nut, ["outline"])[0][..2] == [corners[0], corners[3]]
  expect (corners[3].y - corners[0].y).is_near(made.nut_width(), 2e-4)

  all_strings = List.filled_by(nuts.size, i => made.thickness(i)).sum()
  gap = (made.nut_width() - 2.0 * default_margin - all_strings) / F64(nuts.size - 1)
  notches = paths(printed.nut, ["notch"])
  expect notches.size == nuts.size

  var y = corners[0].y + default_margin
  for i, notch in notches {
    expect notch[0].y.is_near(y, 2e-4) and notch[1].y.is_near(y + made.thickness(i), 2e-4)
    expect middle(notch[0], notch[1]).distance_to(nuts[i]) < 2e-4

    [_, length, thickness, center] = printed.rows("Strings")[i] else panic("a string has a row")
    expect number(length) == made.length(i) and number(thickness) == made.thickness(i)
    expect number(center).is_near(nuts[i].y - corners[0].y, 7e-4)
    expect printed.nut.contains(">{i + 1}: {thickness} wide")

    // The notch is in line with its string.
    back = middle(notch[2], notch[3])
    expect back.y.is_near(y_on(nuts[i], saddles[i], back.x), 2e-4)
    y += made.thickness(i) + gap
  }
}

test "the outer strings keep their margins at the last fret, however they're tuned" (
  made: Instrument,
) {
  printed = print_design(made.plain_design())
  corners = printed.corners()
  (i, outward, edge) = each(
    (0, -1.0, [corners[0], corners[1]]),
    (made.string_count() - 1, 1.0, [corners[3], corners[2]]),
  )
  (nut, saddle) = (printed.nuts()[i], printed.saddles()[i])
  inset = default_margin + made.thickness(i) / 2.0
  last_stop_y = saddle.y + (nut.y - saddle.y) / made.interval(i, made.fret_count())
  expect (outward * last_stop_y + inset).is_near(made.heel_width() / 2.0, 2e-4)

  // The board's edge runs beside the string all the way.
  beside = edge.map(corner => corner.y - y_on(nut, saddle, corner.x))
  expect beside[0].is_near(beside[1], 3e-4)
}

test "with a bridge's spacing, the heel has its margins or its width, as the report says" (
  made: Instrument,
) {
  width: F64? = each(none, made.roomy_heel_width())
  printed = print_design(made.spaced(made.plain_design(), width))
  corners = printed.corners()
  var reaches = List<F64>(), margins = List<F64>()
  for (i, outward, from, to) in [(0, -1.0, 0, 1), (made.string_count() - 1, 1.0, 3, 2)] {
    string = [printed.saddles()[i], printed.nuts()[i]]
    ideal = along(string, 1.0 / made.interval(i, made.fret_count()))
    reach = outward * y_on(corners[from], corners[to], ideal.x)
    reaches.push(reach)
    margins.push(reach - outward * ideal.y - made.thickness(i) / 2.0)
  }

  match width {
    some(given) => expect reaches.all(reach => reach.is_near(given / 2.0, 2e-4))
    none => expect margins.all(margin => margin.is_near(default_margin, 2e-4))
  }

  for at, measured in [reaches.sum(), margins[0], margins[1]] {
    expect printed.summary("Heel")[at].is_near(measured, 0.0053)
  }
}

test "the board ends along the fan, the overhang past the furthest slot" (made: Instrument) {
  printed = print_each_layout(made)
  [_, first, last, _] = printed.corners() else panic("a board has four corners")
  tips = printed.slots().flat_map(slot => slot)
  room = tips.map(tip => side(first, last, tip) / (last.y - first.y))
  expect room.min()?.is_near(default_overhang, 5e-4) == true

  // It's parallel to where the last fret would be if the outer strings were tuned to the root.
  share = made.tuning.frequency(0) / made.tuning.frequency(made.fret_count())
  stops = [0, made.string_count() - 1].map(i => {
    (nut, saddle) = (printed.nuts()[i], printed.saddles()[i])
    saddle.moved((nut.x - saddle.x) * share, (nut.y - saddle.y) * share)
  })

  expect slant_degrees(first, last).is_near(slant_degrees(stops[0], stops[1]), 0.002)
}
