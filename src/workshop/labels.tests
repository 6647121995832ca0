// Compares what the labels and the report say with what's drawn.
import ../instrument { Instrument, Small }
import ../measure { label_y, number, paths, room_between, slant_degrees, sounding_share }
import ../plane { Point }
import ../units { Unit }
import ./printer { print_design, print_each_layout }

test "each template labels each string beside it, with the sizes that are drawn" (
  made: Instrument,
) {
  printed = print_each_layout(made)
  (nuts, saddles, corner) = (printed.nuts(), printed.saddles(), printed.corners()[0])
  stubs = paths(printed.nut, ["string"])
  for i, nut in nuts {
    notch = "{i + 1}: {made.thickness(i).to_fixed(3)} wide, centered at "
    (_, some(rest)) = printed.nut.cut_text(notch) else panic("each notch has a label")
    center = rest.cut('<').0
    expect number(center).is_near(corner.distance_to(nut), 0.0052)

    // A baseline is just below the middle of its text.
    expect 0.0 < label_y(printed.board, "{i + 1}") - nut.y < 1.5
    expect 0.0 < label_y(printed.nut, notch + center) - stubs[i][1].y < 1.5
    expect 0.0
      < label_y(printed.bridge, "{i + 1}: {made.length(i).to_fixed(2)} mm") - saddles[i].y
      < 1.5
  }
}

test "the board's template lists the report's wires, and both add them up" (made: Instrument) {
  (unit, places, symbol) = each((Unit.millimeters, 1, "mm"), (Unit.inches, 2, "in"))
  printed = print_design(made.each_layout(), unit)
  rows = printed.rows("Each wire")
  for fret in 1..=made.fret_count() {
    lengths = rows.filter(row => row[0] == "{fret}").map(row => row[1]).join(" + ")
    expect [">", "> "].any(start => printed.board.contains("{start}{fret}: {lengths}<"))
  }

  total = rows.sum(row => number(row[1])).to_fixed(places)
  expect printed.board.contains(" {total} {symbol} in all")
  expect printed.report.contains("Fret wire    {total} {symbol}")
}

test "the report's slants and its summary are those of the drawings" (made: Instrument) {
  printed = print_each_layout(made)
  (nuts, saddles, rows) = (printed.nuts(), printed.saddles(), printed.rows("Each wire"))
  for at, slot in printed.slots() {
    expect number(rows[at][2].trim_suffix("°")).is_near(slant_degrees(slot[0], slot[1]), 0.052)
  }

  last = nuts.size - 1
  expect printed.summary("Nut")[0].is_near(slant_degrees(nuts[0], nuts[last]), 0.052)
  expect printed.summary("Bridge")[0].is_near(slant_degrees(saddles[0], saddles[last]), 0.052)
  expect printed.summary("Bridge")[1].is_near(saddles[last].y - saddles[0].y, 0.0052)

  errors = rows.flat_map(row => row[3..].map(word => number(word).abs()))
  expect printed.summary("Worst error")[0] == errors.max()

  pieces = List.filled_by(made.fret_count(), k => rows.count(row => row[0] == "{k + 1}"))
  expect printed.summary("Frets") == [F64(pieces.count(n => n == 1)), F64(pieces.count(n => n > 1))]
}

test "the report warns of just the frets that are drawn within 2 mm of the one before" (
  made: Instrument,
  steps: [Small; 3],
) {
  printed = print_design(made.dense_design(steps))
  (nuts, saddles, slots) = (printed.nuts(), printed.saddles(), printed.slots())
  corners = printed.corners()

  var room = List.filled(made.fret_count(), F64.infinity())
  for i, nut in nuts {
    var before: List<Point> = [corners[0], corners[3]]
    for index, slot in slots.filter(cut => sounding_share(nut, saddles[i], cut) is not none) {
      room[index] = min(room[index], room_between(before, slot))
      before = slot
    }
  }

  // Drawings are rounded, so a fret that's almost exactly at the limit may go either way.
  warned = printed.crowded_frets()
  for index, least in room {
    expect warned.has("{index + 1}") == (least < 2.0) or least.is_near(2.0, 1e-3)
  }
}
