// Builds instruments from the printed templates alone, and listens to them. The geometry and the
// pitches are worked out here afresh, without the program's own.
import ./board
import ./board_template
import ./bridge_template
import ./design
import ./instrument { Instrument }
import ./measure { number, paths }
import ./plane { Point }
import ./report

// The share of the string that's beyond the slot, or none if the slot isn't under it.
fn sounding_share(nut: Point, saddle: Point, slot: [Point]) -> F64? {
  if side(nut, saddle, slot[0]) * side(nut, saddle, slot[1]) > 0.0 { return none }
  beyond = side(slot[0], slot[1], saddle)
  beyond / (beyond - side(slot[0], slot[1], nut))
}

fn side(a: Point, b: Point, p: Point) -> F64 {
  (b.x - a.x) * (p.y - a.y) - (b.y - a.y) * (p.x - a.x)
}

// The words of each row in the report's table of wires: fret, length, slant, and then the errors.
fn wire_rows(printed: Str) -> List<List<Str>> {
  section = printed.split_text("\n\n").first_where(text => text.starts_with("Each wire"))
    else panic("the report lists the wires")
  section.lines()[2..].map(line => line.words().list())
}

test "a neck that's cut on the lines plays each note once, as the report says" (made: Instrument) {
  plan = design.read(made.design_text())
  built = board.build(plan)
  board_svg = board_template.draw("", built)
  nuts = paths(board_svg, ["string"]).map(line => line[0])
  saddles = paths(bridge_template.draw("", built), ["string"]).map(line => line[1])
  slots = paths(board_svg, ["fret", "piece"])
  printed = report.write(plan, built)
  rows = wire_rows(printed)

  expect nuts.size == made.string_count() and rows.size == slots.size
  for i, nut in nuts {
    expect nut.distance_to(saddles[i]).is_near(made.length(i), 2e-4)
  }

  // Drawings are rounded to 0.0001 mm and errors to 0.001 cent, which is the slack below.
  var frets_met = List.filled(nuts.size, 0)
  for at, slot in slots {
    expect -2e-4 <= number(rows[at][1]) - slot[0].distance_to(slot[1]) <= 0.1002

    var column = 3
    for i, nut in nuts {
      share = sounding_share(nut, saddles[i], slot) else continue
      frets_met[i] += 1
      expect rows[at][0] == "{frets_met[i]}"

      open = made.strings[i].open
      wanted = made.tuning.frequency(open + frets_met[i]) / made.tuning.frequency(open)
      heard = 1200.0 * (1.0 / share / wanted).log2()
      expect heard.abs() <= F64(made.tolerance) + 0.003
      expect heard.is_near(number(rows[at][column]), 0.003)
      column += 1
    }

    expect column == rows[at].size
  }

  expect frets_met.all(met => met == made.fret_count())
}
