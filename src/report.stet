// The printed report: the strings, their saddles, each fret's wire and pitch errors, and where it
// goes.
import unicode
import ./board { Board, crown_width, slot_for }
import ./design { Design }
import ./heel { Heel }
import ./units { Cents, Unit, fixed, to_float }

pub fn write(design: Design, board: Board, unit: Unit) -> Text {
  var sections: List<Text> = [summary(design, board, unit), strings(board, unit)]
  if design.has_bridge_settings() { sections.push(saddles(design, board, unit)) }
  sections.push(wires(board, unit))
  sections.push(positions(board, unit))
  sections.join("\n")
}

fn summary(design: Design, board: Board, unit: Unit) -> Text {
  split = board.frets.count(fret => fret.is_split())
  worst = board.frets.map(fret => fret.worst_error()).max() else panic("a board has a fret")
  neck = board.neck
  spread = neck.strings[neck.strings.size - 1].saddle().y - neck.strings[0].saddle().y
  wire = unit.with_symbol(to_float(board.total_wire(unit)), 1)
  gap = unit.with_symbol(to_float(neck.gap()), 3)
  var rows: List<List<Text>> = [
    ["Frets", "{board.frets.size - split} straight, {split} split"],
    ["Worst error", "{worst} cents, of {design.tolerance} allowed"],
    ["Fret wire", "{wire}, with nothing added for trimming"],
    ["Nut", "slants {fixed(neck.nut.degrees(), 1)}°, with {gap} between strings"],
  ]

  if neck.heel is some(heel) { rows.push(["Heel", describe_heel(heel, unit)]) }
  rows.push([
    "Bridge",
    "slants {fixed(neck.bridge.degrees(), 1)}°, with the outer strings {unit.with_symbol(spread, 2)} apart",
  ])

  crowded = board.crowded_frets().map(number => "{number}").join(", ")
  if not crowded.is_empty() {
    limit = unit.number(crown_width, 2).without_trailing_zeros()
    rows.push(["Warning", "under {limit} {unit.symbol} from the fret or nut before: {crowded}"])
  }

  // A table makes any control characters in the title harmless.
  unicode.format_table([[design.title]], []) + "\n" + unicode.format_table(rows, [])
}

fn describe_heel(heel: Heel, unit: Unit) -> Text {
  margins = [heel.first, heel.last].map(point => unit.number(point.margin, 2)).join(" and ")
  width = unit.with_symbol(heel.last.at.y - heel.first.at.y, 2)
  "{width} wide, with margins of {margins} {unit.symbol}"
}

fn strings(board: Board, unit: Unit) -> Text {
  var rows: List<List<Text>> = [["string", "length", "thickness", "notch"]]
  for i, string in board.neck.strings {
    rows.push([
      "{i + 1}",
      unit.number(string.exact_length, 2),
      unit.number(to_float(string.thickness), 3),
      unit.number(string.notch.center(), 3),
    ])
  }

  section(
    "Strings, in {unit.word}. A notch's center is measured square from string 1's edge of the nut.",
    rows,
  )
}

fn saddles(design: Design, board: Board, unit: Unit) -> Text {
  var rows: List<List<Text>> = [["string", "setback", "along", "across"]]
  if design.bridge_travel is not none { rows[0] += ["forward", "back"] }
  for i, saddle in board.bridge.saddles {
    var row: List<Text> = [
      "{i + 1}",
      unit.number(to_float(saddle.setback), 2),
      unit.number(saddle.at.x - board.neck.nut.x, 2),
      unit.number(saddle.at.y, 2),
    ]

    if saddle.room is some(room) {
      row += [room.forward, room.back].map(mm => unit.number(to_float(mm), 2))
    }

    rows.push(row)
  }

  section(
    "Saddles, in {unit.word}. Along and across are measured from the middle of the nut.",
    rows,
  )
}

fn wires(board: Board, unit: Unit) -> Text {
  var rows: List<List<Text>> = [with_string_numbers(["fret", "wire", "slant"], board)]
  for index, fret in board.frets {
    for piece in fret.pieces {
      wire = unit.number(to_float(board.wire(piece, unit)), 1)
      var row: List<Text> = ["{index + 1}", wire, "{fixed(piece.line.degrees(), 1)}°"]
      for i in 0..piece.end {
        row.push(if i < piece.first { "" } else { signed(fret.stops[i].error()) })
      }

      rows.push(row)
    }
  }

  section(
    "Each wire to cut, in {unit.word}, and its pitch error on each string, in cents (+ is sharp).",
    rows,
  )
}

fn positions(board: Board, unit: Unit) -> Text {
  var rows: List<List<Text>> = [with_string_numbers(["fret"], board)]
  for index, fret in board.frets {
    var row: List<Text> = ["{index + 1}"]
    for i, string in board.neck.strings {
      row.push(unit.number(to_float(string.length - fret.stops[i].actual), 2))
    }

    rows.push(row)
  }

  section("From the nut to each fret, along each string, in {unit.word}.", rows)
}

fn with_string_numbers(take headings: List<Text>, board: Board) -> List<Text> {
  headings + List.filled_by(board.neck.strings.size, i => "{i + 1}")
}

fn signed(error: Cents) -> Text {
  if error > 0 { "+{error}" } else { "{error}" }
}

fn section(heading: Str, rows: [List<Text>]) -> Text {
  "{heading}\n" + unicode.format_table(rows, List.filled(rows[0].size, unicode.Align.right))
}
