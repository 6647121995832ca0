// The printed report: the strings, their saddles, each fret's wire and pitch errors, and where it
// goes.
import unicode
import ./board { Board, crown_width, slot_for }
import ./design { Design }
import ./neck { Heel }
import ./units { Cents, fixed, to_float }

pub fn write(design: Design, board: Board) -> Text {
  var sections: List<Text> = [summary(design, board), strings(board)]
  if design.has_bridge_settings() { sections.push(saddles(design, board)) }
  sections.push(wires(board))
  sections.push(positions(board))
  sections.join("\n")
}

fn summary(design: Design, board: Board) -> Text {
  split = board.frets.count(fret => fret.is_split())
  worst = board.frets.map(fret => fret.worst_error()).max() else panic("a board has a fret")
  neck = board.neck
  spread = neck.strings[neck.strings.size - 1].saddle().y - neck.strings[0].saddle().y
  var rows: List<List<Text>> = [
    ["Frets", "{board.frets.size - split} straight, {split} split"],
    ["Worst error", "{worst} cents, of {design.tolerance} allowed"],
    ["Fret wire", "{board.total_wire()} mm, with nothing added for trimming"],
    [
      "Nut",
      "slants {fixed(neck.nut.degrees(), 1)}°, with {fixed(to_float(neck.gap()), 3)} mm between strings",
    ],
  ]

  if neck.heel is some(heel) { rows.push(["Heel", describe_heel(heel)]) }
  rows.push([
    "Bridge",
    "slants {fixed(neck.bridge.degrees(), 1)}°, with the outer strings {fixed(spread, 2)} mm apart",
  ])

  crowded = board.crowded_frets().map(number => "{number}").join(", ")
  if not crowded.is_empty() {
    rows.push(["Warning", "under {crown_width} mm from the fret or nut before: {crowded}"])
  }

  // A table makes any control characters in the title harmless.
  unicode.format_table([[design.title]], []) + "\n" + unicode.format_table(rows, [])
}

fn describe_heel(heel: Heel) -> Text {
  margins = [heel.first, heel.last].map(point => fixed(to_float(point.margin), 2)).join(" and ")
  "{fixed(heel.last.at.y - heel.first.at.y, 2)} mm wide, with margins of {margins} mm"
}

fn strings(board: Board) -> Text {
  var rows: List<List<Text>> = [["string", "length", "thickness", "notch"]]
  for i, string in board.neck.strings {
    rows.push([
      "{i + 1}",
      fixed(to_float(string.length), 2),
      fixed(to_float(string.thickness), 3),
      fixed(string.notch.center(), 3),
    ])
  }

  section(
    "Strings, in mm. A notch's center is measured square from string 1's edge of the nut.",
    rows,
  )
}

fn saddles(design: Design, board: Board) -> Text {
  var rows: List<List<Text>> = [["string", "setback", "along", "across"]]
  if design.bridge_travel is not none { rows[0] += ["forward", "back"] }
  for i, saddle in board.bridge.saddles {
    var row: List<Text> = [
      "{i + 1}",
      fixed(to_float(saddle.setback), 2),
      fixed(saddle.at.x - board.neck.nut.x, 2),
      fixed(saddle.at.y, 2),
    ]

    if saddle.room is some(room) {
      row += [room.forward, room.back].map(mm => fixed(to_float(mm), 2))
    }

    rows.push(row)
  }

  section("Saddles, in mm. Along and across are measured from the middle of the nut.", rows)
}

fn wires(board: Board) -> Text {
  var rows: List<List<Text>> = [with_string_numbers(["fret", "wire", "slant"], board)]
  for index, fret in board.frets {
    for piece in fret.pieces {
      wire = board.wire(piece)
      var row: List<Text> = ["{index + 1}", "{wire}", "{fixed(piece.line.degrees(), 1)}°"]
      for i in 0..piece.end {
        row.push(if i < piece.first { "" } else { signed(fret.stops[i].error()) })
      }

      rows.push(row)
    }
  }

  section(
    "Each wire to cut, in mm, and its pitch error on each string, in cents (+ is sharp).",
    rows,
  )
}

fn positions(board: Board) -> Text {
  var rows: List<List<Text>> = [with_string_numbers(["fret"], board)]
  for index, fret in board.frets {
    var row: List<Text> = ["{index + 1}"]
    for i, string in board.neck.strings {
      row.push(fixed(to_float(string.length - fret.stops[i].actual), 2))
    }

    rows.push(row)
  }

  section("From the nut to each fret, along each string, in mm.", rows)
}

fn with_string_numbers(take headings: List<Text>, board: Board) -> List<Text> {
  headings + List.filled_by(board.neck.strings.size, i => "{i + 1}")
}

fn signed(error: Cents) -> Text {
  if error > 0 { "+{error}" } else { "{error}" }
}

fn section(heading: Str, rows: [List<Text>]) -> Text {
  "{heading}\n" + unicode.format_table(rows, List.filled(rows[0].size, unicode.Align.right))
}
