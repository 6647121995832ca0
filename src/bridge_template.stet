// The template for the bridge: a cross at each saddle, its travel, and the end of the board to line
// it up by.
import ./board { Board }
import ./bridge { Bridge }
import ./plane { Point }
import ./sheet { Sheet, text_size }
import ./units { Unit, to_float }

pub fn draw(title: Str, board: Board, unit: Unit) -> Text {
  neck = board.neck
  [_, first_corner, last_corner, _] = board.corners()
  var sheet = Sheet(first_corner)
  sheet.line(:outline, first_corner, last_corner)
  draw_travel(edit sheet, board.bridge)

  arm = min(3.0, neck.least_spacing() / 3.0)
  for i, string in neck.strings {
    saddle = board.bridge.saddles[i].at
    sheet.line(:string, string.path.meet(board.end), saddle)
    sheet.line(:saddle, saddle.moved(-arm, 0.0), saddle.moved(arm, 0.0))
    sheet.line(:saddle, saddle.moved(0.0, -arm), saddle.moved(0.0, arm))
  }

  labels_x = sheet.high.x + 8.0
  sheet.line(:guide, board.end.at(0.0).moved(-5.0, 0.0), Point { x: labels_x - 3.0, y: 0.0 })
  size = min(text_size, neck.least_spacing())
  for i, string in neck.strings {
    saddle = board.bridge.saddles[i]
    var text = "{i + 1}: {unit.with_symbol(string.exact_length, 2)}"
    if saddle.setback > 0 {
      text.add(" + {unit.with_symbol(to_float(saddle.setback), 2)} setback")
    }

    sheet.label(Point { x: labels_x, y: saddle.at.y }, text, size)
  }

  sheet.label(
    sheet.below(8.0),
    "Lay the left line on the end of the board, and match the center lines.",
  )
  for caption in captions(board.bridge) { sheet.label(sheet.below(3.0), caption) }
  sheet.finish("{title}: bridge", unit)
}

fn draw_travel(edit sheet: Sheet, bridge: Bridge) {
  bars = bridge.saddles.filter_map(saddle => saddle.travel())
  for bar in bars { sheet.line(:travel, bar.start, bar.end) }
  if bridge.is_one_piece { sheet.line(:stops, bars[0].start, bars[bars.size - 1].start) }
}

fn captions(bridge: Bridge) -> List<Text> {
  compensation = if bridge.is_compensated() {
    "and then its setback, parallel to the center line"
  } else {
    "with no compensation"
  }

  var lines: List<Text> = ["Each cross is its string's length from the nut, {compensation}."]
  if bridge.saddles.any(saddle => saddle.room is not none) {
    lines.push("Each thick green bar is a saddle's travel, from stop to stop.")
  }

  if bridge.is_one_piece {
    lines.push("Put the bridge's front stops on the thin green line.")
  }

  lines
}
