// The template for the bridge: a cross at each saddle, and the end of the board to line it up by.
import ./board { Board }
import ./plane { Point }
import ./sheet { Sheet, text_size }
import ./units { fixed, to_float }

pub fn draw(title: Str, board: Board) -> Text {
  neck = board.neck
  [_, first_corner, last_corner, _] = board.corners()
  var sheet = Sheet(first_corner)
  sheet.line(:outline, first_corner, last_corner)

  arm = min(3.0, neck.least_spacing() / 3.0)
  for string in neck.strings {
    saddle = string.saddle()
    sheet.line(:string, string.path.meet(board.end), saddle)
    sheet.line(:saddle, saddle.moved(-arm, 0.0), saddle.moved(arm, 0.0))
    sheet.line(:saddle, saddle.moved(0.0, -arm), saddle.moved(0.0, arm))
  }

  labels_x = sheet.high.x + 8.0
  sheet.line(:guide, board.end.at(0.0).moved(-5.0, 0.0), Point { x: labels_x - 3.0, y: 0.0 })
  size = min(text_size, neck.least_spacing())
  for i, string in neck.strings {
    at = Point { x: labels_x, y: string.saddle().y }
    sheet.label(at, "{i + 1}: {fixed(to_float(string.length), 2)} mm", size)
  }

  sheet.label(
    sheet.below(8.0),
    "Lay the left line on the end of the board, and match the center lines.",
  )
  sheet.label(
    sheet.below(3.0),
    "Each cross is its string's length from the nut, with no compensation.",
  )
  sheet.finish("{title}: bridge")
}
