// The template for the board: its outline, the slots to saw, and the wire to cut for them.
import ./board { Board, slot_for }
import ./sheet { Sheet, text_size, text_width }
import ./units { Unit, to_float }

const piece_number_size = 1.8
const line_spacing = 4.5

pub fn draw(title: Str, board: Board, unit: Unit) -> Text {
  var sheet = Sheet(board.neck.nut.at(0.0))
  sheet.line(:guide, board.neck.nut.at(0.0).moved(-10.0, 0.0), board.end.at(0.0).moved(10.0, 0.0))
  size = min(text_size, board.neck.least_spacing())
  for i, string in board.neck.strings {
    sheet.line(:string, string.path.start, string.path.meet(board.end))
    sheet.label(string.path.start.moved(-4.0, 0.0), "{i + 1}", size: size, anchor: :middle)
  }

  sheet.polygon(:outline, board.corners())
  draw_slots(edit sheet, board)
  number_frets(edit sheet, board)
  list_wires(edit sheet, board, unit)
  sheet.finish("{title}: board", unit)
}

fn draw_slots(edit sheet: Sheet, board: Board) {
  for index, fret in board.frets {
    for piece in fret.pieces {
      slot = slot_for(board.neck, piece)
      sheet.line(if fret.is_split() { :piece } else { :fret }, slot.start, slot.end)

      // A piece may lie nearer to another fret than to the rest of its own.
      if fret.is_split() {
        middle = piece.line.at((slot.start.y + slot.end.y) / 2.0 - piece_number_size)
        sheet.label(middle.moved(0.8, 0.0), "{index + 1}", size: piece_number_size)
      }
    }
  }
}

// Numbers the frets along the first string's edge, skipping any that there's no room for.
fn number_frets(edit sheet: Sheet, board: Board) {
  var free_from = F64.min_value()
  for index, fret in board.frets {
    number = "{index + 1}"
    at = slot_for(board.neck, fret.pieces[0]).start.moved(0.0, -text_size)
    reach = text_width("{number} ") / 2.0
    if at.x - reach < free_from { continue }
    sheet.label(at, number, anchor: :middle)
    free_from = at.x + reach
  }
}

// Lists the wire in columns below the board.
fn list_wires(edit sheet: Sheet, board: Board, unit: Unit) {
  digits = "{board.frets.size}".size
  var entries = List<Text>(), column_width = 0.0
  for index, fret in board.frets {
    lengths = fret.pieces.map(piece => unit.number(to_float(board.wire(piece, unit)), 1))
    entry = "{index + 1}".pad_start(digits) + ": " + lengths.join(" + ")
    column_width = max(column_width, text_width(entry) + 10.0)
    entries.push(entry)
  }

  columns = ((sheet.high.x - sheet.low.x) / column_width).to_int_clamped(1, 6)
  rows = entries.size.ceil_div(columns)
  top = sheet.below(10.0)
  total = unit.with_symbol(to_float(board.total_wire(unit)), 1)
  sheet.label(
    top,
    "Wire to cut for each fret, in {unit.word}, from string 1's side. {total} in all.",
  )
  for i, entry in entries {
    sheet.label(
      top.moved(column_width * F64(i / rows), line_spacing * (F64(i % rows) + 1.5)),
      entry,
    )
  }
}
