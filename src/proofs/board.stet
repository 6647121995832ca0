part of board

// If each string's own places are in order, so are its wires.
proof fn wires_keep_order(design: Design, neck: Neck, strips: [Strip], frets: [Fret]) {
  require frets.size == design.frets, one_strip_each(strips, neck, design)
  require every strip in strips { strip.in_order() }
  require every k in 0..frets.size { keeps_its_place(frets[k], k + 1, strips) }
  claim slots_keep_apart(neck, frets)

  prove every k in 0..frets.size {
    every piece in frets[k].pieces {
      every i in piece.first..piece.end {
        every j in 0..k {
          every other in frets[j].pieces {
            if other.first <= i < other.end { is_past(piece.line, other.line, neck, i) }
          }
        }
      }
    }
  } by {
    stays_past(neck, i, strips[i], k + 1, piece.line, j + 1, other.line)
  }
}

// Wires at frets m and n that each stray a quarter of the way leave half of it between them.
proof fn stays_past(neck: Neck, i: Int, strip: Strip, n: Int, line: Line, m: Int, other: Line) {
  require 0 <= i < neck.strings.size, identical(strip.sides, neck.sides(i))
  require 0 <= m < n < strip.places.size, strip.in_order()
  require strip.leeway(n).holds(line)
  require if m == 0 { identical(other, strip.places[0]) } else { strip.leeway(m).holds(other) }
  claim is_past(line, other, neck, i)
}
