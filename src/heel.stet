// Fits the heel of the board around strings that a bridge's spacing has already placed.
import ./design { Design }
import ./neck { String }
import ./plane { Point }
import ./units { to_float }

// A point on an edge of the board, square across from an outer string's ideal point at the last
// fret. It's `margin` beyond that string.
pub data HeelPoint { at: Point, margin: F64 }

pub data Heel { first: HeelPoint, last: HeelPoint }

pub fn Heel.around(design: Design, strings: [String]) -> Heel {
  Heel {
    first: heel_point(design, strings[0], side: -1.0),
    last: heel_point(design, strings[strings.size - 1], side: 1.0),
  }
}

fn heel_point(design: Design, string: String, side: F64) -> HeelPoint {
  ideal = string.stopped_at_share(design.scale.sounding_share(string.open, design.frets))
  string_out = side * ideal.y + to_float(string.thickness) / 2.0
  edge_out = match design.heel_width {
    some(width) => to_float(width) / 2.0
    none => string_out + to_float(design.margin)
  }

  HeelPoint { at: Point { x: ideal.x, y: side * edge_out }, margin: edge_out - string_out }
}
