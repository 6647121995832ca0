// Spaces the strings at the nut by their thickness.
import ./units { Length, Mm }

// Where a string's two edges lie, measured square across the neck from the first string's side.
// They're counted in `parts` to the nanometer. There's a part for each gap, so the gaps divide
// exactly.
pub data Notch { start: Int, end: Int, parts: Int }

pub fn Notch.center(self) -> F64 { units.to_float(Mm.units(@start + @end)) / F64(2 * @parts) }

// Returns a notch for each string, or none if they don't fit between the margins.
pub fn notches(width: Length, margin: Length, thicknesses: [Length]) -> List<Notch>? {
  require thicknesses.size >= 2

  // Strings are refused only if there isn't a nanometer left for each gap.
  claim (result is none)
    == (width.units - 2 * margin.units - thicknesses.sum().units < thicknesses.size - 1)
  claim if result is some(cut) {
    cut.size == thicknesses.size and every i in 0..cut.size {
      cut[i].parts == cut.size - 1
        and cut[i].end - cut[i].start == thicknesses[i].units * cut[i].parts
    }
  }

  // The gaps between the strings' edges are equal, and no string touches the next.
  claim if result is some(cut) {
    every i in 1..cut.size { cut[i].start - cut[i - 1].end == cut[1].start - cut[0].end }
  }

  claim if result is some(cut) {
    every i in 1..cut.size { cut[i - 1].end < cut[i].start }
  }

  // The outer strings are exactly at the margins.
  claim if result is some(cut) {
    cut[0].start == margin.units * (cut.size - 1)
      and cut[cut.size - 1].end == (width - margin).units * (cut.size - 1)
  }

  claim if result is some(cut) {
    every notch in cut {
      cut[0].start <= notch.start and notch.end <= cut[cut.size - 1].end
    }
  }

  // Each nanometer that's spare gives each gap one part.
  parts = thicknesses.size - 1
  gap = (width - margin * 2 - thicknesses.sum()).units
  if gap < parts { return none }

  var placed = List<Notch>(), start = margin.units * parts
  for at, thickness in thicknesses {
    invariant placed.size == at and every i in 0..at {
      placed[i].parts == parts and placed[i].end - placed[i].start == thicknesses[i].units * parts
    }

    invariant start == (margin.units + thicknesses[..at].sum().units) * parts + gap * at
    invariant every notch in placed {
      margin.units * parts <= notch.start and notch.end + gap <= start
    }

    invariant if at > 0 {
      placed[0].start == margin.units * parts and placed[at - 1].end + gap == start
    }

    end = start + thickness.units * parts
    placed.push(Notch { start, end, parts })
    start = end + gap
  }

  placed
}
