// Spaces the strings at the nut by their thickness.
import ./units { Length, Mm }

// Where a string's two edges lie, measured square across the neck from the first string's side.
pub data Notch { start: Mm, end: Mm }

pub fn Notch.center(self) -> F64 { units.to_float(@start + @end) / 2.0 }

// Returns a notch for each string, or none if they don't fit between the margins.
pub fn notches(width: Length, margin: Length, thicknesses: [Length]) -> List<Notch>? {
  require thicknesses.size >= 2

  // Strings are refused only if there isn't a nanometer left for each gap.
  claim (result is none)
    == (width.units - 2 * margin.units - thicknesses.sum().units < thicknesses.size - 1)
  claim if result is some(cut) {
    cut.size == thicknesses.size
      and every i in 0..cut.size { cut[i].end - cut[i].start == thicknesses[i] }
  }

  // The gaps between the strings' edges are equal, and no string touches the next.
  claim if result is some(cut) {
    every i in 1..cut.size { cut[i].start - cut[i - 1].end == cut[1].start - cut[0].end }
  }

  claim if result is some(cut) {
    every i in 1..cut.size { cut[i - 1].end < cut[i].start }
  }

  // The outer strings are exactly at the margins.
  claim if result is some(cut) {
    cut[0].start == margin and cut[cut.size - 1].end == width - margin
  }

  claim if result is some(cut) {
    every notch in cut { margin <= notch.start and notch.end <= width - margin }
  }

  spare: Mm = width - margin * 2 - thicknesses.sum()
  gap = spare.div(thicknesses.size - 1, :down)
  if gap <= 0 { return none }

  var placed = List<Notch>(), start: Mm = margin
  for at, thickness in thicknesses {
    invariant placed.size == at and start == margin + thicknesses[..at].sum() + gap * at
    invariant every notch in placed { margin <= notch.start and notch.end + gap <= start }
    invariant if at > 0 {
      placed[0].start == margin and placed[at - 1].end + gap == start
    }

    placed.push(Notch { start, end: start + thickness })
    start += thickness + gap
  }

  placed
}
