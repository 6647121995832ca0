// A tuning system: a rising list of notes above a root, which repeats from its last note.
// Pitches are in cents.
import ./units { cents_per_octave }

// Notes that are closer than this, in cents, count as the same note.
const least_step = 0.1

pub type Scale { notes: List<F64> } where notes.size > 0

pub table ScaleError | message: Str {
  no_notes           | "a scale needs at least one note"
  not_rising         | "each note has to be at least 0.1 cent above the one before (leave out 1/1)"
}

// Reads a ratio such as "3/2" or "2", equal steps of an octave such as "7\12", or "701.955c".
// Any other word gives none.
pub fn try_read_note(word: Str) -> F64? {
  if word.strip_suffix("c") is some(digits) { return units.to_float(try ExactCents.read(digits)) }

  if word.cut('\\') is (steps, some(divisions)) {
    return cents_per_octave * (try try_read_positive(steps)) / (try try_read_positive(divisions))
  }

  (above, below) = word.cut('/')
  ratio = (try try_read_positive(above)) / (try try_read_positive(below else "1"))
  cents_per_octave * ratio.log2()
}

type ExactCents = Decimal(9)

fn try_read_positive(digits: Str) -> F64? {
  number = try digits.to_u64()
  if number == 0 { none } else { F64(number) }
}

pub fn Scale.of_notes(take notes: List<F64>) -> Scale {
  if notes.is_empty() { fail ScaleError.no_notes }
  scale = Scale { notes }
  if scale.smallest_step() < least_step { fail ScaleError.not_rising }
  scale
}

// Divides `period` into equal steps, which is to repeat one of them.
pub fn Scale.equal(steps: Int, period: F64) -> Scale {
  if steps < 1 { fail ScaleError.no_notes }
  Scale.of_notes([period / F64(steps)])
}

pub fn Scale.smallest_step(self) -> F64 {
  var smallest = @notes[0]
  for i in 1..@notes.size { smallest = min(smallest, @notes[i] - @notes[i - 1]) }

  // Round to the nine decimals that a note may have, so that float error can't decide a tie with a
  // limit.
  (smallest * 1e9).round() / 1e9
}

// The pitch of a degree above the root, which is degree 0.
fn Scale.pitch(self, degree: Int) -> F64 {
  require degree >= 0

  periods = F64(degree / @notes.size) * @notes[@notes.size - 1]
  within = degree % @notes.size
  if within == 0 { periods } else { periods + @notes[within - 1] }
}

// The share of a string that vibrates at `fret`, if the open string is tuned to degree `open`.
pub fn Scale.sounding_share(self, open: u32, fret: u32) -> F64 {
  start = Int(open) % @notes.size
  ((@pitch(start) - @pitch(start + fret)) / cents_per_octave).exp2()
}
