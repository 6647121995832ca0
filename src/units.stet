// Lengths and pitch errors. They're exact decimals, so that rules about them can be proved.

// Millimeters, to the nanometer, which holds any gauge in inches exactly.
pub type Mm = Decimal(6)

// A length that a design may give. Up to 100 m, the float geometry is still good to a nanometer.
pub type Length = Mm where 0 < it <= 100_000

// How far a saddle is moved back, to make up for its string's stiffness.
pub type Setback = Mm where 0 <= it <= 100_000

// Hundredths of an equal-tempered semitone.
pub type Cents = Decimal(3)
pub type Tolerance = Cents where it >= 0

// A picometer, in millimeters. Lengths that differ by less than this differ only by float error.
pub const float_error = 1e-9

pub const cents_per_octave = 1200.0
const mm_per_inch: Mm = 25.4

// Each `try_read` gives none for a bad word. src/design.stet turns that into a mistake.
pub fn try_read_length(word: Str) -> Length? { Length.of(try try_read_mm(word)) }

pub fn try_read_setback(word: Str) -> Setback? { Setback.of(try try_read_mm(word)) }

// Reads "648", "648mm" or "25.5in".
fn try_read_mm(word: Str) -> Mm? {
  if word.strip_suffix("in") is some(digits) {
    inches = try Mm.read(digits)
    return inches.mul(mm_per_inch, :half_even)
  }

  Mm.read(word.trim_suffix("mm"))
}

pub fn to_float<D: Decimal>(value: D) -> F64 { F64(value.units) / F64(10).powi(D.places) }

pub fn to_mm(millimeters: F64) -> Mm {
  Mm.from_float(millimeters, :half_even) else panic("a distance on the instrument is finite")
}

// How sharp a string sounds if `actual` of it vibrates, where `ideal` would be in tune.
pub fn pitch_error(ideal: Length, actual: Length) -> Cents {
  claim if actual == ideal { result == 0 }

  if actual == ideal { return 0 }
  cents = cents_per_octave * (to_float(ideal) / to_float(actual)).log2()
  Cents.from_float(cents, :half_even) else panic("two lengths are under 40 octaves apart")
}

// Like `to_fixed`, but never gives "-0.0".
pub fn fixed(value: F64, places: u8) -> Text {
  text = value.to_fixed(places)
  if text.to_float() == 0.0 { text.trim_prefix("-") } else { text }
}

// What lengths are shown in. `symbol` follows a number, and `word` follows "in" in a heading. Wire
// is cut to a whole number of steps.
pub table Unit | symbol: Str | word: Str | step: Mm {
  millimeters  | "mm"        | "mm"      | 0.1
  inches       | "in"        | "inches"  | 0.254
}

// A length as a bare number, to the nearest digit. It has one more decimal in inches than in
// millimeters.
pub fn Unit.number(self, millimeters: F64, mm_places: u8) -> Text {
  match self {
    :millimeters => nearest_millimeters(millimeters, mm_places)
    :inches => nearest_inches(millimeters, mm_places + 1)
  }
}

pub fn Unit.with_symbol(self, millimeters: F64, mm_places: u8) -> Text {
  "{@number(millimeters, mm_places)} {@symbol}"
}

// Moves a length a picometer from zero. If it's halfway between two digits, it's then rounded away
// from zero, even if float error had left it a hair short.
fn past_halfway(millimeters: F64) -> F64 { millimeters + float_error.copysign(millimeters) }

// This rounds just once, so a length that's a tenth of a nanometer short of halfway goes down.
fn nearest_millimeters(millimeters: F64, places: u8) -> Text {
  fixed(past_halfway(millimeters), places)
}

// This rounds to whole nanometers first, so that it can divide exactly: an odd sixteenth of an inch
// is a tie. So a length that's up to half a nanometer short of halfway goes up.
fn nearest_inches(millimeters: F64, places: u8) -> Text {
  length = to_mm(past_halfway(millimeters))
  per_inch = Int(10).pow(places)
  count = length.units.mul_div(per_inch, mm_per_inch.units, :half_up)
    else panic("the last decimal is more than a nanometer")
  fixed(F64(count) / F64(per_inch), places)
}

// For a length that mustn't come out short. The result is shown exactly if `mm_places` is 1.
pub fn Unit.round_up(self, length: Mm) -> Mm {
  claim result >= length

  // It's whole tenths of a millimeter or hundredths of an inch, with less than one to spare.
  claim match self {
    :millimeters => result.units % 100_000 == 0 and result.units - length.units < 100_000
    :inches => result.units % 254_000 == 0 and result.units - length.units < 254_000
  }

  Mm.units(length.units.round_up(@step.units))
}
