// Fanned, tapered instruments for tests to generate. Every one of them can be built.

pub table Tuning | setting: Str {
  twelve_equal   | "equal 12"
  bohlen_pierce  | "equal 13 3/1"
  just_major     | "notes 9/8 5/4 4/3 3/2 5/3 15/8 2"
}

pub fn Tuning.frequency(self, degree: Int) -> F64 {
  match self {
    :twelve_equal => F64(2).pow(F64(degree) / 12.0)
    :bohlen_pierce => F64(3).pow(F64(degree) / 13.0)
    :just_major => [24.0, 27.0, 30.0, 32.0, 36.0, 40.0, 45.0][degree % 7] * F64(2).powi(degree / 7)
  }
}

pub type Small = Int where 0 <= it <= 12

// `bend` is in half millimeters from an even fan.
pub data Strung { bend: Small, gauge: Small, open: Small }

pub data Instrument {
  strings: [Strung; 8],
  count: Small,
  fan: Small,
  tuning: Tuning,
  extra_frets: Small,
  perpendicular: Small,
  tolerance: Small,
}

pub fn Instrument.string_count(self) -> Int { 2 + @count % 7 }
pub fn Instrument.fret_count(self) -> Int { 4 + @extra_frets }

pub fn Instrument.length(self, i: Int) -> F64 {
  F64(640 + (@fan - 4) * i) + F64(@strings[i].bend) / 2.0
}

pub fn Instrument.design_text(self) -> Text {
  var text = ""
  for i, string in @strings[..@string_count()] {
    text.add("string {@length(i)} {F64(2 + string.gauge) / 10.0} open {string.open}\n")
  }

  text + """
    nut-width {7 * @string_count() + 3}
    heel-width {9 * @string_count() + 3}
    {@tuning.setting}
    frets {@fret_count()}
    perpendicular {@perpendicular}
    tolerance {@tolerance}
    """
}
