// Fanned, tapered instruments for tests to generate. Every one of them can be built, unless it's
// given a huge margin.

pub table Tuning | setting: Str {
  twelve_equal   | "equal 12"
  bohlen_pierce  | "equal 13 3/1"
  just_major     | "notes 9/8 5/4 4/3 3/2 5/3 15/8 2"
}

pub fn Tuning.frequency(self, degree: Int) -> F64 {
  match self {
    :twelve_equal => F64(2).pow(F64(degree) / 12.0)
    :bohlen_pierce => F64(3).pow(F64(degree) / 13.0)
    :just_major => [24.0, 27.0, 30.0, 32.0, 36.0, 40.0, 45.0][degree % 7] * F64(2).powi(degree / 7)
  }
}

pub type Small = Int where 0 <= it <= 12

// `bend` is in half millimeters from an even fan.
pub data Strung { bend: Small, gauge: Small, open: Small, setback: Small }

pub data Instrument {
  strings: [Strung; 8],
  count: Small,
  fan: Small,
  tuning: Tuning,
  extra_frets: Small,
  perpendicular: Small,
  tolerance: Small,
  spacing: Small,
  slant: Small,
}

pub fn Instrument.string_count(self) -> Int { 2 + @count % 7 }
pub fn Instrument.fret_count(self) -> Int { 4 + @extra_frets }

pub fn Instrument.nut_width(self) -> F64 { F64(7 * @string_count() + 3) }
pub fn Instrument.heel_width(self) -> F64 { F64(9 * @string_count() + 3) }
pub fn Instrument.bridge_spacing(self) -> F64 { 6.0 + F64(@spacing) / 2.0 }
pub fn Instrument.bridge_degrees(self) -> F64 { 7.5 * F64(@slant - 6) }
pub fn Instrument.thickness(self, i: Int) -> F64 { F64(2 + @strings[i].gauge) / 10.0 }
pub fn Instrument.setback(self, i: Int) -> F64 { F64(@strings[i].setback) / 2.0 }

// The ratio of a fret's note on string i to the open string.
pub fn Instrument.interval(self, i: Int, fret: Int) -> F64 {
  open = @strings[i].open
  @tuning.frequency(open + fret) / @tuning.frequency(open)
}

pub fn Instrument.length(self, i: Int) -> F64 {
  F64(640 + (@fan - 4) * i) + F64(@strings[i].bend) / 2.0
}

fn Instrument.string_lines(self) -> Text {
  var text = ""
  for i, string in @strings[..@string_count()] {
    text.add("string {@length(i)} {@thickness(i)} open {string.open}\n")
  }

  text
}

pub fn Instrument.design_text(self) -> Text {
  @string_lines() + """
    nut-width {@nut_width()}
    heel-width {@heel_width()}
    {@tuning.setting}
    frets {@fret_count()}
    perpendicular {@perpendicular}
    tolerance {@tolerance}
    """
}

// A heel that's wide enough for the strings, wherever the last fret is between nut and bridge.
pub fn Instrument.roomy_heel_width(self) -> F64 {
  max(@nut_width(), @bridge_spacing() * F64(@string_count() - 1) + 4.0)
}

// Fits one of this instrument's designs to its bridge's spacing, in place of its heel width.
pub fn Instrument.spaced(self, design: Str, heel_width: F64? = none) -> Text {
  heel = if heel_width is some(width) { "heel-width {width}\n" } else { "" }
  design.replace("heel-width", "# heel-width") + "\nbridge-spacing {@bridge_spacing()}\n{heel}"
}

// Adds its setbacks to one of this instrument's designs, which all begin with their strings.
pub fn Instrument.compensated(self, design: Str) -> Text {
  var text = ""
  for i, line in design.lines() {
    text.add(if i < @string_count() { "{line} setback {@setback(i)}\n" } else { "{line}\n" })
  }

  text
}

// On a one-piece bridge, which turns the fan unless the perpendicular fret is kept.
pub fn Instrument.one_piece_design_text(self, travel: F64, turns_fan: Bool) -> Text {
  var text = @spaced(@design_text())
  if turns_fan { text = text.replace("perpendicular", "# perpendicular") }
  text + "bridge-travel {travel.to_fixed(1)}\nbridge-slant {@bridge_degrees()}\n"
}

// The instrument with each way of laying out its strings and edges.
pub fn Instrument.each_design_text(self) -> Text {
  plain = @design_text()
  each(
    plain,
    @spaced(plain),
    @spaced(plain, @roomy_heel_width()),
    @one_piece_design_text(15.0, turns_fan: true),
  )
}

// The same strings, with a scale whose steps are from 2 to 14 cents, or about 0.7 to 5 mm.
pub fn Instrument.dense_design_text(self, steps: [Small]) -> Text {
  notes = List.filled_by(steps.size, i => "{steps[..i + 1].sum(step => 2 + step)}c")
  @string_lines() + """
    nut-width {@nut_width()}
    heel-width {@nut_width() + 0.25}
    notes {notes.join(" ")}
    frets {@fret_count()}
    perpendicular {20 * @perpendicular}
    tolerance {F64(@tolerance) / 20.0}
    """
}

// The same strings, with steps of 9 to 45 cents and a tolerance of up to 4, so that a wire can be
// in tune and still be well on its way to the next fret.
pub fn Instrument.uneven_design_text(self, steps: [Small], margin: F64 = 3.0) -> Text {
  notes = List.filled_by(steps.size, i => "{steps[..i + 1].sum(step => 9 + 3 * step)}c")
  nut_width = @nut_width() + 2.0 * (margin - 3.0)
  @string_lines() + """
    nut-width {nut_width}
    heel-width {nut_width + 0.5}
    margin {margin}
    notes {notes.join(" ")}
    frets {@fret_count()}
    perpendicular {5 * @perpendicular}
    tolerance {(F64(@tolerance) / 3.0).to_fixed(3)}
    """
}
