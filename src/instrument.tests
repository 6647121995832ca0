// Fanned, tapered instruments for tests to generate. Every one of them can be built, unless it's
// given a huge margin.

pub table Tuning | setting: Str {
  twelve_equal   | "equal 12"
  bohlen_pierce  | "equal 13 3/1"
  just_major     | "notes 9/8 5/4 4/3 3/2 5/3 15/8 2"
}

pub fn Tuning.frequency(self, degree: Int) -> F64 {
  match self {
    :twelve_equal => F64(2).pow(F64(degree) / 12.0)
    :bohlen_pierce => F64(3).pow(F64(degree) / 13.0)
    :just_major => [24.0, 27.0, 30.0, 32.0, 36.0, 40.0, 45.0][degree % 7] * F64(2).powi(degree / 7)
  }
}

pub type Small = Int where 0 <= it <= 12

// `bend` is in half millimeters from an even fan.
pub data Strung { bend: Small, gauge: Small, open: Small, setback: Small }

pub data Instrument {
  strings: [Strung; 8],
  count: Small,
  fan: Small,
  tuning: Tuning,
  extra_frets: Small,
  perpendicular: Small,
  tolerance: Small,
  spacing: Small,
  slant: Small,
}

pub fn Instrument.string_count(self) -> Int { 2 + @count % 7 }
pub fn Instrument.fret_count(self) -> Int { 4 + @extra_frets }

pub fn Instrument.nut_width(self) -> F64 { F64(7 * @string_count() + 3) }
pub fn Instrument.heel_width(self) -> F64 { F64(9 * @string_count() + 3) }
pub fn Instrument.bridge_spacing(self) -> F64 { 6.0 + F64(@spacing) / 2.0 }
pub fn Instrument.bridge_degrees(self) -> F64 { 7.5 * F64(@slant - 6) }
pub fn Instrument.thickness(self, i: Int) -> F64 { F64(2 + @strings[i].gauge) / 10.0 }
pub fn Instrument.setback(self, i: Int) -> F64 { F64(@strings[i].setback) / 2.0 }

// The ratio of a fret's note on string i to the open string.
pub fn Instrument.interval(self, i: Int, fret: Int) -> F64 {
  open = @strings[i].open
  @tuning.frequency(open + fret) / @tuning.frequency(open)
}

pub fn Instrument.length(self, i: Int) -> F64 {
  F64(640 + (@fan - 4) * i) + F64(@strings[i].bend) / 2.0
}

// A heel that's wide enough for the strings, wherever the last fret is between nut and bridge.
pub fn Instrument.roomy_heel_width(self) -> F64 {
  max(@nut_width(), @bridge_spacing() * F64(@string_count() - 1) + 4.0)
}

// One design for an instrument. A setting that's none is left out of its text.
pub data Settings {
  strings: List<Text>,
  nut_width: F64,
  heel_width: F64?,
  margin: F64? = none,
  scale: Text,
  frets: Int,
  perpendicular: Int?,
  tolerance: Text,
  bridge_spacing: F64? = none,
  bridge_travel: Text? = none,
  bridge_slant: F64? = none,
}

pub fn Settings.text(self) -> Text {
  @strings.join("\n")
    + "\nnut-width {@nut_width}\n{@scale}\nfrets {@frets}\ntolerance {@tolerance}\n"
    + line_for("heel-width", @heel_width)
    + line_for("margin", @margin)
    + line_for("perpendicular", @perpendicular)
    + line_for("bridge-spacing", @bridge_spacing)
    + line_for("bridge-travel", @bridge_travel)
    + line_for("bridge-slant", @bridge_slant)
}

fn line_for<T: Shown>(name: Str, setting: T?) -> Text {
  if setting is some(value) { "{name} {value}\n" } else { "" }
}

pub fn Instrument.plain_design(self) -> Settings {
  Settings {
    strings: List.filled_by(@string_count(), i => {
      "string {@length(i)} {@thickness(i)} open {@strings[i].open}"
    }),
    nut_width: @nut_width(),
    heel_width: @heel_width(),
    scale: @tuning.setting,
    frets: @fret_count(),
    perpendicular: @perpendicular,
    tolerance: "{@tolerance}",
  }
}

// Fits one of this instrument's designs to its bridge's spacing, in place of its heel width.
pub fn Instrument.spaced(self, design: Settings, heel_width: F64? = none) -> Settings {
  Settings { ..design, heel_width, bridge_spacing: @bridge_spacing() }
}

// Adds its setbacks to one of this instrument's designs.
pub fn Instrument.compensated(self, design: Settings) -> Settings {
  strings = List.filled_by(@string_count(), i => "{design.strings[i]} setback {@setback(i)}")
  Settings { ..design, strings }
}

// On a one-piece bridge, which turns the fan unless the perpendicular fret is kept.
pub fn Instrument.one_piece_design(self, travel: F64, turns_fan: Bool) -> Settings {
  Settings {
    ..@spaced(@plain_design()),
    perpendicular: if turns_fan { none } else { @perpendicular },
    bridge_travel: travel.to_fixed(1),
    bridge_slant: @bridge_degrees(),
  }
}

// Runs the rest of the test once for each way of laying out the strings and edges.
pub fn Instrument.each_layout(self) -> Settings {
  plain = @plain_design()
  each(
    plain,
    @spaced(plain),
    @spaced(plain, @roomy_heel_width()),
    @one_piece_design(15.0, turns_fan: true),
  )
}

// The same strings, with a scale whose steps are from 2 to 14 cents, or about 0.7 to 5 mm.
pub fn Instrument.dense_design(self, steps: [Small]) -> Settings {
  Settings {
    ..@plain_design(),
    heel_width: @nut_width() + 0.25,
    scale: scale_of(steps.map(step => 2 + step)),
    perpendicular: 20 * @perpendicular,
    tolerance: "{F64(@tolerance) / 20.0}",
  }
}

// The same strings, with steps of 9 to 45 cents and a tolerance of up to 4, so that a wire can be
// in tune and still be well on its way to the next fret.
pub fn Instrument.uneven_design(self, steps: [Small], margin: F64 = 3.0) -> Settings {
  nut_width = @nut_width() + 2.0 * (margin - 3.0)
  Settings {
    ..@plain_design(),
    nut_width,
    heel_width: nut_width + 0.5,
    margin,
    scale: scale_of(steps.map(step => 9 + 3 * step)),
    perpendicular: 5 * @perpendicular,
    tolerance: (F64(@tolerance) / 3.0).to_fixed(3),
  }
}

// The setting for a scale with these steps, in cents.
fn scale_of(steps: [Int]) -> Text {
  "notes " + List.filled_by(steps.size, i => "{steps[..i + 1].sum()}c").join(" ")
}
