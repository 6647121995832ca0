// Reads a design file, which has one setting on each line. README.md lists the settings.
import ./scale { Scale }
import ./units { Cents, Length, Mm, Setback, Tolerance }

const max_slant_degrees = 60.0

// A thickness with no unit that's under this is likelier to be a gauge in inches than millimeters.
const least_bare_thickness: Mm = 0.15

// Besides LF, these end a line. CR LF comes before CR, so that it counts as one ending.
const other_endings: [Str] = ["\r\n", "\r", "\u{b}", "\u{c}", "\u{85}", "\u{2028}", "\u{2029}"]

pub data StringPlan {
  length: Length?,  // With none, its saddle is in line with those of the outer strings.
  thickness: Length,
  open: u32 = 0,  // The degree of the scale that it's tuned to.
  setback: Setback? = none,
}

pub type FretCount = u32 where it >= 1

pub data Design {
  title: Text,
  strings: List<StringPlan>,
  nut_width: Length,
  heel_width: Length?,
  margin: Length,
  overhang: Length,
  scale: Scale,
  frets: FretCount,
  perpendicular: u32?,
  tolerance: Tolerance,
  bridge_spacing: Length?,
  bridge_travel: Length?,
  bridge_slant: F64?,  // Of a one-piece bridge's front stops, as a Line's slant and not in degrees.
}
  where strings.size >= 2
    and has_outer_lengths(strings)
    and (heel_width is not none or bridge_spacing is not none)
    and (bridge_slant is none or (bridge_spacing is not none and bridge_travel is not none))

pub fn Design.has_bridge_settings(self) -> Bool {
  @bridge_spacing is not none
    or @bridge_travel is not none
    or @strings.any(plan => plan.setback is not none)
}

// `line` is none if no one line is at fault.
pub data Mistake { line: Int? = none, message: Text }

fn has_outer_lengths(strings: [StringPlan]) -> Bool {
  strings.first()?.length is not none and strings.last()?.length is not none
}

// The settings that have been read so far.
type Draft {
  title: Text? = none,
  strings: List<StringPlan> = [],
  nut_width: Length? = none,
  heel_width: Length? = none,
  margin: Length? = none,
  overhang: Length? = none,
  scale: Scale? = none,
  frets: FretCount? = none,
  perpendicular: u32? = none,
  tolerance: Tolerance? = none,
  bridge_spacing: Length? = none,
  bridge_travel: Length? = none,
  bridge_slant: F64? = none,
}

pub fn read(text: Str) -> Design {
  var draft = Draft {}
  for_each_setting(text, (name, values) => {
    draft.set(name, values)
    if name == "string" { check_gauge(thickness: values[1]) }
  })

  draft.finish()
}

// Whether the text is a whole design, even if its gauges still need their units.
pub fn is_whole(text: Str) -> Bool {
  var draft = Draft {}
  for_each_setting(text, (name, values) => draft.set(name, values)) catch Mistake(_) {
    return false
  }

  _ = draft.finish() catch Mistake(_) { return false }
  true
}

// Passes on each setting's name and values, and adds the line's number to any mistake in it.
fn for_each_setting(text: Str, handle: fn(Str, [Str]) fails Mistake) {
  for index, line in with_lf_endings(text.trim_prefix("\u{feff}")).lines() {
    words = line.words().list()
    comment = words.find_where(word => word.starts_with("#")) else words.size
    if comment == 0 { continue }
    handle(words[0], words[1..comment]) catch e { fail Mistake { ..e, line: index + 1 } }
  }
}

fn with_lf_endings(take text: Text) -> Text {
  for ending in other_endings { text = text.replace(ending, "\n") }
  text
}

fn mistake(take message: Text) -> Mistake { Mistake { message } }

fn Draft.set(edit self, name: Str, values: [Str]) {
  match name {
    "string" => @strings.push(read_string(values))
    "title" => set_once(edit @title, name, values.join(" "))
    "nut-width" => set_once(edit @nut_width, name, read_length(only(name, values)))
    "heel-width" => set_once(edit @heel_width, name, read_length(only(name, values)))
    "margin" => set_once(edit @margin, name, read_length(only(name, values)))
    "overhang" => set_once(edit @overhang, name, read_length(only(name, values)))
    "equal" => set_once(edit @scale, "the scale", read_equal(values))
    "notes" => set_once(edit @scale, "the scale", read_notes(values))
    "frets" => set_once(edit @frets, name, read_fret_count(only(name, values)))
    "perpendicular" => set_once(edit @perpendicular, name, read_count(only(name, values)))
    "tolerance" => set_once(edit @tolerance, name, read_tolerance(only(name, values)))
    "bridge-spacing" => set_once(edit @bridge_spacing, name, read_length(only(name, values)))
    "bridge-travel" => set_once(edit @bridge_travel, name, read_length(only(name, values)))
    "bridge-slant" => set_once(edit @bridge_slant, name, read_slant(only(name, values)))
    else => fail mistake("'{name}' isn't a setting")
  }
}

fn Draft.finish(self) -> Design {
  if @strings.size < 2 { fail mistake("a design needs at least two strings") }
  if not has_outer_lengths(@strings) {
    fail mistake("the first and last strings need lengths, and can't be auto")
  }

  nut_width = @nut_width else fail mistake("nut-width is missing")
  if @heel_width is none and @bridge_spacing is none { fail mistake("heel-width is missing") }
  if @bridge_slant is not none and (@bridge_spacing is none or @bridge_travel is none) {
    fail mistake("bridge-slant needs both bridge-spacing and bridge-travel")
  }

  design = Design {
    strings: @strings,
    nut_width,
    heel_width: @heel_width,
    scale: @scale else fail mistake("the scale is missing: give 'equal' or 'notes'"),
    frets: @frets else fail mistake("frets is missing"),
    perpendicular: @perpendicular,
    title: @title else "Fretboard",
    margin: @margin else 3,
    overhang: @overhang else 10,
    tolerance: @tolerance else 2,
    bridge_spacing: @bridge_spacing,
    bridge_travel: @bridge_travel,
    bridge_slant: @bridge_slant,
  }

  // Any more, and a fret could be nearer to the next note than to its own, or pass the next fret.
  limit = design.scale.smallest_step() / 2.0
  if units.to_float(design.tolerance) >= limit {
    fail mistake("tolerance has to be under {limit.to_fixed(3)} cents, half the smallest step")
  }

  design
}

fn set_once<T>(edit setting: T?, name: Str, take value: T) {
  if setting is not none { fail mistake("{name} is given twice") }
  setting = value
}

fn only(name: Str, values: [Str]) -> Str {
  [value] = values else fail mistake("{name} takes one value")
  value
}

fn read_string(values: [Str]) -> StringPlan {
  var open: u32 = 0, setback: Setback? = none
  match values {
    [_, _] => {}
    [_, _, "open", degree] => open = read_count(degree)
    [_, _, "setback", distance] => setback = read_setback(distance)
    [_, _, "open", degree, "setback", distance] | [_, _, "setback", distance, "open", degree] => {
      open = read_count(degree)
      setback = read_setback(distance)
    }
    else => fail mistake(
      "expected 'string LENGTH THICKNESS', and perhaps 'open DEGREE' and 'setback LENGTH'"
    )
  }

  length: Length? = if values[0] == "auto" { none } else { read_length(values[0]) }
  StringPlan { length, thickness: read_length(values[1]), open, setback }
}

fn check_gauge(thickness: Str) {
  if Mm.read(thickness) is some(bare) and bare < least_bare_thickness {
    limit = least_bare_thickness.text().without_trailing_zeros()
    fail mistake("a thickness under {limit} needs its unit: write {thickness}in or {thickness}mm")
  }
}

fn read_equal(values: [Str]) -> Scale {
  period = match values {
    [_] => units.cents_per_octave
    [_, note] => read_note(note)
    else => fail mistake("expected 'equal STEPS', and perhaps the interval to divide")
  }

  steps = read_count(values[0])
  Scale.equal(steps, period) catch e { fail mistake(e.message) }
}

fn read_notes(values: [Str]) -> Scale {
  notes = values.map(word => read_note(word))
  Scale.of_notes(notes) catch e { fail mistake(e.message) }
}

fn read_note(word: Str) -> F64 {
  scale.try_read_note(word) else fail mistake("'{word}' isn't a note, such as 3/2, 7\\12 or 702c")
}

fn read_length(word: Str) -> Length {
  units.try_read_length(word) else fail mistake(
    "'{word}' isn't a length above 0 and up to 100 m, with up to six decimals, such as 647.7 or 25.5in"
  )
}

fn read_setback(word: Str) -> Setback {
  units.try_read_setback(word) else fail mistake(
    "'{word}' isn't a setback from 0 to 100 m, with up to six decimals, such as 2.5 or 0.1in"
  )
}

fn read_slant(word: Str) -> F64 {
  is_decimal = not word.bytes.any(byte => byte.is_letter())
  if is_decimal and word.to_float() is some(degrees) and degrees.abs() <= max_slant_degrees {
    return degrees.to_radians().tan()
  }

  fail mistake("'{word}' isn't a slant from -60 to 60 degrees, such as 18 or -12.5")
}

fn read_count(word: Str) -> u32 {
  number = word.to_u64() else fail mistake("'{word}' isn't a whole number")
  u32.of(number) else fail mistake("{word} is too large")
}

fn read_fret_count(word: Str) -> FretCount {
  FretCount.of(read_count(word)) else fail mistake("a board needs at least one fret")
}

fn read_tolerance(word: Str) -> Tolerance {
  cents = Cents.read(word.trim_suffix("c"))
    else fail mistake("'{word}' isn't a number of cents, with up to three decimals")
  Tolerance.of(cents) else fail mistake("tolerance can't be negative")
}
