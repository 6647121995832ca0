// Designs and notes that several modules' tests share.
import ./board { Board }
import ./design
import ./fit { Target }
import ./leeway { Leeway }
import ./neck { Neck }
import ./neck_limits { NeckError }
import ./stringing
import ./units { Length }

pub const fanned_seven: Str = embed "../examples/fanned-seven.txt"
pub const just_guitar: Str = embed "../examples/just-guitar.txt"
pub const one_piece_seven: Str = embed "../examples/one-piece-seven.txt"

pub fn without_inch_gauges() -> Text { fanned_seven.replace("in\n", "\n") }

// Three parallel strings, 10 mm apart, whose positions can be worked out by hand.
pub fn parallel(first: Str, middle: Str, last: Str, more: Str = "") -> Text {
  """
    string {first} 1
    string {middle} 1
    string {last} 1
    nut-width 27
    heel-width 27
    equal 12
    frets 12
    {more}
    """
}

// Partch's 43 notes, whose steps are from 14 to 39 cents.
pub const partch_guitar: Str = """
  title Partch guitar
  string 640 0.010in open 0
  string auto 0.013in open 25
  string auto 0.017in open 12
  string auto 0.026in open 35
  string auto 0.036in open 18
  string 688 0.046in open 0
  nut-width 43
  heel-width 56
  notes 81/80 33/32 21/20 16/15 12/11 11/10 10/9 9/8 8/7 7/6 32/27 6/5 11/9 5/4 14/11 9/7 21/16 4/3 27/20 11/8 7/5 10/7 16/11 40/27 3/2 32/21 14/9 11/7 8/5 18/11 5/3 27/16 12/7 7/4 16/9 9/5 20/11 11/6 15/8 40/21 64/33 160/81 2/1
  frets 43
  """

// Two parallel strings, 10 mm apart, whose fan comes to a point 25 mm from the short one's center.
pub fn steep_fan(margin: F64, first: Int = 500, last: Int = 700) -> Text {
  """
    string {first} 1
    string {last} 1
    nut-width {(11.0 + 2.0 * margin).to_fixed(6)}
    heel-width {(11.0 + 2.0 * margin).to_fixed(6)}
    margin {margin}
    equal 12
    frets 3

    """
}

pub fn neck_of(text: Str) -> Neck { stringing.lay_out(design.read(text)) }

pub fn board_of(text: Str) -> Board { board.build(design.read(text)) }

// Three strings at the limits of what can be strung, or none if the design is refused.
pub fn each_cramped_neck() -> Neck? {
  middle = each("auto", "450", "700")
  last = each(520, 600, 680)
  gap = each(0.01, 0.1, 1.0, 12.0)
  margin = each(0.01, 0.1, 3.0)
  bridge_spread = each(1.0, 3.0, 5.0, 20.0, 60.0)
  outside = 2.0 * margin + 2.0
  nut_spread = 2.0 * gap + 4.0
  neck_of("""
    string 600 3
    string {middle} 2
    string {last} 1
    nut-width {(outside + nut_spread).to_fixed(3)}
    heel-width {(outside + (nut_spread + bridge_spread) / 2.0).to_fixed(3)}
    margin {margin}
    equal 12
    frets 12
    """) catch NeckError(_) {
    return none
  }
}

// A note on string i that has no other fret beside it.
pub fn only_note(neck: Neck, i: Int, ideal: Length) -> Target {
  string = neck.strings[i]
  sides = neck.sides(i)
  own = neck.own_place(string, ideal)
  exact_point = string.stopped_at(units.to_float(ideal))
  leeway = Leeway { sides, before: neck.nut, own, after: none }
  Target { string, ideal, exact_point, leeway }
}
