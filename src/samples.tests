// Designs that several modules' tests share.
pub const fanned_seven: Str = embed "../examples/fanned-seven.txt"
pub const just_guitar: Str = embed "../examples/just-guitar.txt"

// Three parallel strings, 10 mm apart, whose positions can be worked out by hand.
pub fn parallel(first: Str, middle: Str, last: Str, more: Str = "") -> Text {
  """
    string {first} 1
    string {middle} 1
    string {last} 1
    nut-width 27
    heel-width 27
    equal 12
    frets 12
    {more}
    """
}
