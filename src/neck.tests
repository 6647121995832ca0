import ./measure { cut_at }
import ./samples { each_cramped_neck, neck_of, parallel }

test "a fret may lean as far as the nut or the bridge, or else 15 degrees" {
  // The outer strings are 20 mm apart.
  (long, perpendicular, slant) =
    each(("640", 0, 2.0), ("640", 12, 1.0), ("640", 24, 1.5), ("606", 0, 0.3), ("605", 0, 0.267949))
  (first, last) = each(("600", long), (long, "600"))
  neck = neck_of(parallel(first, "auto", last, "perpendicular {perpendicular}"))
  expect neck.max_slant().is_near(slant, 1e-6)
}

test "a border stays in the middle of its gap, all along a tapered neck" {
  neck = each_cramped_neck() else return
  for i in 1..neck.strings.size {
    for x in [-150.0, 0.0, 200.0] {
      (_, gap_start) = cut_at(neck.strings[i - 1], x)
      (gap_end, _) = cut_at(neck.strings[i], x)
      expect neck.border(i).y_at(x).is_near((gap_start + gap_end) / 2.0, 1e-9)
    }
  }
}

test "short strings that would cross beyond their saddles leave room for labels" {
  strings = ["600", "300", "300", "600"].map(length => "string {length} 1\n").join("")
  expect neck_of(strings + "nut-width 37\nequal 12\nfrets 5\nbridge-spacing 4").least_spacing()
    == 4.0
}
