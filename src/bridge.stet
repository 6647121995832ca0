// Places the saddles, once the strings are laid out. Nothing on the board depends on this.
import ./design { Design, StringPlan }
import ./neck { Neck, String }
import ./plane { Point }
import ./units { Setback, to_float }

// `at` is where its cross goes, after the setback.
pub data Saddle { at: Point, setback: Setback }

pub data Bridge { saddles: List<Saddle> }

pub fn place(design: Design, neck: Neck) -> Bridge {
  Bridge {
    saddles: List.filled_by(neck.strings.size, i => set_back(design.strings[i], neck.strings[i])),
  }
}

fn set_back(plan: StringPlan, string: String) -> Saddle {
  setback = plan.setback else 0
  Saddle { at: string.saddle().moved(to_float(setback), 0.0), setback }
}
