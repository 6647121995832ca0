// Places the saddles, once the strings are laid out. Nothing on the board depends on this.
import ./design { Design }
import ./neck { Neck }
import ./plane { Point, Segment }
import ./units { Length, Mm, Setback, to_float }

// How far a saddle can slide from its cross, toward the nut and away from it.
pub data Room { forward: Mm, back: Mm }

// `at` is where its cross goes, after the setback. It has a room if the design gives its travel.
pub data Saddle { at: Point, setback: Setback, room: Room? }

// From its front stop to its back one.
pub fn Saddle.travel(self) -> Segment? {
  room = try @room
  Segment {
    start: @at.moved(-to_float(room.forward), 0.0),
    end: @at.moved(to_float(room.back), 0.0),
  }
}

pub data Bridge { saddles: List<Saddle> }

pub fn place(design: Design, neck: Neck) -> Bridge {
  room = design.bridge_travel.map(travel => middle_of(travel))
  saddles = List.filled_by(neck.strings.size, i => {
    setback = design.strings[i].setback else 0
    Saddle { at: neck.strings[i].saddle().moved(to_float(setback), 0.0), setback, room }
  })

  Bridge { saddles }
}

fn middle_of(travel: Length) -> Room {
  forward = travel.div(2, :down)
  Room { forward, back: travel - forward }
}
