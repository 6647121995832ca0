// Places the saddles, once the strings are laid out. Nothing on the board depends on this.
import ./design { Design }
import ./neck { Neck }
import ./neck_limits
import ./plane { Line, Point, Segment }
import ./units { Length, Mm, Setback, Unit, to_float }

// How far a saddle can slide from its cross, toward the nut and away from it.
pub data Room { forward: Mm, back: Mm }

// `at` is where its cross goes, after the setback. It has a room if the design gives its travel.
pub data Saddle { at: Point, setback: Setback, room: Room? }

// From its front stop to its back one.
pub fn Saddle.travel(self) -> Segment? {
  room = try @room
  Segment {
    start: @at.moved(-to_float(room.forward), 0.0),
    end: @at.moved(to_float(room.back), 0.0),
  }
}

// A one-piece bridge has its front stops in a straight line.
pub data Bridge { saddles: List<Saddle>, is_one_piece: Bool }

pub fn Bridge.is_compensated(self) -> Bool { @saddles.any(saddle => saddle.setback > 0) }

pub table BridgeError | message: Str {
  uneven_setbacks     | "strings would touch before their set-back saddles: bring the setbacks closer"
}

// The saddles can't all reach their crosses. `needed` is the least travel that would do.
pub data TooLittleTravel { needed: Mm }

pub fn TooLittleTravel.message(self, unit: Unit) -> Text {
  travel = unit.with_symbol(to_float(unit.round_up(@needed)), 1)
  "the saddles can't all reach their places: that needs {travel} of bridge-travel"
}

// Each string has a saddle with its setback. If the design gives a travel, that's the distance
// between the saddle's stops, and its cross isn't beyond either.
pub spec fn reaches_its_crosses(bridge: Bridge, design: Design) -> Bool {
  bridge.saddles.size == design.strings.size and every i in 0..design.strings.size {
    bridge.saddles[i].setback == (design.strings[i].setback else 0)
      and if design.bridge_travel is some(travel) {
        bridge.saddles[i].room is some(room) and room.is_within(travel)
      }
  }
}

spec fn Room.is_within(self, travel: Length) -> Bool {
  @forward >= 0 and @back >= 0 and @forward + @back == travel
}

pub fn place(design: Design, neck: Neck) -> Bridge {
  require neck.strings.size == design.strings.size
  claim if succeeds { reaches_its_crosses(result, design) }

  rooms = rooms_for(design, neck)
  var saddles = List<Saddle>()
  for i, string in neck.strings {
    setback = design.strings[i].setback else 0
    room = rooms.map(all => all[i])
    saddles.push(Saddle { at: string.saddle().moved(to_float(setback), 0.0), setback, room })
  }

  bridge = Bridge { saddles, is_one_piece: design.bridge_slant is not none }
  if bridge.is_compensated()
      and neck_limits.would_touch(neck, bridge.saddles.map(saddle => saddle.at)) {
    fail BridgeError.uneven_setbacks
  }

  bridge
}

fn rooms_for(design: Design, neck: Neck) -> List<Room>? {
  travel = try design.bridge_travel
  match design.bridge_slant {
    some(slant) =>
      share_travel(List.filled_by(neck.strings.size, i => offset(design, neck, i, slant)), travel)
    none => List.filled(neck.strings.size, middle_of(travel))
  }
}

fn middle_of(travel: Length) -> Room {
  forward = travel.div(2, :down)
  Room { forward, back: travel - forward }
}

// How far string i's cross is behind a line at this slant through the first saddle, before setback.
// It's in whole nanometers, so that float error can't push a saddle past a stop that it sits on.
fn offset(design: Design, neck: Neck, i: Int, slant: F64) -> Mm {
  saddle = neck.strings[i].saddle()
  line = Line.through(neck.strings[0].saddle(), slant)
  units.to_mm(saddle.x - line.at(saddle.y).x) + (design.strings[i].setback else 0)
}

// With the front stops at `stops`, each saddle can slide at least `least` both ways from its cross.
spec fn leaves_room(offsets: [Mm], stops: Mm, travel: Length, least: Mm) -> Bool {
  every cross in offsets { stops + least <= cross and cross + least <= stops + travel }
}

// Places a line of front stops for crosses that are these distances behind a line parallel to it.
// The nearest cross gets as much room forward as the furthest gets back.
fn share_travel(offsets: [Mm], travel: Length) -> List<Room> {
  // The front stops are on one line, and each saddle reaches its cross from there.
  claim if succeeds {
    result.size == offsets.size and every i in 0..offsets.size {
      result[i].is_within(travel)
        and offsets[i] - result[i].forward == offsets[0] - result[0].forward
    }
  }

  // Wherever else the stops went, some saddle would have no more room than each has here.
  claim if succeeds {
    every other: Mm {
      every least: Mm {
        if leaves_room(offsets, other, travel, least) {
          every room in result { room.forward >= least and room.back >= least }
        }
      }
    }
  }

  // It's refused only if the saddles couldn't all reach from anywhere.
  claim if fails {
    every other: Mm { not leaves_room(offsets, other, travel, 0) }
  }

  nearest = offsets.min() else panic("a bridge has saddles")
  furthest = offsets.max() else panic("a bridge has saddles")
  spread = furthest - nearest
  if spread > travel { fail TooLittleTravel { needed: spread } }

  stops = nearest - (travel - spread).div(2, :down)
  offsets.map(cross => Room { forward: cross - stops, back: stops + travel - cross })
}
