// A whole fretboard: the neck's strings, a fret for each note, and the wire that they take.
part proofs/board

import ./bridge { Bridge, Saddle, reaches_its_crosses }
import ./design { Design }
import ./fit { Target }
import ./fret { Fret, Piece }
import ./leeway { Strip }
import ./neck { Neck, String }
import ./neck_limits
import ./plane { Line, Point, Segment }
import ./scale { Scale }
import ./stringing { as_planned, evenly_strung, margin_to_margin }
import ./units { Length, Mm, Unit, to_float }

// The least room between the end of the board and a saddle or its front stop, in millimeters.
const saddle_clearance = 1.0

// The width of ordinary fret wire, in millimeters.
pub const crown_width = 2.0

// `frets[0]` is the first fret, and `end` is where the board stops.
pub data Board { neck: Neck, frets: List<Fret>, end: Line, bridge: Bridge }

pub table BoardError | message: Str {
  reaches_saddle     | "the board would reach a saddle: use fewer frets, less overhang or closer lengths"
  hangs_over         | "an outer string would hang over the edge of the board: raise heel-width or margin, or use less overhang"
  reaches_front_stop | "the board would reach a saddle's front stop: use fewer frets, less overhang or less bridge-travel"
  slots_cross        | "frets would cross each other or the nut, even if split: use less margin or closer lengths"
}

pub fn build(design: Design) -> Board {
  claim if succeeds { as_planned(result.neck.strings, design.strings) }
  claim if succeeds { evenly_strung(result.neck.strings, design.strings) }
  claim if succeeds { margin_to_margin(result.neck, design) }
  claim if succeeds { result.frets.size == design.frets }
  claim if succeeds {
    every k in 0..result.frets.size { plays_its_notes(result.frets[k], k + 1, result.neck, design) }
  }

  claim if succeeds { slots_keep_apart(result.neck, result.frets) }
  claim if succeeds { reaches_its_crosses(result.bridge, design) }

  neck = stringing.lay_out(design)
  strips = List.filled_by(neck.strings.size, i => strip_for(design, neck, i))
  frets = place_frets(design, neck, strips)
  end = end_line(design, neck, frets)
  if neck.strings.any(string => reaches_saddle(end, string)) { fail BoardError.reaches_saddle }
  if neck_limits.hangs_over_at(neck, end) { fail BoardError.hangs_over }

  placed = bridge.place(design, neck)
  if placed.saddles.any(saddle => reaches_front_stop(end, saddle)) {
    fail BoardError.reaches_front_stop
  }

  // This is last, since any other reason to refuse a design comes first.
  if strips.any(strip => strip.places_meet()) { fail BoardError.slots_cross }
  proof wires_keep_order(design, neck, strips, frets)
  Board { neck, frets, end, bridge: placed }
}

// Each string has one stop at this fret, within the tolerance of its note. It has one wire under
// it, whose line crosses it at that stop.
spec fn plays_its_notes(placed: Fret, number: Int, neck: Neck, design: Design) -> Bool {
  placed.stops.size == neck.strings.size
    and fret.one_wire_each(placed.pieces, neck.strings.size)
    and every i in 0..neck.strings.size {
      placed.stops[i].ideal == ideal_length(design.scale, neck.strings[i], u32(number))
        and placed.stops[i].error().abs() <= design.tolerance
    }
    and every piece in placed.pieces {
      every i in piece.first..piece.end { fret.is_on(placed.stops[i], piece.line, neck.strings[i]) }
    }
}

// On both sides of each string's strip, each slot under it is past the nut, and past its slots at
// all the frets before. Slots are straight, so they can't touch between the sides either.
spec fn slots_keep_apart(neck: Neck, frets: [Fret]) -> Bool {
  every k in 0..frets.size {
    every piece in frets[k].pieces {
      every i in piece.first..piece.end {
        is_past(piece.line, neck.nut, neck, i) and every j in 0..k {
          every other in frets[j].pieces {
            if other.first <= i < other.end { is_past(piece.line, other.line, neck, i) }
          }
        }
      }
    }
  }
}

spec fn is_past(line: Line, other: Line, neck: Neck, string: Int) -> Bool {
  (near, far) = (neck.border(string), neck.border(string + 1))
  near.position_of(line) > near.position_of(other)
    and far.position_of(line) > far.position_of(other)
}

// Each string has its strip, which starts at the nut and has a place for each fret.
spec fn one_strip_each(strips: [Strip], neck: Neck, design: Design) -> Bool {
  strips.size == neck.strings.size
    and every i in 0..strips.size { is_strip_of(strips[i], i, neck, design) }
}

spec fn is_strip_of(strip: Strip, i: Int, neck: Neck, design: Design) -> Bool {
  identical(strip.sides, neck.sides(i))
    and strip.places.size == design.frets + 1
    and identical(strip.places[0], neck.nut)
}

// Each wire of this fret is within the leeway of each string over it.
spec fn keeps_its_place(placed: Fret, number: Int, strips: [Strip]) -> Bool {
  every piece in placed.pieces {
    piece.end <= strips.size
      and every i in piece.first..piece.end { strips[i].leeway(number).holds(piece.line) }
  }
}

fn place_frets(design: Design, neck: Neck, strips: [Strip]) -> List<Fret> {
  proved require one_strip_each(strips, neck, design)
  claim if succeeds { result.size == design.frets }
  claim if succeeds {
    every k in 0..result.size { plays_its_notes(result[k], k + 1, neck, design) }
  }

  claim if succeeds {
    every k in 0..result.size { keeps_its_place(result[k], k + 1, strips) }
  }

  var frets = List<Fret>()
  for index in 0..design.frets {
    row = targets(design.scale, neck.strings, strips, index + 1)
    frets.push(fret.place(neck, row, design.tolerance))
  }

  frets
}

fn targets(scale: Scale, strings: [String], strips: [Strip], number: u32) -> List<Target> {
  claim if succeeds {
    result.size == strings.size
      and every i in 0..result.size { result[i].ideal == ideal_length(scale, strings[i], number) }
      and every i in 0..result.size { identical(result[i].string, strings[i]) }
      and every i in 0..result.size { identical(result[i].leeway, strips[i].leeway(number)) }
  }

  var row = List<Target>()
  for i, string in strings {
    ideal = playable_length(scale, string, number)
    exact_point = string.exact_point(scale.sounding_share(string.open, number))
    row.push(Target { string, ideal, exact_point, leeway: strips[i].leeway(number) })
  }

  row
}

fn strip_for(design: Design, neck: Neck, i: Int) -> Strip {
  claim if succeeds { is_strip_of(result, i, neck, design) }

  string = neck.strings[i]
  var places: List<Line> = [neck.nut]
  for index in 0..design.frets {
    places.push(neck.own_place(string, playable_length(design.scale, string, index + 1)))
  }

  Strip { sides: neck.sides(i), places }
}

fn playable_length(scale: Scale, string: String, number: u32) -> Length {
  Length.of(ideal_length(scale, string, number)) else fail BoardError.reaches_saddle
}

// How much of the string has to vibrate for its note at this fret to be in tune.
fn ideal_length(scale: Scale, string: String, number: u32) -> Mm {
  units.to_mm(to_float(string.length) * scale.sounding_share(string.open, number))
}

// The board ends along the fan, the overhang beyond the furthest tip of any wire.
fn end_line(design: Design, neck: Neck, frets: [Fret]) -> Line {
  slant = neck.fan_slant(design.scale.sounding_share(0, design.frets))
  var furthest = F64.min_value()
  for placed in frets {
    for piece in placed.pieces {
      slot = slot_for(neck, piece)
      for tip in [slot.start, slot.end] { furthest = max(furthest, Line.through(tip, slant).x) }
    }
  }

  Line { x: furthest + to_float(design.overhang), slant }
}

fn reaches_saddle(end: Line, string: String) -> Bool {
  to_float(string.length) - string.path.distance_to(end) < saddle_clearance
}

fn reaches_front_stop(end: Line, saddle: Saddle) -> Bool {
  stop = saddle.travel()?.start else return false

  // Round to the nanometer, so that float error can't decide a tie.
  to_float(units.to_mm(stop.x - end.at(stop.y).x)) < saddle_clearance
}

// The board's outline, starting at the nut on the first string's side.
pub fn Board.corners(self) -> [Point; 4] {
  first = @neck.border(0)
  last = @neck.border(@neck.strings.size)
  [first.start, first.meet(@end), last.meet(@end), last.start]
}

// The saw cut for a piece of a fret.
pub fn slot_for(neck: Neck, piece: Piece) -> Segment {
  Segment {
    start: neck.border(piece.first).meet(piece.line),
    end: neck.border(piece.end).meet(piece.line),
  }
}

// The wire to cut for a piece, for a maker who measures in `unit`.
pub fn Board.wire(self, piece: Piece, unit: Unit) -> Mm {
  unit.round_up(units.to_mm(slot_for(@neck, piece).length()))
}

pub fn Board.total_wire(self, unit: Unit) -> Mm {
  @frets.sum(placed => placed.pieces.sum(piece => @wire(piece, unit)))
}

// Returns the numbers of the frets that come within a wire's width of the one before, or of the
// nut.
pub fn Board.crowded_frets(self) -> List<Int> {
  var crowded = List<Int>()
  for index in 0..@frets.size {
    if @room_before(index) < crown_width { crowded.push(index + 1) }
  }

  crowded
}

// The least distance from a slot of this fret to the one before it under the same string.
fn Board.room_before(self, index: Int) -> F64 {
  [first_corner, _, _, last_corner] = @corners()
  nut = Segment { start: first_corner, end: last_corner }
  var room = F64.infinity()
  for i in 0..@neck.strings.size {
    slot = slot_for(@neck, @frets[index].piece_under(i))
    before = if index == 0 { nut } else { slot_for(@neck, @frets[index - 1].piece_under(i)) }
    room = min(room, slot.distance_to(before))
  }

  room
}
