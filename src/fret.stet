// Decides whether a row of notes gets one straight fret, or a fret that's split into pieces.
// `fit` only proposes lines. One is accepted here if it keeps all of its strings in tune, and is
// within their leeway.
import ./fit { Target }
import ./lean
import ./neck { Neck, String }
import ./plane { Line }
import ./units { Cents, Length, Tolerance, pitch_error, to_float }

// A fret's position on one string, as the length that it leaves sounding.
pub data Stop { ideal: Length, actual: Length }

pub fn Stop.error(self) -> Cents { pitch_error(@ideal, @actual) }

// A straight wire under the strings from `first` up to, but not including, `end`.
pub data Piece { first: Size, end: Size, line: Line }

pub data Fret { stops: List<Stop>, pieces: List<Piece> }

pub fn Fret.is_split(self) -> Bool { @pieces.size > 1 }

pub fn Fret.worst_error(self) -> Cents {
  // Some string is this sharp or flat, and none is more so.
  claim any stop in @stops { stop.error().abs() == result }
  claim every stop in @stops { stop.error().abs() <= result }

  @stops.map(stop => stop.error().abs()).max() else panic("a fret stops at least two strings")
}

pub fn Fret.piece_under(self, string: Int) -> Piece {
  @pieces.first_where(piece => string < piece.end) else panic("each string has a wire")
}

// Each note of the row has exactly one stop, which is within the tolerance.
pub spec fn in_tune(stops: [Stop], row: [Target], tolerance: Tolerance) -> Bool {
  stops.size == row.size and every i in 0..row.size {
    stops[i].ideal == row[i].ideal and stops[i].error().abs() <= tolerance
  }
}

// Each of `count` strings has exactly one wire under it. No wire is under none of them or goes past
// the last, and the wires are in order, each starting where the one before ends.
pub spec fn one_wire_each(pieces: [Piece], count: Int) -> Bool {
  every i in 0..count { wires_under(pieces, i) == 1 }
    and every piece in pieces { piece.first < piece.end <= count }
    and every k in 1..pieces.size { pieces[k].first == pieces[k - 1].end }
}

spec fn wires_under(pieces: [Piece], string: Int) -> Int {
  pieces.count(piece => piece.first <= string < piece.end)
}

// Each stop is where the line of the piece under it crosses its string.
spec fn on_their_wires(stops: [Stop], pieces: [Piece], row: [Target]) -> Bool {
  every piece in pieces {
    piece.end <= stops.size <= row.size
      and every i in piece.first..piece.end { is_on(stops[i], piece.line, row[i].string) }
  }
}

pub spec fn is_on(stop: Stop, line: Line, string: String) -> Bool {
  units.to_mm(string.path.distance_to(line)) + stop.actual == string.length
}

// Each wire is within the leeway of each string over it.
spec fn held_back(pieces: [Piece], row: [Target]) -> Bool {
  every piece in pieces {
    piece.end <= row.size and every i in piece.first..piece.end { row[i].leeway.holds(piece.line) }
  }
}

// All that's asked of any fret, however it's split.
spec fn plays_row(fret: Fret, row: [Target], tolerance: Tolerance) -> Bool {
  in_tune(fret.stops, row, tolerance)
    and one_wire_each(fret.pieces, row.size)
    and on_their_wires(fret.stops, fret.pieces, row)
    and held_back(fret.pieces, row)
}

// Uses as few pieces as it can. Of the ways to do that whose worst error is least, it takes the one
// that leans least from the fan.
pub fn place(neck: Neck, row: [Target], tolerance: Tolerance) -> Fret {
  claim plays_row(result, row, tolerance)

  var best = fewest_pieces(neck, row, tolerance)
  while best.is_split() {
    tighter = Tolerance.of(best.worst_error() - 0.001) else break
    other = fewest_pieces(neck, row, tighter)
    if other.pieces.size > best.pieces.size { break }
    best = other
  }

  if best.is_split() { follow_fan(neck, row, tolerance, best) } else { best }
}

// Moves the splits of `longest`, whose pieces are each as long as they can be for its worst error.
fn follow_fan(neck: Neck, row: [Target], tolerance: Tolerance, longest: Fret) -> Fret {
  // It never adds a piece, or raises the worst error.
  claim result.pieces.size <= longest.pieces.size
  claim every stop in result.stops { stop.error().abs() <= longest.worst_error() }

  claim plays_row(result, row, tolerance)

  worst = longest.worst_error()
  sizes = lean.least_split(row.size, longest.pieces.map(piece => piece.first), (first, end) => {
    run = try run_no_worse_than(worst, neck, row[first..end], tolerance)
    lean.from_fan(run.line, row[first..end])
  })

  moved = join_runs(row, (rest, index) => {
    run_no_worse_than(worst, neck, rest[..sizes[index]], tolerance)
      else panic("the search tried each of its pieces")
  })

  prove every stop in moved.stops { stop.error().abs() <= tolerance }
  moved
}

// A line that suits some strings suits any part of them, so it's never worse to take a longer
// piece.
fn fewest_pieces(neck: Neck, row: [Target], tolerance: Tolerance) -> Fret {
  claim plays_row(result, row, tolerance)

  join_runs(row, (rest, _) => longest_run(neck, rest, tolerance))
}

// Builds a fret a piece at a time. `next_run` is given the rest of the row and the piece's index,
// and takes one or more strings from the start of that rest.
fn join_runs(row: [Target], next_run: fn([Target], Int) -> Run) -> Fret {
  var stops = List<Stop>(), pieces = List<Piece>()
  while stops.size < row.size {
    // The pieces so far make a whole fret for the strings so far.
    invariant one_wire_each(pieces, stops.size) and on_their_wires(stops, pieces, row)

    first = stops.size
    run = next_run(row[first..], pieces.size)
    stops.extend(run.stops)
    pieces.push(Piece { first, end: stops.size, line: run.line })
  }

  Fret { stops, pieces }
}

// Neighboring strings that share a line.
data Run { line: Line, stops: List<Stop> }

spec fn on_its_line(run: Run, row: [Target]) -> Bool {
  run.stops.size <= row.size
    and every i in 0..run.stops.size { is_on(run.stops[i], run.line, row[i].string) }
}

// Takes as many strings as can share a line, from the start of `row`.
fn longest_run(neck: Neck, row: [Target], tolerance: Tolerance) -> Run {
  require row.size > 0
  claim 1 <= result.stops.size <= row.size
  claim in_tune(result.stops, row[..result.stops.size], tolerance)
  claim on_its_line(result, row)
  claim every i in 0..result.stops.size { row[i].leeway.holds(result.line) }

  // Most frets are straight, so try that first.
  if row.size >= 2 and shared_run(neck, row, tolerance) is some(whole) { return whole }

  var run = lone_run(row[0])
  for size in 2..row.size { run = shared_run(neck, row[..size], tolerance) else break }

  run
}

// The lone or shared run for all of `row`, or none if it would leave an error above `worst`. It's
// fitted for `tolerance`, so that any run that's been found before is found again.
fn run_no_worse_than(worst: Cents, neck: Neck, row: [Target], tolerance: Tolerance) -> Run? {
  require row.size > 0
  claim if result is some(run) { in_tune(run.stops, row, tolerance) and on_its_line(run, row) }
  claim if result is some(run) {
    every target in row { target.leeway.holds(run.line) }
      and every stop in run.stops { stop.error().abs() <= worst }
  }

  run = if row is [lone] { lone_run(lone) } else { try shared_run(neck, row, tolerance) }
  if run.stops.all(stop => stop.error().abs() <= worst) { run } else { none }
}

// A string with a wire of its own is exactly in tune.
fn lone_run(target: Target) -> Run {
  line = target.leeway.own

  // It's the line that gets sawn, so measure it like any other.
  exact = Stop { ideal: target.ideal, actual: target.ideal }
  if stop_on(line, target) != exact { panic("a line through a string's point crosses it there") }
  Run { line, stops: [exact] }
}

// The best playable line for two or more strings to share, or none if it leaves one out of tune.
fn shared_run(neck: Neck, row: [Target], tolerance: Tolerance) -> Run? {
  require row.size >= 2
  claim if result is some(run) { in_tune(run.stops, row, tolerance) and on_its_line(run, row) }
  claim if result is some(run) {
    every target in row { target.leeway.holds(run.line) }
  }

  // Errors are rounded, so a line that's a hair over the tolerance may still do.
  line = try fit.best_line(row, neck.max_slant(), max_error: to_float(tolerance) + 0.01)
  var stops = List<Stop>()
  for target in row {
    stop = try stop_on(line, target)
    if stop.error().abs() > tolerance or not target.leeway.allows(line) { return none }
    stops.push(stop)
  }

  Run { line, stops }
}

// Returns none if the line passes beyond the saddle.
fn stop_on(line: Line, target: Target) -> Stop? {
  from_nut = units.to_mm(target.string.path.distance_to(line))
  Stop { ideal: target.ideal, actual: try Length.of(target.string.length - from_nut) }
}
