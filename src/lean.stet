// Chooses among equally good splits of a fret, by how far their pieces lean from the fan.
import ./fit { Target }
import ./plane { Line }

// The greatest angle between a piece and the own place of any string over it, in whole degrees.
pub fn from_fan(piece: Line, row: [Target]) -> Int {
  angle = row.map(target => (piece.degrees() - target.leeway.own.degrees()).abs()).max()
    else panic("a piece has a string")

  // A line is only fitted to a few millionths of a degree, which mustn't decide where a half goes.
  angle.round_to(4).round().to_int() else panic("an angle is finite")
}

// A split of the strings from `first` to the last. `lean` is its pieces' total.
data Tail { first: Int, sizes: List<Int>, lean: Int }

// Splits `count` strings so that the pieces' leans add up to the least, and returns how many each
// takes. In a tie, each piece in turn takes as many as it can.
//
// `latest_starts` has each piece's first string, in the split whose pieces are each as long as can
// be. `lean_of(first, end)` is none if those strings can't share a piece.
pub fn least_split(count: Int, latest_starts: [Int], lean_of: fn(Int, Int) -> Int?) -> List<Int> {
  claim result.size == latest_starts.size

  // Working back from the last piece, keep the best tail from each string where it could start.
  // They're in order of that string, latest first.
  var tails: List<Tail> = [Tail { first: count, sizes: [], lean: 0 }]
  for at, latest in reverse latest_starts {
    invariant every tail in tails { tail.sizes.size == latest_starts.size - at }

    var longer = List<Tail>()
    for first in reverse 0..=latest {
      options = tails.filter_map(rest => {
        if rest.first <= first { return none }
        lean = try lean_of(first, rest.first)
        Tail { first, sizes: [rest.first - first] + rest.sizes, lean: lean + rest.lean }
      })

      // If no piece can start here, one that starts earlier would only have more strings to suit.
      longer.push(options.min_by(tail => tail.lean) else break)
    }

    tails = longer
  }

  tails[0].sizes
}
