// Searches for the best way to line two tracks up: where each begins, and how far the shape turns.
import ./geometry { wrap_angle }
import ./pairing { Costs, Piece, Step, cheapest }
import ./track { Track }

// Even a perfect match is taken to cost this much, so that among near ties the least turn wins.
const least_cost = 0.001

// A change has to save this much to be an improvement, and not a rounding error.
const least_saving = 1e-12

// Polishing seldom helps after two or three rounds.
const polish_rounds = 8

// `stretch_cost` weighs stretching against bending, and `turn_cost` marks down a match that turns
// the whole shape.
pub data Weights { stretch_cost: F64, turn_cost: F64 }

// The steps make one lap of both tracks, beginning at these two stations.
pub data Alignment { from_start: Size, to_start: Size, steps: List<Step> }

// Tries the first station of `from` against every station of `to`, and polishes the best.
pub fn align(from: Track, to: Track, weights: Weights) -> Alignment {
  search = Search { from, to, weights }
  lap = Step { from: from.size, to: to.size }
  var starts =
    List.filled_by(to.size, to_start => Alignment { from_start: 0, to_start, steps: [lap] })

  // Starts that turn least are likeliest to win, and an early winner cuts the others short.
  starts.sort_by(start => wrap_angle(start.mean_turn(from, to)).abs())
  var best = Scored { alignment: starts[0], score: F64.infinity() }
  for start in starts {
    _ = search.try_to_beat(edit best, start, start.mean_turn(from, to))
  }

  // The start was forced and the turn was a guess. So begin again halfway round, where the match
  // was free, with the turn that it really has.
  for _ in 0..polish_rounds {
    moved = search.restarted_halfway(best.alignment)
    start = Alignment { ..moved, steps: [lap] }
    if not search.try_to_beat(edit best, start, moved.mean_turn(from, to)) { break }
  }

  best.alignment
}

type Search { from: read Track, to: read Track, weights: Weights }

data Scored { alignment: Alignment, score: F64 }

// Finds the cheapest pairing within each step of `rough`, and keeps the result if it beats the
// best.
fn Search.try_to_beat(self, edit best: Scored, rough: Alignment, turn: F64) -> Bool {
  costs = Costs { turn, stretch_cost: @weights.stretch_cost }
  limit = best.score / @handicap(turn) - least_cost
  var steps = List<Step>(), cost = 0.0, i = rough.from_start, j = rough.to_start
  for section in rough.steps {
    (from, to) = (@from.pieces[i..i + section.from], @to.pieces[j..j + section.to])
    pairing = cheapest(from, to, costs, limit - cost) else return false
    steps.extend(pairing.steps)
    cost += pairing.cost
    (i, j) = (i + section.from, j + section.to)
  }

  // What the guess at the turn was out by was counted as bending, so it's taken back.
  alignment = Alignment { ..rough, steps }
  true_turn = alignment.mean_turn(@from, @to)
  score = (cost - (true_turn - turn).powi(2) + least_cost) * @handicap(true_turn)
  is_better = score < best.score - least_saving
  if is_better { best = Scored { alignment, score } }
  is_better
}

// The handicap multiplies the cost. So a shape turns all the way to match a copy of itself, but
// doesn't spin to match an unlike shape a little better.
fn Search.handicap(self, turn: F64) -> F64 { 1.0 + @weights.turn_cost * wrap_angle(turn).powi(2) }

// Returns the mean change of heading, which is the turn that leaves the least bending.
pub fn Alignment.mean_turn(self, from: Track, to: Track) -> F64 {
  var turn = 0.0, i = @from_start, j = @to_start
  for step in @steps {
    (a, b) = (joined(from.pieces[i..i + step.from]), joined(to.pieces[j..j + step.to]))
    turn += (b.heading - a.heading) * (a.length + b.length) / 2.0
    (i, j) = (i + step.from, j + step.to)
  }

  turn
}

fn joined(pieces: [Piece]) -> Piece {
  length = pieces.sum(piece => piece.length)
  if length == 0.0 { return pieces[pieces.size - 1] }
  Piece { length, heading: pieces.sum(piece => piece.length * piece.heading) / length }
}

// Returns the same matches, listed from the middle.
fn Search.restarted_halfway(self, alignment: Alignment) -> Alignment {
  half = alignment.steps.size / 2
  (early, late) = (alignment.steps[..half], alignment.steps[half..])
  Alignment {
    from_start: (alignment.from_start + early.sum(step => step.from)) % @from.size,
    to_start: (alignment.to_start + early.sum(step => step.to)) % @to.size,
    steps: late + early,
  }
}
