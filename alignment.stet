// Searches for the best way to line two tracks up: where each begins, and how far the shape turns.
import math { pi }
import ./geometry { wrap_angle }
import ./pairing { Costs, Piece, Step, cheapest, step_cost }
import ./track { Track }

// Even a perfect match is taken to cost this much, so that among near ties the least turn wins.
const least_cost = 0.01

// A change has to save this much to be an improvement, and not a rounding error.
const least_saving = 1e-12

// Polishing seldom helps after two or three rounds.
const polish_rounds = 8

// morph.Options says what these mean.
pub data Weights { stretch_cost: F64, crease_cost: F64, turn_cost: F64 }

// The steps make one lap of both tracks, beginning at these two stations.
pub data Alignment { from_start: Size, to_start: Size, steps: List<Step> }

// Returns the best alignment that's found. It matches the tracks' fixed stations with each other.
// If there are none, it passes over any alignment that turns by more than `most_turn`.
pub fn align(from: Track, to: Track, weights: Weights, most_turn: F64? = none) -> Alignment {
  require from.fixed.size == to.fixed.size

  search = Search { from, to, weights, most_turn }
  best = if from.fixed.is_empty() { search.best_free() } else { search.best_pinned() }

  // The seam stays where it unwinds a loop. Otherwise it goes where two corners meet, so that it
  // doesn't hold back what's evened out.
  if search.unwinds() { return search.evened(best) }
  search.evened(search.restarted(best, search.joints(best).first() else 0))
}

type Search { from: read Track, to: read Track, weights: Weights, most_turn: F64? = none }

data Scored { alignment: Alignment, score: F64 }

// Returns whether one track has loops that the other lacks. They're unwound at the seam.
fn Search.unwinds(self) -> Bool { (@from.total_turn() - @to.total_turn()).abs() > pi }

// Returns the starts to try. The first station of `from` against every station of `to` will do,
// unless the seam has to be at a loop. Then they're the pairs of stations that look best over an
// even lap.
fn Search.starts(self, lap: Step) -> List<Alignment> {
  if not @unwinds() {
    return List.filled_by(@to.size, to_start => Alignment { from_start: 0, to_start, steps: [lap] })
  }

  all = List.filled_by(@from.size * @to.size, k => {
    alignment = Alignment { from_start: k / @to.size, to_start: k % @to.size, steps: [lap] }
    strain = alignment.strain(@from, @to, @weights)
    Scored { alignment, score: (strain + @floor()) * @handicap(alignment.mean_turn(@from, @to)) }
  })

  all.sorted_by(each => each.score)[..@to.size].map(each => each.alignment)
}

// Tries each start, and polishes the best.
fn Search.best_free(self) -> Alignment {
  lap = Step { from: @from.size, to: @to.size }

  // Starts that turn least are likeliest to win, and an early winner cuts the others short.
  starts = @starts(lap).sorted_by(start => wrap_angle(start.mean_turn(@from, @to)).abs())
  var best = Scored { alignment: starts[0], score: F64.infinity() }
  for start in starts {
    _ = @try_to_beat(edit best, start, start.mean_turn(@from, @to))
  }

  // The start was forced and the turn was a guess. So begin again halfway round, where the match
  // was free, with the turn that it really has.
  for _ in 0..polish_rounds {
    moved = @restarted(best.alignment, best.alignment.steps.size / 2)
    start = Alignment { ..moved, steps: [lap] }
    if not @try_to_beat(edit best, start, moved.mean_turn(@from, @to)) { break }
  }

  best.alignment
}

// Pins settle the start, and cut the lap into sections. Only the turn is left to polish.
fn Search.best_pinned(self) -> Alignment {
  (from_ends, to_ends) = (@from.fixed + [@from.size], @to.fixed + [@to.size])
  sections = List.filled_by(@from.fixed.size, k => Step {
    from: from_ends[k + 1] - from_ends[k],
    to: to_ends[k + 1] - to_ends[k],
  })

  rough = Alignment { from_start: 0, to_start: 0, steps: sections }
  var best = Scored { alignment: rough, score: F64.infinity() }
  for _ in 0..=polish_rounds {
    if not @try_to_beat(edit best, rough, best.alignment.mean_turn(@from, @to)) { break }
  }

  best.alignment
}

// Finds the cheapest pairing within each step of `rough`, and keeps the result if it beats the
// best.
fn Search.try_to_beat(self, edit best: Scored, rough: Alignment, turn: F64) -> Bool {
  costs = @costs(turn)
  limit = best.score / @handicap(turn) - @floor()
  var steps = List<Step>(), cost = 0.0, i = rough.from_start, j = rough.to_start
  for section in rough.steps {
    (from, to) = (@from.pieces[i..i + section.from], @to.pieces[j..j + section.to])
    pairing = cheapest(from, to, costs, limit - cost) else return false
    steps.extend(pairing.steps)
    cost += pairing.cost
    (i, j) = (i + section.from, j + section.to)
  }

  alignment = Alignment { ..rough, steps }
  true_turn = alignment.mean_turn(@from, @to)
  if @most_turn is some(most) and wrap_angle(true_turn).abs() > most { return false }

  // What the guess at the turn was out by was counted as bending, so it's taken back.
  score = (cost - (true_turn - turn).powi(2) + @floor()) * @handicap(true_turn)
  is_better = score < best.score - least_saving
  if is_better { best = Scored { alignment, score } }
  is_better
}

// Flaws widen the near ties, or a symmetrical shape would spin to match one flaw with another.
fn Search.floor(self) -> F64 { least_cost + @weights.crease_cost * @from.doubt * @to.doubt }

// Flattening every crease of both tracks costs `crease_cost`, however many there are.
fn Search.costs(self, turn: F64) -> Costs {
  creases = creases_in(@from) + creases_in(@to)
  crease_cost = if creases > 0.0 { @weights.crease_cost / creases } else { 0.0 }
  Costs { turn, stretch_cost: @weights.stretch_cost, crease_cost }
}

fn creases_in(track: Track) -> F64 {
  track.pieces[..track.size].sum(piece => piece.crease.powi(2))
}

// The handicap multiplies the cost. So a shape turns all the way to match a copy of itself, but
// doesn't spin to match an unlike shape a little better.
fn Search.handicap(self, turn: F64) -> F64 { 1.0 + @weights.turn_cost * wrap_angle(turn).powi(2) }

// Returns the mean change of heading, which is the turn that leaves the least bending.
pub fn Alignment.mean_turn(self, from: Track, to: Track) -> F64 {
  var turn = 0.0, i = @from_start, j = @to_start
  for step in @steps {
    (a, b) = (joined(from.pieces[i..i + step.from]), joined(to.pieces[j..j + step.to]))
    turn += (b.heading - a.heading) * (a.length + b.length) / 2.0
    (i, j) = (i + step.from, j + step.to)
  }

  turn
}

// Returns the cost of stretching and bending, without that of the creases.
pub fn Alignment.strain(self, from: Track, to: Track, weights: Weights) -> F64 {
  costs = Search { from, to, weights }.costs(@mean_turn(from, to))
  total_cost(from.pieces[@from_start..], to.pieces[@to_start..], @steps, costs)
}

fn joined(pieces: [Piece]) -> Piece {
  length = pieces.sum(piece => piece.length)
  if length == 0.0 { return pieces[pieces.size - 1] }
  Piece { length, heading: pieces.sum(piece => piece.length * piece.heading) / length }
}

// Returns the same matches, listed from another step.
fn Search.restarted(self, alignment: Alignment, first: Size) -> Alignment {
  (early, late) = (alignment.steps[..first], alignment.steps[first..])
  skipped = merged(early)
  Alignment {
    from_start: (alignment.from_start + skipped.from) % @from.size,
    to_start: (alignment.to_start + skipped.to) % @to.size,
    steps: late + early,
  }
}

fn merged(steps: [Step]) -> Step {
  Step { from: steps.sum(step => step.from), to: steps.sum(step => step.to) }
}

// Returns the index of each step that begins at a corner of both outlines.
fn Search.joints(self, alignment: Alignment) -> List<Size> {
  var joints = List<Size>(), i = alignment.from_start, j = alignment.to_start
  for index, step in alignment.steps {
    if @from.stations[i].is_corner and @to.stations[j].is_corner { joints.push(index) }
    (i, j) = (i + step.from, j + step.to)
  }

  joints
}

// The search can only stretch by whole pieces, which would make a symmetrical morph lopsided. So
// the steps from one joint to the next become a single even step, wherever that costs no more.
fn Search.evened(self, alignment: Alignment) -> Alignment {
  costs = @costs(alignment.mean_turn(@from, @to))
  ends = @joints(alignment).filter(index => index > 0) + [alignment.steps.size]
  var steps = List<Step>(), begin: Size = 0, i = alignment.from_start, j = alignment.to_start
  for end in ends {
    uneven = alignment.steps[begin..end]
    even = merged(uneven)
    (from, to) = (@from.pieces[i..i + even.from], @to.pieces[j..j + even.to])
    if step_cost(from, to, costs) <= total_cost(from, to, uneven, costs) {
      steps.push(even)
    } else {
      steps.extend(uneven)
    }

    (begin, i, j) = (end, i + even.from, j + even.to)
  }

  Alignment { ..alignment, steps }
}

fn total_cost(from: [Piece], to: [Piece], steps: [Step], costs: Costs) -> F64 {
  var cost = 0.0, i = 0, j = 0
  for step in steps {
    cost += step_cost(from[i..i + step.from], to[j..j + step.to], costs)
    (i, j) = (i + step.from, j + step.to)
  }

  cost
}
