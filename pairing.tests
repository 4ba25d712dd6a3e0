const costs = Costs { turn: 0.5, stretch_cost: 0.7, crease_cost: 0.1 }

fn pieces(pairs: [(F64, F64)]) -> List<Piece> {
  pairs.map(((length, heading)) => Piece { length, heading })
}

test "a piece that was cut in two is paired with its halves, at no cost" {
  whole = pieces([(0.5, 0.0), (0.5, 2.0)])
  cut = pieces([(0.25, 0.5), (0.25, 0.5), (0.5, 2.5)])
  expect cheapest(whole, cut, costs, 1.0)
    == Pairing { steps: [Step { from: 1, to: 2 }, Step { from: 1, to: 1 }], cost: 0.0 }
}

test "a step with several pieces on both sides bends only where their headings differ" {
  (from, to) = (pieces([(0.25, 0.0), (0.75, 2.0)]), pieces([(0.5, 0.5), (0.5, 2.5)]))
  expect step_cost(from, to, costs) == 0.25 * 2.0 * 2.0
}

test "pieces with no length can be paired" {
  expect cheapest(pieces([(0.0, 0.0)]), pieces([(0.0, 1.0)]), costs, 1.0)?.cost == 0.0
}

// The model cuts the single piece to match each of the run's, and adds up the work on each part.
fn model_step_cost(from: [Piece], to: [Piece]) -> F64 {
  (from_length, to_length) = (from.sum(piece => piece.length), to.sum(piece => piece.length))
  var work = 0.0
  for a in from {
    for b in to {
      share = a.length / from_length * b.length / to_length
      (before, after) = (share * from_length, share * to_length)
      work += costs.stretch_cost * (after - before).powi(2) / (before + after)
      work += (b.heading - a.heading - costs.turn).powi(2) * (before + after) / 2.0
    }
  }

  work
}

// The first creases meet, and every other is matched with a straight line.
fn model_crease_cost(from: [Piece], to: [Piece]) -> F64 {
  flattened = (from[1..] + to[1..]).sum(piece => piece.crease.powi(2))
  costs.crease_cost * ((from[0].crease - to[0].crease).powi(2) + flattened)
}

// Tries every series of steps.
fn model_least_cost(from: [Piece], to: [Piece]) -> F64 {
  if from.is_empty() and to.is_empty() { return 0.0 }
  var least = F64.infinity()
  for i in 1..=from.size {
    for j in 1..=to.size {
      if i > 1 and j > 1 { continue }
      first = model_step_cost(from[..i], to[..j]) + model_crease_cost(from[..i], to[..j])
      least = min(least, first + model_least_cost(from[i..], to[j..]))
    }
  }

  least
}

type Count = Int where 1 <= it <= 6

fn drawn_pieces(drawn: [(u8, u8)]) -> List<Piece> {
  drawn.map(((length, heading)) => Piece {
    length: (F64(length % 16) + 1.0) / 40.0,
    heading: F64(heading % 16) / 5.0,
    crease: F64((Int(length) + Int(heading)) % 5) - 2.0,
  })
}

test "it finds the cheapest of all pairings, under any limit that allows it" (
  drawn_from: [(u8, u8); 6],
  drawn_to: [(u8, u8); 6],
  from_count: Count,
  to_count: Count,
) {
  (from, to) = (drawn_pieces(drawn_from[..from_count]), drawn_pieces(drawn_to[..to_count]))
  least = model_least_cost(from, to)
  expect cheapest(from, to, costs, least - 1e-9) is none

  for limit in [least + 1e-9, F64.infinity()] {
    found = cheapest(from, to, costs, limit) else panic("no pairing was found")
    var i = 0, j = 0, cost = 0.0
    for step in found.steps {
      (from_run, to_run) = (from[i..i + step.from], to[j..j + step.to])
      expect step_cost(from_run, to_run, costs).is_near(model_step_cost(from_run, to_run), 1e-12)
      cost += model_step_cost(from_run, to_run) + model_crease_cost(from_run, to_run)
      (i, j) = (i + step.from, j + step.to)
    }

    expect i == from.size and j == to.size
    expect cost.is_near(least, 1e-12) and found.cost.is_near(least, 1e-12)
  }
}
