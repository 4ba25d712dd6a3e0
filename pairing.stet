// Pairs two runs of straight pieces with the least stretching and bending, by dynamic programming.

// The length is a share of its outline's perimeter, so a change of size alone costs nothing.
// `crease` is the turn at the piece's start.
pub data Piece { length: F64, heading: F64, crease: F64 = 0.0 }

// Takes the next few pieces from each run, and matches them in proportion to their lengths.
pub data Step { from: Size, to: Size }

pub data Pairing { steps: List<Step>, cost: F64 }

// `turn` is the angle that the shape turns through as a whole, which isn't bending. The other two
// weigh stretching, and changes to the creases, against bending.
pub data Costs { turn: F64, stretch_cost: F64, crease_cost: F64 }

// Returns the cheapest series of steps that uses up both runs, or none if it would cost `limit` or
// more. Each step has a single piece on at least one side. A low limit saves most of the work.
pub fn cheapest(from: [Piece], to: [Piece], costs: Costs, limit: F64) -> Pairing? {
  require from.size >= 1, to.size >= 1

  (from_left, to_left) = (lengths_left(from), lengths_left(to))
  width = to.size + 1

  // Cell i * width + j has the best way found to pair the first i pieces with the first j.
  var cells = List.filled((from.size + 1) * width, Cell { cost: limit, previous: 0 })
  cells[0].cost = 0.0
  for i in 0..from.size {
    for j in 0..to.size {
      here = i * width + j

      // What's left has to stretch at least as much as it would if it stretched evenly.
      spent = cells[here].cost
      if spent >= limit or spent + costs.stretch_cost * stretch(from_left[i], to_left[j]) >= limit {
        continue
      }

      fan = Fan { origin: here, stride: 1, costs, limit }
      ahead = Piece { ..from[i], heading: from[i].heading + costs.turn }
      fan.try_runs(edit cells, here + width + 1, ahead, to[j..])
      behind = Piece { ..to[j], heading: to[j].heading - costs.turn }
      Fan { ..fan, stride: width }.try_runs(edit cells, here + width + 1, behind, from[i..])
    }
  }

  cost = cells[cells.size - 1].cost
  if cost < limit { Pairing { steps: trace_back(cells, width), cost } } else { none }
}

// Returns the cost of one step that takes all of both runs, however many pieces each has. It leaves
// out the creases, which don't depend on how the runs are stretched.
pub fn step_cost(from: [Piece], to: [Piece], costs: Costs) -> F64 {
  (from_ends, to_ends) = (ends_of(from), ends_of(to))
  var mean_square = 0.0, done = 0.0, i = 0, j = 0
  while i < from.size and j < to.size {
    end = min(from_ends[i], to_ends[j])
    mean_square += (end - done) * (to[j].heading - from[i].heading - costs.turn).powi(2)
    done = end
    if from_ends[i] <= to_ends[j] { i += 1 } else { j += 1 }
  }

  (a, b) = (from.sum(piece => piece.length), to.sum(piece => piece.length))
  costs.stretch_cost * stretch(a, b) + mean_square * (a + b) / 2.0
}

// Returns the share of a run that's done at the end of each piece.
fn ends_of(run: [Piece]) -> List<F64> {
  left = lengths_left(run)
  left[1..].map(rest => if left[0] > 0.0 { 1.0 - rest / left[0] } else { 1.0 })
}

// Returns the work of changing one length to another. It's the same if the two are swapped, and
// doesn't change if both are cut into equal parts.
fn stretch(a: F64, b: F64) -> F64 {
  if a + b > 0.0 { (a - b) * (a - b) / (a + b) } else { 0.0 }
}

data Cell { cost: F64, previous: Size }

// The steps from one cell that pair a single piece with a longer and longer run. Their cells are
// `stride` apart.
data Fan { origin: Size, stride: Size, costs: Costs, limit: F64 }

fn Fan.try_runs(self, edit cells: [Cell], first_cell: Size, single: Piece, run: [Piece]) {
  var spent = cells[@origin].cost, length = 0.0, bent = 0.0
  for k, piece in run {
    // Only the run's first crease meets the single piece's. The others have to be flattened.
    change = if k == 0 { piece.crease - single.crease } else { piece.crease }
    spent += @costs.crease_cost * change * change

    angle = piece.heading - single.heading
    length += piece.length
    bent += piece.length * angle * angle

    // Bending is the mean square of the change in heading, times the mean of the two lengths.
    mean_square = if length > 0.0 { bent / length } else { angle * angle }
    cost = spent
      + @costs.stretch_cost * stretch(single.length, length)
      + mean_square * (single.length + length) / 2.0

    edit cell = cells[first_cell + k * @stride]
    if cost < cell.cost { cell = Cell { cost, previous: @origin } }

    // No longer run can cost less than this.
    least_stretch = if length > single.length { stretch(single.length, length) } else { 0.0 }
    if spent + @costs.stretch_cost * least_stretch + bent / 2.0 >= @limit { return }
  }
}

fn lengths_left(pieces: [Piece]) -> List<F64> {
  var left = List.filled(pieces.size + 1, 0.0)
  for k, piece in reverse pieces { left[k] = left[k + 1] + piece.length }
  left
}

fn trace_back(cells: [Cell], width: Size) -> List<Step> {
  var steps = List<Step>(), at = cells.size - 1
  while at > 0 {
    previous = cells[at].previous
    steps.push(Step { from: at / width - previous / width, to: at % width - previous % width })
    at = previous
  }

  steps.reverse()
  steps
}
