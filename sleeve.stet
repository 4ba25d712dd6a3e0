// Measures the gap between two outlines, without trying every pair of edges.
//
// A *sleeve* is all that's within some radius of a straight axis, and holds a run of edges. It lies
// along its run, since an upright box round a long, slanting tooth would rule out little.
import ./geometry { Bounds, Point, nearest_on, separates }

// A gap is measured to within this share of itself, and is never overstated.
const tolerance = 0.05

// `start` and `end` are two of the run's corners.
data Sleeve { start: Point, end: Point, radius: F64 = 0.0 }

fn Sleeve.joined(self, other: Sleeve) -> Sleeve {
  ends = [@start, @end, other.start, other.end]
  var axis = Sleeve { start: @start, end: @end }
  for k in 2..4 {
    for j in 0..k {
      if (ends[k] - ends[j]).length_squared() > (axis.end - axis.start).length_squared() {
        axis = Sleeve { start: ends[j], end: ends[k] }
      }
    }
  }

  Sleeve { ..axis, radius: max(axis.radius_to_hold(self), axis.radius_to_hold(other)) }
}

fn Sleeve.radius_to_hold(self, other: Sleeve) -> F64 {
  max(@square_to(other.start), @square_to(other.end)).sqrt() + other.radius
}

// Returns the square of a point's distance from the axis.
fn Sleeve.square_to(self, point: Point) -> F64 {
  (nearest_on(@start, @end, point) - point).length_squared()
}

fn Sleeve.gap_to(self, other: Sleeve) -> F64 { @distance_to(other) - @radius - other.radius }

fn Sleeve.farthest_from(self, other: Sleeve) -> F64 {
  var square = 0.0
  for way in [other.start - @start, other.start - @end, other.end - @start, other.end - @end] {
    square = max(square, way.length_squared())
  }

  square.sqrt() + @radius + other.radius
}

// Returns the distance between two axes.
fn Sleeve.distance_to(self, other: Sleeve) -> F64 {
  if @crosses(other) { return 0.0 }
  theirs = min(@square_to(other.start), @square_to(other.end))
  min(theirs, min(other.square_to(@start), other.square_to(@end))).sqrt()
}

// Without their bounds, rounding could make two axes on one line seem to cross.
fn Sleeve.crosses(self, other: Sleeve) -> Bool {
  separates(@start, @end, other.start, other.end)
    and separates(other.start, other.end, @start, @end)
    and Bounds.new([@start, @end]).meets(Bounds.new([other.start, other.end]))
}

// `tree` has an outline's sleeves. Item k holds the items 2k and 2k + 1, and the second half hold
// an edge each.
pub type Sleeves { tree: List<Sleeve> }

// The corners should be in units that keep their squares from overflowing.
pub fn Sleeves.new(corners: [Point]) -> Sleeves {
  require corners.size >= 1

  count = corners.size
  var tree = List.filled(2 * count, Sleeve { start: corners[count - 1], end: corners[0] })
  for k in 1..count {
    tree[count + k - 1] = Sleeve { start: corners[k - 1], end: corners[k] }
  }

  for k in reverse 1..count { tree[k] = tree[2 * k].joined(tree[2 * k + 1]) }
  Sleeves { tree }
}

// Returns the least distance between two outlines, or 0 if it may be under `floor`.
pub fn Sleeves.gap_to(self, other: Sleeves, floor: F64) -> F64 {
  var least = F64.infinity(), pending: List<(Int, Int)> = [(1, 1)]
  while pending.pop() is some((own, theirs)) {
    (a, b) = (@tree[own], other.tree[theirs])
    gap = a.gap_to(b)
    if gap >= least { continue }
    if 2.0 * (a.radius + b.radius) <= tolerance * max(gap, floor) {
      if gap < floor { return 0.0 }
      least = gap
    } else if a.radius >= b.radius {
      pending.extend([(2 * own, theirs), (2 * own + 1, theirs)])
    } else {
      pending.extend([(own, 2 * theirs), (own, 2 * theirs + 1)])
    }
  }

  least
}

// An outline whose corners each move in a straight line. `moves` has the sleeves round those moves.
pub type Drift { places: read Sleeves, moves: Sleeves }

pub fn Drift.new(places: Sleeves, moves: [Point]) -> Drift {
  require 2 * moves.size == places.tree.size

  Drift { places, moves: Sleeves.new(moves) }
}

// Returns whether two outlines are sure not to meet, since no two of their runs close in by as much
// as the gap between them. Runs that move together can go a long way without that.
pub fn Drift.stays_clear_of(self, other: Drift) -> Bool {
  var pending: List<(Int, Int)> = [(1, 1)]
  while pending.pop() is some((own, theirs)) {
    (a, b) = (@places.tree[own], other.places.tree[theirs])
    (a_moves, b_moves) = (@moves.tree[own], other.moves.tree[theirs])
    if a_moves.farthest_from(b_moves) < a.gap_to(b) { continue }

    // A close call isn't worth following down to single edges.
    if 2.0 * a_moves.gap_to(b_moves) > a.distance_to(b) + a.radius + b.radius { return false }
    if @places.can_split(own) and (own <= theirs or not other.places.can_split(theirs)) {
      pending.extend([(2 * own, theirs), (2 * own + 1, theirs)])
    } else if other.places.can_split(theirs) {
      pending.extend([(own, 2 * theirs), (own, 2 * theirs + 1)])
    } else {
      return false
    }
  }

  true
}

fn Sleeves.can_split(self, item: Int) -> Bool { 2 * item < @tree.size }
