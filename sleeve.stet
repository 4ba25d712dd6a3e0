// Measures the gap between two outlines, without trying every pair of edges.
//
// A *sleeve* is all that's within some radius of a straight axis, and holds a run of edges. It lies
// along its run, since an upright box round a long, slanting tooth would rule out little.
import ./geometry { Bounds, Point, nearest_on }

// A gap is measured to within this share of itself, and is never overstated.
const tolerance = 0.05

// `start` and `end` are two of the run's corners.
data Sleeve { start: Point, end: Point, radius: F64 = 0.0 }

fn Sleeve.joined(self, other: Sleeve) -> Sleeve {
  ends = [@start, @end, other.start, other.end]
  var axis = Sleeve { start: @start, end: @end }
  for k in 2..4 {
    for j in 0..k {
      if (ends[k] - ends[j]).length_squared() > (axis.end - axis.start).length_squared() {
        axis = Sleeve { start: ends[j], end: ends[k] }
      }
    }
  }

  Sleeve { ..axis, radius: max(axis.radius_to_hold(self), axis.radius_to_hold(other)) }
}

fn Sleeve.radius_to_hold(self, other: Sleeve) -> F64 {
  max(@square_to(other.start), @square_to(other.end)).sqrt() + other.radius
}

// Returns the square of a point's distance from the axis.
fn Sleeve.square_to(self, point: Point) -> F64 {
  (nearest_on(@start, @end, point) - point).length_squared()
}

// Returns the distance between two axes.
fn Sleeve.distance_to(self, other: Sleeve) -> F64 {
  if @crosses(other) { return 0.0 }
  theirs = min(@square_to(other.start), @square_to(other.end))
  min(theirs, min(other.square_to(@start), other.square_to(@end))).sqrt()
}

// Without their bounds, rounding could make two axes on one line seem to cross.
fn Sleeve.crosses(self, other: Sleeve) -> Bool {
  @separates_ends_of(other)
    and other.separates_ends_of(self)
    and Bounds.new([@start, @end]).meets(Bounds.new([other.start, other.end]))
}

fn Sleeve.separates_ends_of(self, other: Sleeve) -> Bool {
  (@end - @start).cross(other.start - @start) * (@end - @start).cross(other.end - @start) < 0.0
}

// `tree` has an outline's sleeves. Item k holds the items 2k and 2k + 1, and the second half hold
// an edge each.
pub type Sleeves { tree: List<Sleeve> }

// The corners should be in units that keep their squares from overflowing.
pub fn Sleeves.new(corners: [Point]) -> Sleeves {
  require corners.size >= 1

  count = corners.size
  var tree = List.filled(2 * count, Sleeve { start: corners[count - 1], end: corners[0] })
  for k in 1..count {
    tree[count + k - 1] = Sleeve { start: corners[k - 1], end: corners[k] }
  }

  for k in reverse 1..count { tree[k] = tree[2 * k].joined(tree[2 * k + 1]) }
  Sleeves { tree }
}

// Returns the least distance between two outlines, or 0 if it may be under `floor`.
pub fn Sleeves.gap_to(self, other: Sleeves, floor: F64) -> F64 {
  var least = F64.infinity(), pending: List<(Int, Int)> = [(1, 1)]
  while pending.pop() is some((own, theirs)) {
    (a, b) = (@tree[own], other.tree[theirs])
    radii = a.radius + b.radius
    gap = a.distance_to(b) - radii
    if gap >= least { continue }
    if 2.0 * radii <= tolerance * max(gap, floor) {
      if gap < floor { return 0.0 }
      least = gap
    } else if a.radius >= b.radius {
      pending.extend([(2 * own, theirs), (2 * own + 1, theirs)])
    } else {
      pending.extend([(own, 2 * theirs), (own, 2 * theirs + 1)])
    }
  }

  least
}
