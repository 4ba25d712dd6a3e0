// An outline as others meet it: what it surrounds, and what it touches.
import vectors { vec2 }
import ./geometry { Bounds, Point, straddle_each_other }

// This covers the rounding in turning a point whose coordinates are about 1.
const slack = 1e-14

pub data Segment { start: Point, end: Point }

fn Segment.bounds(self) -> Bounds { Bounds { low: @start.min(@end), high: @start.max(@end) } }

// The edges from the corner `first` to the corner `last`, which a search can skip all at once.
data Run { first: Int, last: Int, bounds: Bounds }

// `ring` has the corners, and then the first again.
pub type Wall { pub readonly ring: List<Point>, pub readonly bounds: Bounds, runs: List<Run> }

pub fn Wall.new(corners: [Point]) -> Wall {
  require corners.size >= 1

  ring = corners + [corners[0]]
  length = max(corners.size.isqrt(), 8)
  runs = List.filled_by(corners.size.ceil_div(length), k => {
    (first, last) = (k * length, min((k + 1) * length, corners.size))
    Run { first, last, bounds: Bounds.new(ring[first..=last]) }
  })

  Wall { ring, bounds: Bounds.new(corners), runs }
}

// Returns the edges whose own bounds meet these.
pub fn Wall.edges_near(self, bounds: Bounds) -> List<Segment> {
  var edges = List<Segment>()
  for run in @runs {
    if not run.bounds.meets(bounds) { continue }
    for k in run.first..run.last {
      edge = Segment { start: @ring[k], end: @ring[k + 1] }
      if edge.bounds().meets(bounds) { edges.push(edge) }
    }
  }

  edges
}

// Returns whether a point is inside, by the nonzero rule.
pub fn Wall.surrounds(self, point: Point) -> Bool {
  if not @bounds.meets(Bounds { low: point, high: point }) { return false }
  unit = @bounds.extent()
  edges = @edges_near(Bounds { low: point, high: vec2(@bounds.high.x, point.y) })
  edges.sum(edge => passes((edge.start - point) / unit, (edge.end - point) / unit)) != 0
}

// Returns 1 if the way from a to b passes the positive x axis upward, and -1 if it does downward.
// Round a closed path, these add up to its turns about the origin.
fn passes(a: Point, b: Point) -> Int {
  if a.y <= 0.0 < b.y {
    Int(a.cross(b) > 0.0)
  } else if b.y <= 0.0 < a.y {
    -Int(a.cross(b) < 0.0)
  } else {
    0
  }
}

// Returns whether a point goes through the wall, as it moves from `start` to `end` and the wall's
// corners move straight to those of `later`.
pub fn Wall.is_crossed(self, later: Wall, start: Point, end: Point) -> Bool {
  way = Segment { start, end }.bounds()
  if not @bounds.joined(later.bounds).meets(way) { return false }
  for index, run in @runs {
    if not run.bounds.joined(later.runs[index].bounds).meets(way) { continue }
    for k in run.first..run.last {
      // As the point sees it, the edge sweeps out this quadrilateral.
      (a, b) = (@ring[k] - start, @ring[k + 1] - start)
      (c, d) = (later.ring[k + 1] - end, later.ring[k] - end)
      if passes(a, b) + passes(b, c) + passes(c, d) + passes(d, a) != 0 { return true }
    }
  }

  false
}

// Returns whether two walls cross or touch.
pub fn Wall.touches(self, other: Wall) -> Bool {
  if not @bounds.meets(other.bounds) { return false }
  edges = @edges_near(other.bounds)
  if edges.is_empty() { return false }

  // Dividing by a power of two is exact, and keeps products from overflowing or vanishing.
  largest = @bounds.low.abs()
    .max(@bounds.high.abs())
    .max(other.bounds.low.abs())
    .max(other.bounds.high.abs())
    .max_abs_component()
  if largest == 0.0 { return true }
  unit = F64(2.0).pow(largest.log2().floor())
  path_meets(
    other.ring.map(corner => corner / unit),
    edges.map(edge => Segment { start: edge.start / unit, end: edge.end / unit }),
  )
}

// Halves a path again and again, keeping only the edges that come near each piece. A piece's box
// is turned to lie along it, since an upright one round a long, slanting tooth would rule out few.
fn path_meets(path: [Point], edges: [Segment]) -> Bool {
  require path.size >= 2
  claim terminates

  if path.size == 2 {
    return edges.any(edge => edge.meets(Segment { start: path[0], end: path[1] }))
  }

  farthest =
    path.max_by(corner => (corner - path[0]).length_squared()) else panic("a path has a corner")
  along = (farthest - path[0]).normalize() else vec2(1.0, 0.0)
  back = vec2(along.x, -along.y)
  tight = Bounds.new(path.map(corner => corner.rotate(back)))
  box = Bounds { low: tight.low - slack, high: tight.high + slack }
  near = edges.filter(
    edge => box.meets(
      Segment { start: edge.start.rotate(back), end: edge.end.rotate(back) }.bounds()
    )
  )
  middle = path.size / 2

  // allow(deep-input): The path is halved at each level.
  not near.is_empty() and (path_meets(path[..=middle], near) or path_meets(path[middle..], near))
}

fn Segment.meets(self, other: Segment) -> Bool {
  @bounds().meets(other.bounds()) and straddle_each_other(@start, @end, other.start, other.end)
}
