// Finds out whether an outline lies almost on its target, and matches the two where they lie. The
// search and the fit for copies both go by shape alone.
import ./chart { Chart }
import ./course { Course }
import ./geometry { Bounds, Point, balance, length_of, mix, nearest_on, reach_of }
import ./outline { Outline }
import ./overlay { Walked, walk_together }
import ./symmetry { coarse_stride }

// Outlines lie almost on each other if they stay within this share of the larger reach.
const share_of_reach = 0.25

// This is high enough that corners are paired wherever they're within the limit.
const toll = share_of_reach * share_of_reach / 2.0

// Two outlines that may lie almost on each other. `reach` is the larger of theirs.
pub type Nearness { from: read Outline, to: read Outline, origin: Point, reach: F64 }

// Returns none if the outlines' bounds show that they're nowhere near each other, as most are.
pub fn Nearness.of(from: Outline, to: Outline) -> Nearness? {
  if from.is_point() or to.is_point() { return none }
  (first, last) = (Bounds.new(from.corners), Bounds.new(to.corners))
  shift = (first.low - last.low).abs().max((first.high - last.high).abs()).max_abs_component()
  reach = max(reach_from_center(from), reach_from_center(to))
  near = Nearness { from, to, origin: first.low, reach }
  if shift > near.limit() { none } else { near }
}

// Returns how far apart the outlines may be.
pub fn Nearness.limit(self) -> F64 { share_of_reach * @reach }

// Returns the match that moves the outline least, or none if that still moves some place beyond the
// limit, or further than `most_travel`.
pub fn Nearness.closest_match(self, most_travel: F64) -> Chart? {
  claim if result is some(chart) { chart.covers(@from, @to) }

  closest = try walk_rings(Ring.new(@from, @origin, @reach), Ring.new(@to, @origin, @reach))

  // A walk can stay close by going back along an edge, which a match can't.
  skipped = coarse_stride * max(@from.perimeter, @to.perimeter)
  if closest.travel(@from, @to) > min(@limit() + skipped, most_travel) { none } else { closest }
}

fn reach_from_center(outline: Outline) -> F64 {
  reach_of(outline.corners, balance(outline.corners).center)
}

// Walks round both outlines where they lie, and returns none unless they stay within the limit.
fn walk_rings(from: Ring, to: Ring) -> Chart? {
  var best: Walked? = none, best_start = 0
  for start in 0..to.size {
    nearest = nearest_on(to.corners[start], to.corners[start + 1], from.corners[0])
    if (nearest - from.corners[0]).length() > share_of_reach { continue }
    walked = walk_together(from.lap(0), to.lap(start), share_of_reach, toll) else continue
    if walked.cost < (best?.cost else F64.infinity()) { (best, best_start) = (walked, start) }
  }

  // The links run backward, and the last only says where the walk began.
  links = (try best).links.reversed()[1..]
  from_distances = links.map(link => from.distance(link.passed.from, link.from))
  to_distances = links.map(link => to.distance(best_start + link.passed.to, link.to))

  Chart {
    from: Course.through(from.outline, from_distances),
    to: Course.through(to.outline, to_distances),
    turn: 0.0,
    is_overlaid: true,
  }
}

// Has `size` of an outline's corners, in units of the reach. The lists go round twice.
type Ring { outline: read Outline, size: Int, positions: List<Int>, corners: List<Point> }

fn Ring.new(outline: Outline, origin: Point, reach: F64) -> Ring {
  positions = outline.two_laps(coarse_stride)
  corners = positions.map(position => (outline.corner(position) - origin) / reach)
  Ring { outline, size: positions.size / 2, positions, corners }
}

// Returns the corners from one edge round to the same again, so that no pair of corners is forced.
fn Ring.lap(self, first: Int) -> [Point] { @corners[first..=first + @size + 1] }

// Returns how far round the outline a place on one of the edges is.
fn Ring.distance(self, edge: Int, place: Point) -> F64 {
  length = length_of(@corners[edge + 1] - @corners[edge])
  along = if length > 0.0 { length_of(place - @corners[edge]) / length } else { 0.0 }
  mix(@outline.distance(@positions[edge]), @outline.distance(@positions[edge + 1]), along)
}
