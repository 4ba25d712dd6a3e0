// Keeps an outline from spinning if it already lies almost on its target.
//
// The search and the fit for copies both go by shape alone, and a shape that's nearly symmetrical
// can match a little better a long way round. This goes by where the outlines lie.
import math { tau }
import ./alignment { Weights }
import ./boxes { is_box }
import ./chart { Chart }
import ./course { Course }
import ./geometry { Bounds, Point, balance, length_of, mix, nearest_on, reach_of, wrap_angle }
import ./matching { upright_chart }
import ./outline { Outline }
import ./overlay { Walked, walk_together }
import ./symmetry { coarse_stride, is_true_copy, likeness, slipped_turn }

// Outlines lie almost on each other if they stay within this share of the larger reach.
const share_of_reach = 0.25

// This is high enough that corners are paired wherever they're within the limit.
const toll = share_of_reach * share_of_reach / 2.0

// A rough copy may still be reached by this long a turn, if that's at most `rough_copy_allowance`
// more than twice what its edges would turn anyway. A pentagon that's drawn by hand would otherwise
// melt.
const short_turn = tau / 8.0 + slipped_turn
const rough_copy_allowance = tau / 20.0

// If no edge turns by over 30 degrees, no corner is seen to be cut off, and that spares a search.
const cut_turn = tau / 12.0

// To stay sharp, corners may go up to twice the limit. The edges then have to turn by under this
// share of what they would.
const sharper = 0.75

// A spin is a turn of over 20 degrees.
pub fn is_spin(turn: F64) -> Bool { turn.abs() > tau / 18.0 }

// Returns a match that leaves an outline where it is, if it lies almost on its target and the
// match that was `found` would spin it. That one's turn counts from `holder_turn`. A true copy is
// left to turn.
pub fn chart_in_place(
  from: Outline,
  to: Outline,
  found: Chart,
  holder_turn: F64,
  weights: Weights,
  detail: Size,
  blur: F64,
) -> Chart? {
  claim if result is some(chart) {
    chart.from.times.size == from.size() and chart.to.times.size == to.size()
  }

  is_carried_round = found.turn.abs() < holder_turn.abs() / 4.0
  if from.is_point() or to.is_point() or is_carried_round { return none }

  // Most outlines are nowhere near each other, and their boxes show that quickly.
  reach = max(reach_from_center(from), reach_from_center(to))
  limit = share_of_reach * reach
  (first, last) = (Bounds.new(from.corners), Bounds.new(to.corners))
  shift = (first.low - last.low).abs().max((first.high - last.high).abs()).max_abs_component()
  if shift > limit or not is_spin(holder_turn + wrap_angle(found.mean_turn())) { return none }
  travel = found.travel(from, to)
  if travel <= limit or is_true_copy(from, to) { return none }

  in_place = try closest_match(Ring.new(from, first.low, reach), Ring.new(to, first.low, reach))

  // A walk can stay close by going back along an edge, which a match can't.
  skipped = coarse_stride * max(from.perimeter, to.perimeter)
  if in_place.travel(from, to) > min(limit + skipped, travel) { return none }

  is_short =
    found.turn.abs() <= min(short_turn, 2.0 * in_place.typical_turn() + rough_copy_allowance)
  if is_short and likeness(from, to) is not none { return none }

  // The walk cuts off a corner whose partner is beyond the limit, which a search by shape doesn't.
  stays_a_box = weights.keeps_boxes() and is_box(from.corners) and is_box(to.corners)
  if not stays_a_box and in_place.widest_turn() <= cut_turn { return in_place }
  upright = upright_chart(from, to, weights, detail, blur)
  if stays_a_box { return upright }
  is_sharper = upright.typical_turn() < sharper * in_place.typical_turn()
  if is_sharper and upright.travel(from, to) <= 2.0 * limit { upright } else { in_place }
}

fn reach_from_center(outline: Outline) -> F64 {
  reach_of(outline.corners, balance(outline.corners).center)
}

// Walks round both outlines where they lie, and returns none unless they stay within the limit.
fn closest_match(from: Ring, to: Ring) -> Chart? {
  var best: Walked? = none, best_start = 0
  for start in 0..to.size {
    nearest = nearest_on(to.corners[start], to.corners[start + 1], from.corners[0])
    if (nearest - from.corners[0]).length() > share_of_reach { continue }
    walked = walk_together(from.lap(0), to.lap(start), share_of_reach, toll) else continue
    if walked.cost < (best?.cost else F64.infinity()) { (best, best_start) = (walked, start) }
  }

  // The links run backward, and the last only says where the walk began.
  links = (try best).links.reversed()[1..]
  from_distances = links.map(link => from.distance(link.passed.from, link.from))
  to_distances = links.map(link => to.distance(best_start + link.passed.to, link.to))

  Chart {
    from: Course.through(from.outline, from_distances),
    to: Course.through(to.outline, to_distances),
    turn: 0.0,
    is_overlaid: true,
  }
}

// Has `size` of an outline's corners, in units of the reach. The lists go round twice.
type Ring { outline: read Outline, size: Int, positions: List<Int>, corners: List<Point> }

fn Ring.new(outline: Outline, origin: Point, reach: F64) -> Ring {
  positions = outline.two_laps(coarse_stride)
  corners = positions.map(position => (outline.corner(position) - origin) / reach)
  Ring { outline, size: positions.size / 2, positions, corners }
}

// Returns the corners from one edge round to the same again, so that no pair of corners is forced.
fn Ring.lap(self, first: Int) -> [Point] { @corners[first..=first + @size + 1] }

// Returns how far round the outline a place on one of the edges is.
fn Ring.distance(self, edge: Int, place: Point) -> F64 {
  length = length_of(@corners[edge + 1] - @corners[edge])
  along = if length > 0.0 { length_of(place - @corners[edge]) / length } else { 0.0 }
  mix(@outline.distance(@positions[edge]), @outline.distance(@positions[edge + 1]), along)
}
