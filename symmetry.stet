// Recognizes a copy of a shape, and finds the least turn that reaches it.
//
// The search can't be trusted with this. It goes by lengths and angles, which a slight slip of the
// corners can change a lot, so it would spin a symmetrical shape to match one slip with another.
// This goes by where the outlines lie.
import math { tau }
import ./geometry { Point, balance, nearest_on, reach_of, wrap_angle }
import ./outline { Outline }
import ./overlay { Overlay, Pair, overlay }

// A corner may be out of place by this share of the perimeter.
pub const slip = 0.002

// Slips can put a thin shape's turn out by this angle.
pub const slipped_turn = 0.03

// Copies are within this share of the perimeter of each other. Their corners may be two slips
// apart, and the worst slips can lead the fit astray by a little more than that again.
const copy_share = 0.009

// Fine teeth can make a perimeter so long that its share would hide the whole shape.
const share_of_radius = 0.25

// True copies are within this share of the limit on copies.
const true_copy_leeway = 1.0 / 3.0

// Corners that don't lie on each other can each drag a fit round a smooth shape by a little more
// than the limit. So the turn from one fit to another may be out by this many times the limit.
const turn_slack = 3.0

// Unlike shapes may turn this much further than their symmetry requires, which is 8 degrees.
const turn_beyond_symmetry = tau / 45.0

// These are shares of the perimeter too. A start is tried in every stretch, on laps that skip the
// corners within a stride of each other. The chosen start is then fitted more finely.
const stretch = 0.002
pub const coarse_stride = 0.004
const fine_stride = 0.001

// Returns the way to lay one outline on the other with the least turn, or none if they aren't
// copies. Its pairs are positions, which rise within one lap. `leeway` multiplies the limit.
pub fn likeness(from_outline: Outline, to_outline: Outline, leeway: F64 = 1.0) -> Overlay? {
  if from_outline.is_point() or to_outline.is_point() { return none }
  (from, to) = (Figure.new(from_outline), Figure.new(to_outline))
  if from.lap(0, coarse_stride).corners.size <= to.lap(0, coarse_stride).corners.size {
    return least_overlay(from, to, leeway)
  }

  back = try least_overlay(to, from, leeway)
  pairs = back.pairs.map(pair => Pair { from: pair.to, to: pair.from })
  Overlay { ..back, turn: -back.turn, pairs }
}

// Returns whether one outline is the other, only moved, scaled and turned, but for rounding.
pub fn is_true_copy(from: Outline, to: Outline) -> Bool {
  if likeness(from, to, true_copy_leeway) is not none { return true }

  // Teeth that are about as fine as flaws can be mended differently in each copy.
  (from.drawn is not none or to.drawn is not none)
    and likeness(as_drawn(from), as_drawn(to), true_copy_leeway) is not none
}

fn as_drawn(outline: Outline) -> Outline {
  Outline.new(outline.drawn else outline.corners, :counterclockwise)
}

// Returns how far one outline need turn into another, if both are symmetrical and that makes it
// less than `turn`.
pub fn shorter_turn(from: Outline, to: Outline, turn: F64) -> F64? {
  if from.is_point() or to.is_point() or turn.abs() <= turn_beyond_symmetry { return none }

  // The simpler outline is quicker to try, and usually settles it.
  simpler = if from.size() <= to.size() { from } else { to }
  finer = if from.size() <= to.size() { to } else { from }
  first = least_turn_like(turn, simpler) + turn_beyond_symmetry
  if first >= turn.abs() { return none }
  both = max(first, least_turn_like(turn, finer) + turn_beyond_symmetry)
  if both < turn.abs() { both } else { none }
}

// Returns the size of the least turn that leaves an outline looking as it does after `turn`.
fn least_turn_like(turn: F64, outline: Outline) -> F64 {
  figure = Figure.new(outline)
  limit = figure.limit()
  fits =
    fits_of(figure, figure, limit).map(fit => Overlay { ..fit, turn: wrap_angle(fit.turn + turn) })
  (least_turn(fits, figure.slack(limit))?.turn else turn).abs()
}

fn least_overlay(from: Figure, to: Figure, leeway: F64) -> Overlay? {
  limit = leeway * max(from.limit(), to.limit())
  chosen = try least_turn(fits_of(from, to, limit), to.slack(limit))

  // The start was forced, so the fine fit begins halfway round, where the match was free.
  halfway = chosen.pairs[chosen.pairs.size / 2]
  from.lap(halfway.from, fine_stride).laid_on(to.lap(halfway.to, fine_stride), limit) else chosen
}

// Lays a landmark of `from` on the corners of `to`, which should be the one with more of them.
fn fits_of(from: Figure, to: Figure, limit: F64) -> List<Overlay> {
  landmark = from.landmark(0.0, 1.0) else panic("an outline has a corner")
  from_lap = from.lap(landmark, coarse_stride)
  to.starts(from.corner(landmark), limit)
    .filter_map(start => from_lap.laid_on(to.lap(start, coarse_stride), limit))
}

// A smooth shape still fits when it's turned a little short, but would bend if it stopped there. So
// the best fit only gives way to another by a symmetry, which is one that fits at every one of some
// number of even turns, give or take `slack`.
fn least_turn(fits: [Overlay], slack: F64) -> Overlay? {
  best = try fits.min_by(fit => fit.misfit)

  // Each choice is an order of symmetry, and the fit that it would lead to.
  var choices: List<(Int, Size)> = List.filled_by(fits.size, k => {
    order = F64(k + 1)
    (k + 1, closest(fits, wrap_angle(best.turn * order) / order))
  })

  // Counting the misfit keeps the tips of fine teeth from being laid on their roots.
  choices.sort_by(((_, k)) => fits[k].turn.abs() + 2.0 * fits[k].misfit)
  (_, chosen) = try choices.first_where(((order, _)) => has_order(fits, best.turn, order, slack))
  fits[chosen]
}

fn closest(fits: [Overlay], turn: F64) -> Size {
  fits.find_min_by(fit => wrap_angle(fit.turn - turn).abs() + fit.misfit)
    else panic("there's a fit")
}

// Among many turns, flaws may spoil the odd fit.
fn has_order(fits: [Overlay], turn: F64, order: Int, slack: F64) -> Bool {
  var misses = 0
  for k in 1..order {
    next = turn + tau * F64(k) / F64(order)
    if not fits.any(fit => wrap_angle(fit.turn - next).abs() <= slack) { misses += 1 }
    if misses > order / 8 { return false }
  }

  true
}

// An outline as it would be if it were centered on the origin, and scaled to a radius of 1.
type Figure { outline: read Outline, center: Point, radius: F64 }

fn Figure.new(outline: Outline) -> Figure {
  center = balance(outline.corners).center
  Figure { outline, center, radius: reach_of(outline.corners, center) }
}

fn Figure.perimeter(self) -> F64 { @outline.perimeter / @radius }

fn Figure.corner(self, position: Int) -> Point { (@outline.corner(position) - @center) / @radius }

// Returns how far a copy may stray from the figure.
fn Figure.limit(self) -> F64 { min(copy_share * @perimeter(), share_of_radius) }

// Returns how far the nearest fit can be from a turn at which the figure is symmetrical.
fn Figure.slack(self, limit: F64) -> F64 { turn_slack * limit + @untried_turn(limit) }

// A figure that's within `limit` of a circle fits at every turn, but is only tried at its corners.
// Returns how far that can be from a given turn, or 0 if the figure isn't round.
fn Figure.untried_turn(self, limit: F64) -> F64 {
  var longest = 0.0
  for position in 0..@outline.size() {
    (start, end) = (@corner(position), @corner(position + 1))
    if nearest_on(start, end, Point.zero()).length() < 1.0 - limit { return 0.0 }
    longest = max(longest, (end - start).length())
  }

  longest / 2.0
}

// Returns the position of the most prominent corner between two distances round the outline.
fn Figure.landmark(self, start: F64, end: F64) -> Int? {
  @highest(start, end, position => {
    // A stray corner has a short edge, and a copy needn't have it, so long edges count too.
    here = @outline.distance(position)
    edge = min(here - @outline.distance(position - 1), @outline.distance(position + 1) - here)
    @corner(position).length() + 0.2 * edge * @perimeter()
  })
}

// Returns the corners that another figure's landmark might lie on: the most prominent of each
// stretch, and the one that it's nearest to already.
fn Figure.starts(self, landmark: Point, limit: F64) -> List<Int> {
  var starts = List<Int>(), reached = 0.0
  while reached < 1.0 {
    if @landmark(reached, reached + stretch) is some(start) { starts.push(start) }
    reached += stretch
  }

  nearest = @highest(0.0, 1.0, position => -(@corner(position) - landmark).length_squared())
  starts.push_unique(nearest else panic("an outline has a corner"))
  starts.filter(start => (@corner(start).length() - landmark.length()).abs() <= 2.0 * limit)
}

// Of a corner that's repeated, this gives the first.
fn Figure.highest(self, start: F64, end: F64, height: fn(Int) -> F64) -> Int? {
  first = @outline.position_at(start)
  heights = List.filled_by(@outline.position_at(end) - first, k => height(first + k))
  offset = try heights.find_max_by(each => each)
  @outline.position_at(@outline.distance(first + offset))
}

// Some of a figure's corners, from one of them round to the same again.
data Lap { positions: List<Int>, corners: List<Point> }

fn Figure.lap(self, first: Int, stride: F64) -> Lap {
  positions = @outline.lap(first, stride)
  Lap { positions, corners: positions.map(each => @corner(each)) }
}

fn Lap.laid_on(self, other: Lap, limit: F64) -> Overlay? {
  fit = try overlay(@corners, other.corners, limit)
  pairs = fit.pairs.map(pair => Pair { from: @positions[pair.from], to: other.positions[pair.to] })
  Overlay { ..fit, pairs }
}
