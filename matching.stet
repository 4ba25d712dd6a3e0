// Chooses how two outlines are matched. The rules apply in this order:
//
// 1. Flaws are mended, unless both outlines are drawn as boxes, and are to stay rectangles.
// 2. Pins overrule all that follows, and a `turn_cost` of 0 turns it off. The search alone decides.
// 3. An outline that's *steadied* gets the best match that leaves it upright in its holder.
// 4. Any other is matched by its shape, and turns no further than a copy or a symmetry requires.
// 5. If they're boxes, their right angles are then matched, at about the same turn.
// 6. If that match would spin an outline that lies almost on its target, it's matched where it lies
//    instead, unless the target is a true copy.
import math { tau }
import ./alignment { Weights, align }
import ./boxes { Boxes, is_box }
import ./chart { Chart }
import ./course { Course }
import ./flaws { mended_outline }
import ./geometry { Point, negligible, wrap_angle }
import ./loops { unwound, ways_to_unwind }
import ./morph { Options }
import ./nearness { Nearness }
import ./outline { Outline }
import ./overlay { Overlay, Pair }
import ./pins { Laps }
import ./symmetry { is_true_copy, likeness, shorter_turn, slipped_turn }
import ./track { Track }
import ./walk { Stop }
import ./winding { Ends, Winding }

// A match that costs no more than this doesn't visibly stretch or bend.
const slight_strain = 0.001

// A box that lies almost on another can be tilted by nearly this much, which is 30 degrees.
const upright_turn = tau / 12.0

// A rough copy may still be reached by this long a turn, if that's at most `rough_copy_allowance`
// more than twice what its edges would turn anyway. A pentagon that's drawn by hand would otherwise
// melt.
const short_turn = tau / 8.0 + slipped_turn
const rough_copy_allowance = tau / 20.0

// If no edge turns by over 30 degrees, no corner is seen to be cut off, and that spares a search.
const cut_turn = tau / 12.0

// To stay sharp, corners may go up to twice the limit. The edges then have to turn by under this
// share of what they would.
const sharper = 0.75

// A spin is a turn of over 20 degrees.
pub fn is_spin(turn: F64) -> Bool { turn.abs() > tau / 18.0 }

// How an outline's holder carries it round. The outline's own turn counts from `turn`, and is kept
// short if it `is_steadied`. The default is for an outline with no holder.
pub data Carriage { turn: F64 = 0.0, is_steadied: Bool = false }

// `from` and `to` are the outlines as they were mended. The shape makes `added_turn` as well as the
// chart's own.
pub data Choice { chart: Chart, from: Outline, to: Outline, added_turn: F64 }

// The result has the corners in the order of the laps.
pub fn choose_match(
  ends: Ends,
  laps: Laps,
  winding: Winding,
  options: Options,
  carriage: Carriage,
) -> Choice {
  claim result.chart.from.times.size == laps.from.size
    and result.chart.to.times.size == laps.to.size

  // A box stays a rectangle, unless any turn is free or even corners matter more than sharp ones.
  keeps_boxes = laps.stops.is_empty()
    and options.turn_cost > 0.0
    and options.crease_cost >= options.stretch_cost

  // What's left of a frame that has all but vanished is only rounding.
  from = if ends.is_from_point {
    List.filled(laps.from.size, ends.from[0])
  } else {
    laps.from.arrange(ends.from)
  }

  // Mending would take the ends of a very thin box for flaws.
  is_mended = not (keeps_boxes and is_box(from) and is_box(ends.to))
  (start, from_blur) = outline_to_match(from, winding, is_mended)
  (finish, to_blur) = outline_to_match(laps.to.arrange(ends.to), winding, is_mended)
  terms = Terms {
    weights: weights_of(options),
    detail: options.detail,
    blur: max(from_blur, to_blur),
    keeps_boxes,
  }

  (chart, added_turn) = chart_between(start, finish, laps.stops, terms, carriage)
  Choice { chart, from: start, to: finish, added_turn }
}

// Returns an outline and its blur.
fn outline_to_match(
  take corners: List<Point>,
  winding: Winding,
  is_mended: Bool,
) -> (Outline, F64) {
  claim result.0.size() == corners.size

  if is_mended { mended_outline(corners, winding) } else { (Outline.new(corners, winding), 0.0) }
}

// Applies the rules after the first. Returns the match, and the turn that has to be added to it.
fn chart_between(
  from: Outline,
  to: Outline,
  stops: [Stop],
  terms: Terms,
  carriage: Carriage,
) -> (Chart, F64) {
  claim result.0.covers(from, to)

  turn = carriage.turn
  turned_back: read Outline = if turn == 0.0 { to } else { to.turned(-turn) }
  in_holder = Matcher.new(from, turned_back, terms)
  if not stops.is_empty() { return (in_holder.pinned(stops).chart, turn) }
  if terms.weights.turn_cost == 0.0 { return (in_holder.search([]).chart, turn) }
  if carriage.is_steadied { return (in_holder.upright(), turn) }

  found = in_holder.with_right_angles(in_holder.by_shape())
  in_place = match_in_place(from, to, terms, found, turn) else return (found, turn)
  (in_place, 0.0)
}

// What every search for one pair of outlines goes by.
data Terms { weights: Weights, detail: Size, blur: F64, keeps_boxes: Bool }

fn weights_of(options: Options) -> Weights {
  Options { stretch_cost, crease_cost, turn_cost, .. } = options
  Weights { stretch_cost, crease_cost, turn_cost }
}

// `boxes` is none unless the outline is to stay a rectangle. One with flaws may only be a box now
// that it's mended.
type Matcher { from: read Outline, to: read Outline, terms: Terms, boxes: Boxes? }

fn Matcher.new(from: Outline, to: Outline, terms: Terms) -> Matcher {
  Matcher { from, to, terms, boxes: if terms.keeps_boxes { Boxes.of(from, to) } else { none } }
}

// The search unwinds loops at its seam, which pins hold in place. So they're unwound beforehand.
fn Matcher.pinned(self, stops: [Stop]) -> Searched {
  claim result.chart.covers(@from, @to)

  pinned = stops.map(stop => Pair { from: stop.from, to: stop.to })
  var best: Searched? = none
  for (from_turns, to_turns) in ways_to_unwind(@from, @to) {
    start = unwound(@from, from_turns) else continue
    finish = unwound(@to, to_turns) else continue
    found = Matcher.new(start, finish, @terms).search(pinned)
    if found.strain + slight_strain < (best?.strain else F64.infinity()) { best = found }
  }

  best else @search(pinned)
}

fn Matcher.by_shape(self) -> Chart {
  claim result.covers(@from, @to)

  found = @search([])
  fit = likeness(@from, @to) else return @within_symmetry(found.chart)
  best = if found.is_as_good_as(fit, @terms.weights) {
    take found.chart
  } else {
    Chart { ..@search(fit.pairs).chart, turn: fit.turn, is_overlaid: true }
  }

  if fit.pairs_most_corners() { best } else { @within_symmetry(best) }
}

// Slips can make two unlike shapes match best a long way round, in a fit or in the search.
fn Matcher.within_symmetry(self, take found: Chart) -> Chart {
  claim if found.covers(@from, @to) { result.covers(@from, @to) }

  most_turn = shorter_turn(@from, @to, wrap_angle(found.mean_turn())) else return found
  @search([], most_turn).chart
}

// A thin box would sooner flatten its corners than stretch its ends into sides.
fn Matcher.with_right_angles(self, take found: Chart) -> Chart {
  claim if found.covers(@from, @to) { result.covers(@from, @to) }

  pairs = @boxes?.pairs(found.turn) else return found
  if pairs.all(pair => found.joins(pair)) { found } else { @search(pairs).chart }
}

// Finds the best match that leaves an outline about upright.
fn Matcher.upright(self) -> Chart {
  claim result.covers(@from, @to)

  if @boxes is some(boxes) {
    @search(boxes.pairs(0.0)).chart
  } else {
    @search([], upright_turn).chart
  }
}

// Returns a match that leaves an outline where it lies, or none if the one that was `found` stands.
// That one went by shape alone, and a shape that's nearly symmetrical can match a little better a
// long way round. Its turn counts from `holder_turn`.
fn match_in_place(
  from: Outline,
  to: Outline,
  terms: Terms,
  found: Chart,
  holder_turn: F64,
) -> Chart? {
  claim if result is some(chart) { chart.covers(from, to) }

  is_carried_round = found.turn.abs() < holder_turn.abs() / 4.0
  if is_carried_round { return none }
  near = try Nearness.of(from, to)
  if not is_spin(holder_turn + wrap_angle(found.mean_turn())) { return none }
  travel = found.travel(from, to)
  if travel <= near.limit() or is_true_copy(from, to) { return none }

  closest = try near.closest_match(travel)
  is_short =
    found.turn.abs() <= min(short_turn, 2.0 * closest.typical_turn() + rough_copy_allowance)
  if is_short and likeness(from, to) is not none { return none }
  Matcher.new(from, to, terms).with_sharp_corners(closest, near.limit())
}

// The closest match cuts off a corner whose partner is beyond the limit, which a search doesn't.
fn Matcher.with_sharp_corners(self, take closest: Chart, limit: F64) -> Chart {
  claim if closest.covers(@from, @to) { result.covers(@from, @to) }

  if @boxes is not none { return @upright() }
  if closest.widest_turn() <= cut_turn { return closest }
  upright = @upright()
  is_sharper = upright.typical_turn() < sharper * closest.typical_turn()
  if is_sharper and upright.travel(@from, @to) <= 2.0 * limit { upright } else { closest }
}

// A match that the search found, and what it costs to stretch and bend the shape that way.
data Searched { chart: Chart, strain: F64 }

// The search's own match stands if it turns no further than the fit, and hardly strains the shape
// but to save turning.
fn Searched.is_as_good_as(self, fit: Overlay, weights: Weights) -> Bool {
  saved = fit.turn.abs() - @chart.turn.abs()
  saved >= -fit.misfit - negligible
    and @strain <= slight_strain + weights.turn_cost * max(saved, 0.0)
}

// Searches for the best match that keeps the fixed pairs.
fn Matcher.search(self, fixed: [Pair], most_turn: F64? = none) -> Searched {
  claim result.chart.covers(@from, @to)

  Terms { weights, detail, blur, .. } = @terms
  from_track = Track.new(@from, fixed.map(pair => pair.from), detail, blur)
  to_track = Track.new(@to, fixed.map(pair => pair.to), detail, blur)
  found = align(from_track, to_track, weights, most_turn)

  // Whole turns are taken off, so that the shape goes the short way round.
  turn = found.mean_turn(from_track, to_track)
  rewind = -tau * (turn / tau).round()
  Searched {
    chart: Chart {
      from: Course.new(@from, from_track, found.from_start, found.steps.map(step => step.from)),
      to: Course.new(@to, to_track, found.to_start, found.steps.map(step => step.to), rewind),
      turn: turn + rewind,
    },
    strain: found.strain(from_track, to_track, weights),
  }
}
