// Chooses how two outlines are matched.
import math { tau }
import ./alignment { Weights, align }
import ./boxes { right_angles }
import ./chart { Chart }
import ./course { Course }
import ./geometry { negligible, wrap_angle }
import ./loops { unwound, ways_to_unwind }
import ./outline { Outline }
import ./overlay { Overlay, Pair }
import ./symmetry { likeness, shorter_turn }
import ./track { Track }
import ./walk { Stop }

// A match that costs no more than this doesn't visibly stretch or bend.
const slight_strain = 0.001

// A box that lies almost on another can be tilted by nearly this much, which is 30 degrees.
const upright_turn = tau / 12.0

// Finds the best match between two outlines, and returns the course of each.
pub fn chart(
  from: Outline,
  to: Outline,
  stops: [Stop],
  weights: Weights,
  detail: Size,
  blur: F64,
) -> Chart {
  claim result.from.times.size == from.size() and result.to.times.size == to.size()

  if not stops.is_empty() { return match_pinned(from, to, stops, weights, detail, blur) }
  best = match_free(from, to, weights, detail, blur)
  if not weights.keeps_boxes() { return best }

  // A thin box would sooner flatten its corners than stretch its ends into sides.
  pairs = box_pairs(from, to, best.turn) else return best
  if pairs.all(pair => best.joins(pair)) { return best }
  search(from, to, pairs, weights, detail, blur).chart
}

// Pairs the right angles of two boxes, or returns none if they aren't boxes. They only make a
// quarter turn if `turn` is most of one.
fn box_pairs(from: Outline, to: Outline, turn: F64) -> List<Pair>? {
  (own, theirs) = (try right_angles(from.corners), try right_angles(to.corners))
  turns = theirs.map(position => to.heading(position) - from.heading(own[0]))
  first = turns.find_min_by(each => wrap_angle(each - turn).abs() + wrap_angle(each).abs() / 2.0)
    else panic("a box has corners")
  two_laps = theirs + theirs.map(position => position + to.size())
  List.filled_by(4, k => Pair { from: own[k], to: two_laps[first + k] })
}

fn match_free(from: Outline, to: Outline, weights: Weights, detail: Size, blur: F64) -> Chart {
  claim result.from.times.size == from.size() and result.to.times.size == to.size()

  searched = search(from, to, [], weights, detail, blur)
  var best = searched.chart
  if weights.turn_cost == 0.0 { return best }

  if likeness(from, to) is some(fit) {
    if not searched.is_as_good_as(fit, weights) {
      matched = search(from, to, fit.pairs, weights, detail, blur).chart
      best = Chart { ..matched, turn: fit.turn, is_overlaid: true }
    }

    if fit.pairs_most_corners() { return best }
  }

  // Slips can make two unlike shapes match best a long way round, in a fit or in the search.
  most_turn = shorter_turn(from, to, wrap_angle(best.mean_turn())) else return best
  search(from, to, [], weights, detail, blur, most_turn).chart
}

// Finds the best match that leaves an outline about upright.
pub fn upright_chart(
  from: Outline,
  to: Outline,
  weights: Weights,
  detail: Size,
  blur: F64,
) -> Chart {
  claim result.from.times.size == from.size() and result.to.times.size == to.size()

  if weights.keeps_boxes() and box_pairs(from, to, 0.0) is some(pairs) {
    return search(from, to, pairs, weights, detail, blur).chart
  }

  search(from, to, [], weights, detail, blur, upright_turn).chart
}

// The search's own match stands if it turns no further than the fit, and hardly strains the shape
// but to save turning.
fn Searched.is_as_good_as(self, fit: Overlay, weights: Weights) -> Bool {
  saved = fit.turn.abs() - @chart.turn.abs()
  saved >= -fit.misfit - negligible
    and @strain <= slight_strain + weights.turn_cost * max(saved, 0.0)
}

// The search unwinds loops at its seam, which pins hold in place. So they're unwound beforehand.
fn match_pinned(
  from: Outline,
  to: Outline,
  stops: [Stop],
  weights: Weights,
  detail: Size,
  blur: F64,
) -> Chart {
  claim result.from.times.size == from.size() and result.to.times.size == to.size()

  pinned = stops.map(stop => Pair { from: stop.from, to: stop.to })
  var best: Searched? = none
  for (from_turns, to_turns) in ways_to_unwind(from, to) {
    start = unwound(from, from_turns) else continue
    finish = unwound(to, to_turns) else continue
    found = search(start, finish, pinned, weights, detail, blur)
    if found.strain + slight_strain < (best?.strain else F64.infinity()) { best = found }
  }

  (best else search(from, to, pinned, weights, detail, blur)).chart
}

// A match that the search found, and what it costs to stretch and bend the shape that way.
data Searched { chart: Chart, strain: F64 }

// Searches for the best match that keeps the fixed pairs.
fn search(
  from: Outline,
  to: Outline,
  fixed: [Pair],
  weights: Weights,
  detail: Size,
  blur: F64,
  most_turn: F64? = none,
) -> Searched {
  claim result.chart.from.times.size == from.size() and result.chart.to.times.size == to.size()

  from_track = Track.new(from, fixed.map(pair => pair.from), detail, blur)
  to_track = Track.new(to, fixed.map(pair => pair.to), detail, blur)
  found = align(from_track, to_track, weights, most_turn)

  // Whole turns are taken off, so that the shape goes the short way round.
  turn = found.mean_turn(from_track, to_track)
  rewind = -tau * (turn / tau).round()
  Searched {
    chart: Chart {
      from: Course.new(from, from_track, found.from_start, found.steps.map(step => step.from)),
      to: Course.new(to, to_track, found.to_start, found.steps.map(step => step.to), rewind),
      turn: turn + rewind,
    },
    strain: found.strain(from_track, to_track, weights),
  }
}
