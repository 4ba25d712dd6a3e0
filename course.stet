// Says where one outline is at each time, as the steps of an alignment go by. Step k lasts from
// time k to time k + 1, and goes at an even speed.
import math { tau }
import ./alignment { Weights, align }
import ./geometry { mix }
import ./loops { unwound, ways_to_unwind }
import ./morph { Fraction }
import ./outline { Outline, negligible }
import ./overlay { Overlay, Pair }
import ./symmetry { likeness }
import ./track { Track }
import ./walk { Stop }

pub type Course {
  outline: Outline,
  // The position of the first corner that's reached, and each corner's time from there on.
  pub readonly first: Int,
  pub readonly times: List<F64>,
  // The distance round the outline at each whole time.
  distances: List<F64>,
  // What's added to every heading.
  rewind: F64 = 0.0,
} where times.size == outline.size()

// `turn` is the angle that the shape turns through as a whole, and `strain` is what it costs to
// stretch and bend it. `is_copy` says that the outlines were matched by laying one on the other.
pub data Chart { from: Course, to: Course, turn: F64, strain: F64, is_copy: Bool = false }

// A match that costs no more than this doesn't visibly stretch or bend.
const slight_strain = 0.001

// Finds the best match between two outlines, and returns the course of each.
pub fn chart(
  from: Outline,
  to: Outline,
  stops: [Stop],
  weights: Weights,
  detail: Size,
  blur: F64,
) -> Chart {
  claim result.from.times.size == from.size() and result.to.times.size == to.size()

  if not stops.is_empty() { return match_pinned(from, to, stops, weights, detail, blur) }
  searched = search(from, to, [], weights, detail, blur)
  if weights.turn_cost == 0.0 { return searched }

  // The search's own match stands if it turns no further, and hardly strains the shape but to save
  // turning.
  Overlay { turn, misfit, pairs } = likeness(from, to) else return searched
  saved = turn.abs() - searched.turn.abs()
  if saved >= -misfit - negligible
      and searched.strain <= slight_strain + weights.turn_cost * max(saved, 0.0) {
    return searched
  }

  Chart { ..search(from, to, pairs, weights, detail, blur), turn, is_copy: true }
}

// The search unwinds loops at its seam, which pins hold in place. So they're unwound beforehand.
fn match_pinned(
  from: Outline,
  to: Outline,
  stops: [Stop],
  weights: Weights,
  detail: Size,
  blur: F64,
) -> Chart {
  claim result.from.times.size == from.size() and result.to.times.size == to.size()

  pinned = stops.map(stop => Pair { from: stop.from, to: stop.to })
  var best: Chart? = none
  for (from_turns, to_turns) in ways_to_unwind(from, to) {
    start = unwound(from, from_turns) else continue
    finish = unwound(to, to_turns) else continue
    found = search(start, finish, pinned, weights, detail, blur)
    if found.strain + slight_strain < (best?.strain else F64.infinity()) { best = found }
  }

  best else search(from, to, pinned, weights, detail, blur)
}

// Searches for the best match that keeps the fixed pairs.
fn search(
  from: Outline,
  to: Outline,
  fixed: [Pair],
  weights: Weights,
  detail: Size,
  blur: F64,
) -> Chart {
  claim result.from.times.size == from.size() and result.to.times.size == to.size()

  from_track = Track.new(from, fixed.map(pair => pair.from), detail, blur)
  to_track = Track.new(to, fixed.map(pair => pair.to), detail, blur)
  found = align(from_track, to_track, weights)
  from_course = Course.new(from, from_track, found.from_start, found.steps.map(step => step.from))
  var to_course = Course.new(to, to_track, found.to_start, found.steps.map(step => step.to))

  // Whole turns are taken off, so that the shape goes the short way round.
  turn = found.mean_turn(from_track, to_track)
  to_course.rewind = -tau * (turn / tau).round()
  strain = found.strain(from_track, to_track, weights)
  Chart { from: from_course, to: to_course, turn: turn + to_course.rewind, strain }
}

// Returns the heading that an edge ends at, given its headings on the two outlines. The loops that
// only one copy has are too small to see, so they aren't unwound.
pub fn Chart.last_heading(self, from: F64, to: F64) -> F64 {
  if @is_copy { to - tau * ((to - from - @turn) / tau).round() } else { to }
}

// `strides` has the number of pieces in each step, and makes one lap from the station `start`.
fn Course.new(take outline: Outline, track: Track, start: Size, strides: [Size]) -> Course {
  var times = List<F64>(), distances: List<F64> = [track.stations[start].distance], at = start
  for step, stride in strides {
    (here, next) = (track.stations[at], track.stations[at + stride])
    for position in here.next_corner..next.next_corner {
      times.push(F64(step) + share(outline.distance(position), here.distance, next.distance))
    }

    distances.push(next.distance)
    at += stride
  }

  Course { outline, first: track.stations[start].next_corner, times, distances }
}

// Returns the heading of an edge, which is counted from the first corner.
pub fn Course.heading(self, offset: Int) -> F64 { @outline.heading(@first + offset) + @rewind }

// Returns how far along an edge the outline is at a time. The edge is counted from the first
// corner.
pub fn Course.along(self, offset: Int, time: F64) -> Fraction {
  // The end of the lap belongs to the last step.
  step = min(time.floor().to_int() else panic("times are finite"), @distances.size - 2)
  (start, end) = (@distances[step], @distances[step + 1])
  distance = min(mix(start, end, time - F64(step)), end)
  share(distance, @outline.distance(@first + offset), @outline.distance(@first + offset + 1))
}

// Returns how far a distance is from `start` to `end`. Rounding can put it just outside them.
fn share(distance: F64, start: F64, end: F64) -> F64 {
  if end > start { ((distance - start) / (end - start)).clamp(0.0, 1.0) } else { 0.0 }
}
