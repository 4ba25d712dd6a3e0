// Says where one outline is at each time, as the steps of an alignment go by. Step k lasts from
// time k to time k + 1, and goes at an even speed.
import math { tau }
import ./alignment { Weights, align }
import ./boxes { right_angles }
import ./geometry { length_of, mix, negligible, wrap_angle }
import ./loops { unwound, ways_to_unwind }
import ./morph { Fraction }
import ./outline { Outline }
import ./overlay { Overlay, Pair }
import ./symmetry { likeness, shorter_turn }
import ./track { Track }
import ./walk { Stop, same_time }

pub type Course {
  outline: Outline,
  // The position of the first corner that's reached, and each corner's time from there on.
  pub readonly first: Int,
  pub readonly times: List<F64>,
  // The distance round the outline at each whole time.
  distances: List<F64>,
  // What's added to every heading.
  rewind: F64 = 0.0,
} where times.size == outline.size()

// `turn` is the angle that the shape turns through as a whole, and `strain` is what it costs to
// stretch and bend it. `is_overlaid` says that the outlines were matched by laying one on the
// other.
pub data Chart { from: Course, to: Course, turn: F64, strain: F64, is_overlaid: Bool = false }

// A match that costs no more than this doesn't visibly stretch or bend.
const slight_strain = 0.001

// This many samples in a lap find its turn to within a degree.
const turn_samples = 1000

// A box that lies almost on another can be tilted by nearly this much, which is 30 degrees.
const upright_turn = tau / 12.0

// Finds the best match between two outlines, and returns the course of each.
pub fn chart(
  from: Outline,
  to: Outline,
  stops: [Stop],
  weights: Weights,
  detail: Size,
  blur: F64,
) -> Chart {
  claim result.from.times.size == from.size() and result.to.times.size == to.size()

  if not stops.is_empty() { return match_pinned(from, to, stops, weights, detail, blur) }
  best = match_free(from, to, weights, detail, blur)
  if not weights.keeps_boxes() { return best }

  // A thin box would sooner flatten its corners than stretch its ends into sides.
  pairs = box_pairs(from, to, best.turn) else return best
  if pairs.all(pair => best.joins(pair)) { return best }
  search(from, to, pairs, weights, detail, blur)
}

// Pairs the right angles of two boxes, or returns none if they aren't boxes. They only make a
// quarter turn if `turn` is most of one.
fn box_pairs(from: Outline, to: Outline, turn: F64) -> List<Pair>? {
  (own, theirs) = (try right_angles(from.corners), try right_angles(to.corners))
  turns = theirs.map(position => to.heading(position) - from.heading(own[0]))
  first = turns.find_min_by(each => wrap_angle(each - turn).abs() + wrap_angle(each).abs() / 2.0)
    else panic("a box has corners")
  two_laps = theirs + theirs.map(position => position + to.size())
  List.filled_by(4, k => Pair { from: own[k], to: two_laps[first + k] })
}

// Returns whether two corners are reached together, and so is every repeat of them.
fn Chart.joins(self, pair: Pair) -> Bool {
  times = @from.times_at(pair.from) + @to.times_at(pair.to)
  times.all(time => (time - times[0]).abs() <= same_time)
}

fn match_free(from: Outline, to: Outline, weights: Weights, detail: Size, blur: F64) -> Chart {
  claim result.from.times.size == from.size() and result.to.times.size == to.size()

  var best = search(from, to, [], weights, detail, blur)
  if weights.turn_cost == 0.0 { return best }

  if likeness(from, to) is some(fit) {
    if not best.is_as_good_as(fit, weights) {
      matched = search(from, to, fit.pairs, weights, detail, blur)
      best = Chart { ..matched, turn: fit.turn, is_overlaid: true }
    }

    if fit.pairs_most_corners() { return best }
  }

  // Slips can make two unlike shapes match best a long way round, in a fit or in the search.
  most_turn = shorter_turn(from, to, wrap_angle(best.mean_turn())) else return best
  search(from, to, [], weights, detail, blur, most_turn)
}

// Finds the best match that leaves an outline about upright.
pub fn upright_chart(
  from: Outline,
  to: Outline,
  weights: Weights,
  detail: Size,
  blur: F64,
) -> Chart {
  claim result.from.times.size == from.size() and result.to.times.size == to.size()

  if weights.keeps_boxes() and box_pairs(from, to, 0.0) is some(pairs) {
    return search(from, to, pairs, weights, detail, blur)
  }

  search(from, to, [], weights, detail, blur, upright_turn)
}

// The search's own match stands if it turns no further than the fit, and hardly strains the shape
// but to save turning.
fn Chart.is_as_good_as(self, fit: Overlay, weights: Weights) -> Bool {
  saved = fit.turn.abs() - @turn.abs()
  saved >= -fit.misfit - negligible
    and @strain <= slight_strain + weights.turn_cost * max(saved, 0.0)
}

// The search unwinds loops at its seam, which pins hold in place. So they're unwound beforehand.
fn match_pinned(
  from: Outline,
  to: Outline,
  stops: [Stop],
  weights: Weights,
  detail: Size,
  blur: F64,
) -> Chart {
  claim result.from.times.size == from.size() and result.to.times.size == to.size()

  pinned = stops.map(stop => Pair { from: stop.from, to: stop.to })
  var best: Chart? = none
  for (from_turns, to_turns) in ways_to_unwind(from, to) {
    start = unwound(from, from_turns) else continue
    finish = unwound(to, to_turns) else continue
    found = search(start, finish, pinned, weights, detail, blur)
    if found.strain + slight_strain < (best?.strain else F64.infinity()) { best = found }
  }

  best else search(from, to, pinned, weights, detail, blur)
}

// Searches for the best match that keeps the fixed pairs.
fn search(
  from: Outline,
  to: Outline,
  fixed: [Pair],
  weights: Weights,
  detail: Size,
  blur: F64,
  most_turn: F64? = none,
) -> Chart {
  claim result.from.times.size == from.size() and result.to.times.size == to.size()

  from_track = Track.new(from, fixed.map(pair => pair.from), detail, blur)
  to_track = Track.new(to, fixed.map(pair => pair.to), detail, blur)
  found = align(from_track, to_track, weights, most_turn)
  from_course = Course.new(from, from_track, found.from_start, found.steps.map(step => step.from))
  var to_course = Course.new(to, to_track, found.to_start, found.steps.map(step => step.to))

  // Whole turns are taken off, so that the shape goes the short way round.
  turn = found.mean_turn(from_track, to_track)
  to_course.rewind = -tau * (turn / tau).round()
  strain = found.strain(from_track, to_track, weights)
  Chart { from: from_course, to: to_course, turn: turn + to_course.rewind, strain }
}

// Returns the heading that an edge ends at, given its headings on the two outlines. If they're
// overlaid, a loop that only one has is small, so it shrinks away and isn't unwound.
pub fn Chart.last_heading(self, from: F64, to: F64) -> F64 {
  if @is_overlaid { to - tau * ((to - from - @turn) / tau).round() } else { to }
}

// Returns the mean of the edges' turns. Where corners slide, that can be well beyond the turn that
// lays one outline on the other.
pub fn Chart.mean_turn(self) -> F64 { @samples().sum(each => @turn_at(each.time) * each.length) }

// Returns the root mean square of the edges' turns.
pub fn Chart.typical_turn(self) -> F64 {
  @samples().sum(each => @turn_at(each.time).powi(2) * each.length).sqrt()
}

// Returns the farthest that an edge turns, either way.
pub fn Chart.widest_turn(self) -> F64 {
  @samples().map(each => @turn_at(each.time).abs()).max() else panic("a lap has a sample")
}

// Returns the farthest that the match moves a place, if the outlines lie as these do.
pub fn Chart.travel(self, from: Outline, to: Outline) -> F64 {
  var farthest = 0.0
  for each in @samples() {
    start = from.point_at(@from.distance_at(each.time))
    farthest = max(farthest, length_of(to.point_at(@to.distance_at(each.time)) - start))
  }

  farthest
}

fn Chart.turn_at(self, time: F64) -> F64 {
  first = @from.heading_at(time)
  @last_heading(first, @to.heading_at(time)) - first
}

// `length` is the share of the lap that the sample stands for.
data Sample { time: F64, length: F64 }

fn Chart.samples(self) -> List<Sample> {
  var samples = List<Sample>()
  for step in 0..@from.distances.size - 1 {
    length = (@from.step_length(step) + @to.step_length(step)) / 2.0
    count = (length * F64(turn_samples)).ceil().to_int() else panic("a share is at most 1")
    for k in 0..count {
      samples.push(Sample {
        time: F64(step) + (F64(k) + 0.5) / F64(count),
        length: length / F64(count),
      })
    }
  }

  samples
}

// Returns the course that's at each of these distances in turn, and then finishes its lap. Where
// they go backward, it waits halfway.
pub fn Course.through(take outline: Outline, marks: [F64]) -> Course {
  claim result.times.size == outline.size()

  var farthest = marks + [marks[0] + 1.0], nearest = copy farthest
  for k in 1..marks.size {
    farthest[k] = marks[k].clamp(farthest[k - 1], marks[0] + 1.0)
  }

  for k in reverse 1..marks.size { nearest[k] = marks[k].clamp(marks[0], nearest[k + 1]) }
  distances = List.filled_by(marks.size + 1, k => (farthest[k] + nearest[k]) / 2.0)
  first = outline.position_at(marks[0])
  times = List.filled_by(outline.size(), offset => {
    distance = outline.distance(first + offset)
    step = distances[1..marks.size].partition_point(end => end <= distance)
    F64(step) + share(distance, distances[step], distances[step + 1])
  })

  Course { outline, first, times, distances }
}

// `strides` has the number of pieces in each step, and makes one lap from the station `start`.
fn Course.new(take outline: Outline, track: Track, start: Size, strides: [Size]) -> Course {
  var times = List<F64>(), distances: List<F64> = [track.stations[start].distance], at = start
  for step, stride in strides {
    (here, next) = (track.stations[at], track.stations[at + stride])
    for position in here.next_corner..next.next_corner {
      times.push(F64(step) + share(outline.distance(position), here.distance, next.distance))
    }

    distances.push(next.distance)
    at += stride
  }

  Course { outline, first: track.stations[start].next_corner, times, distances }
}

// Returns the heading of an edge, which is counted from the first corner.
pub fn Course.heading(self, offset: Int) -> F64 { @outline.heading(@first + offset) + @rewind }

// Returns how far along an edge the outline is at a time. The edge is counted from the first
// corner.
pub fn Course.along(self, offset: Int, time: F64) -> Fraction {
  (start, end) = (@outline.distance(@first + offset), @outline.distance(@first + offset + 1))
  share(@distance_at(time), start, end)
}

// Returns the time of a corner, and of those before it that are in the same place.
fn Course.times_at(self, position: Int) -> List<F64> {
  count = position + 1 - @outline.position_at(@outline.distance(position) - negligible)
  List.filled_by(count, k => @times[(position - k - @first).floor_mod(@times.size)])
}

fn Course.step_length(self, step: Int) -> F64 { @distances[step + 1] - @distances[step] }

fn Course.heading_at(self, time: F64) -> F64 {
  @heading(@outline.position_at(@distance_at(time)) - 1 - @first)
}

fn Course.distance_at(self, time: F64) -> F64 {
  // The end of the lap belongs to the last step.
  step = min(time.floor().to_int() else panic("times are finite"), @distances.size - 2)
  (start, end) = (@distances[step], @distances[step + 1])
  min(mix(start, end, time - F64(step)), end)
}

// Returns how far a distance is from `start` to `end`. Rounding can put it just outside them.
fn share(distance: F64, start: F64, end: F64) -> F64 {
  if end > start { ((distance - start) / (end - start)).clamp(0.0, 1.0) } else { 0.0 }
}
