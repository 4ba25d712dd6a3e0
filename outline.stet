// Describes a closed outline by the lengths and headings of its edges.
//
// Edge k runs from corner k to the next. A *position* counts corners or edges without wrapping, so
// that a walk can begin anywhere and go all the way round by counting up.
import math { pi, tau }
import ./crossing { touches_itself }
import ./flaws { mend }
import ./geometry { Point, cos_sin, length_of, negligible, sides_of, wrap_angle }
import ./winding { Winding }

// A corner that turns more than this is a hairpin, whose two sides a flaw could have swapped.
pub const hairpin = 2.0 * pi / 3.0

// Beyond this turn, a side runs back along itself, and no longer shows where it lies.
const fold = 5.0 * pi / 6.0

// An outline with more loops than this was drawn with them, as a spirograph is, however narrow they
// are.
const most_stray_loops = 3

// Each has a quarter of the limit before it, so the last has a four-thousandth of the first.
const finer_mendings = 6

// The edges at the positions `first` and `last` meet, and `tip` is a corner between them. `turns`
// is 1 if the loop runs counterclockwise, and -1 if it runs clockwise.
pub data Loop { first: Int, tip: Int, last: Int, turns: Int }

pub type Outline {
  pub readonly corners: List<Point>,
  pub readonly perimeter: F64,
  // The share of the perimeter that comes before each corner.
  distances: List<F64>,
  // Each edge's angle from the x axis. These don't wrap, so neighbors differ by the turn between
  // them.
  headings: List<F64>,
  pub readonly total_turn: F64,
  // A loop whose whole turn has been taken off the headings.
  unwound: Loop? = none,
  // The corners as they were given, if any have been mended. `turned` leaves them out.
  pub readonly drawn: List<Point>? = none,
} where corners.size >= 1 and distances.size == corners.size and headings.size == corners.size

// `winding` and `unseen` only settle which way the outline turns at hairpins. `unseen` is the
// widest gap that's too small to see.
pub fn Outline.new(take corners: List<Point>, winding: Winding, unseen: F64 = 0.0) -> Outline {
  require corners.size >= 1

  sides = sides_of(corners)
  lengths = sides.map(length_of)
  var reached = List<F64>(), perimeter = 0.0
  for length in lengths {
    reached.push(perimeter)
    perimeter += length
  }

  // Dividing last keeps every distance within the lap. An outline that's all in one place has no
  // lengths to go by, so its edges share alike.
  distances = List.filled_by(sides.size, k => if perimeter > 0.0 {
    reached[k] / perimeter
  } else {
    F64(k) / F64(sides.size)
  })

  directed = List.filled_by(sides.size, k => k).filter(k => lengths[k] / perimeter > negligible)
  (headings, total_turn) = headings_of(sides, directed, winding, unseen)
  Outline { corners, perimeter, distances, headings, total_turn }
}

// Returns an outline with its flaws mended, and the blur that they leave. Mending a narrow part can
// make its sides cross. So if the outline would have a loop, it's mended more finely or not at all,
// where that leaves it clear of itself.
pub fn Outline.mended(take corners: List<Point>, winding: Winding) -> (Outline, F64) {
  claim result.0.size() == corners.size

  mended = mend(corners)
  var outline = Outline.new(mended.corners, winding, mended.limit)
  if mended.blur > 0.0 { outline.drawn = corners }
  if outline.total_turn == winding.sign() * tau { return (outline, mended.blur) }
  if untangled(corners, winding) is some(as_drawn) { return (as_drawn, 0.0) }

  var limit = mended.limit, blur = mended.blur
  for _ in 0..finer_mendings {
    if blur == 0.0 { break }
    finer = mend(corners, limit / 4.0)
    if untangled(finer.corners, winding) is some(clear) {
      return (Outline { ..clear, drawn: corners }, finer.blur)
    }

    (limit, blur) = (finer.limit, finer.blur)
  }

  (outline, mended.blur)
}

// Returns the outline with these corners, or none unless it's clear of itself.
fn untangled(corners: [Point], winding: Winding) -> Outline? {
  claim if result is some(outline) { outline.size() == corners.size }

  // A real loop shows in the turns, which spares a sweep.
  outline = Outline.new(corners, winding)
  if outline.total_turn == winding.sign() * tau and not touches_itself(corners) {
    outline
  } else {
    none
  }
}

pub fn Outline.size(self) -> Size { @corners.size }

pub fn Outline.is_point(self) -> Bool { @perimeter == 0.0 }

pub fn Outline.corner(self, position: Int) -> Point { @corners[position.floor_mod(@size())] }

// Returns how far round the outline a corner is, where a whole lap is 1.
pub fn Outline.distance(self, position: Int) -> F64 {
  @distances[position.floor_mod(@size())] + F64(position.floor_div(@size()))
}

// Returns the position of the first corner that's at least this far round the outline.
pub fn Outline.position_at(self, distance: F64) -> Int {
  laps = (distance.ceil() - 1.0).to_int() else panic("distances are finite")
  @distances.partition_point(reached => reached < distance - F64(laps)) + laps * @size()
}

// Returns the place that's this far round the outline.
pub fn Outline.point_at(self, distance: F64) -> Point {
  next = @position_at(distance)
  (start, end) = (@distance(next - 1), @distance(next))
  @corner(next - 1)
    .mix(@corner(next), if end > start { (distance - start) / (end - start) } else { 0.0 })
}

pub fn Outline.heading(self, position: Int) -> F64 {
  @headings[position.floor_mod(@size())] + F64(position.floor_div(@size())) * @total_turn
}

// Returns the positions of some corners, from `first` round to the same again. Each step goes to
// the last corner within a stride, or else along one longer edge. The slack keeps rounding from
// giving two copies different steps.
pub fn Outline.lap(self, first: Int, stride: F64) -> List<Int> {
  var positions = List<Int>(), position = first
  while position < first + @size() {
    positions.push(position)
    here = @distance(position) + negligible
    position = max(@position_at(here + stride) - 1, @position_at(here))
  }

  positions.push(first + @size())
  positions
}

// Returns the positions of a lap from the first corner, and then of the same steps again, so that a
// lap from any of them is a slice.
pub fn Outline.two_laps(self, stride: F64) -> List<Int> {
  lap = @lap(0, stride)
  lap + lap[1..].map(position => position + @size())
}

// Returns the same outline, turned about its first corner and moved so that that's the origin.
pub fn Outline.turned(self, angle: F64) -> Outline {
  by_angle = cos_sin(angle)
  Outline {
    ..self,
    corners: @corners.map(corner => (corner - @corners[0]).rotate(by_angle)),
    headings: @headings.map(heading => heading + angle),
    drawn: none,
  }
}

// Returns the number of whole turns that a lap makes, counterclockwise.
pub fn Outline.whole_turns(self) -> Int {
  (@total_turn / tau).round().to_int() else panic("turns are finite")
}

// Returns the same outline, but turning the other way at a loop's tip, which cancels the loop.
pub fn Outline.unwinding(self, unwound: Loop) -> Outline {
  var headings = copy @headings
  for edit heading in headings[unwound.tip.floor_mod(@size())..] {
    heading -= tau * F64(unwound.turns)
  }

  Outline { ..self, headings, total_turn: tau * F64(@whole_turns() - unwound.turns), unwound }
}

// Returns the outline with headings that go straight into its unwound loop and straight out, and
// only turn at one corner. That's a pinned one if the loop has any, and otherwise its tip. The
// result is none if no loop was unwound.
pub fn Outline.smoothed(self, pinned: [Int]) -> Outline? {
  Loop { first, tip, last, .. } = try @unwound
  up_to_last = pinned.map(position => last - (last - position).floor_mod(@size()))
  corner = up_to_last.first_where(position => position > first) else tip
  var headings = copy @headings
  for position in first + 1..last {
    straight = @heading(if position < corner { first } else { last })
    headings[position.floor_mod(@size())] += straight - @heading(position)
  }

  Outline { ..self, headings }
}

// Returns each side's heading, and the sum of the turns. `directed` lists the sides that are long
// enough to have a direction. The others fan out evenly across the turn that they sit in, so that a
// repeated corner opens into a bevel.
fn headings_of(sides: [Point], directed: [Int], winding: Winding, unseen: F64) -> (List<F64>, F64) {
  var headings = List.filled(sides.size, 0.0)
  if directed.is_empty() { return (headings, 0.0) }

  angles = directed.map(k => sides[k].y.atan2(sides[k].x))
  var turns =
    List.filled_by(angles.size, k => wrap_angle(angles[(k + 1) % angles.size] - angles[k]))
  settle_hairpins(edit turns, directed.map(k => length_of(sides[k])), winding, unseen)
  total_turn = tau * (turns.sum() / tau).round()

  var heading = angles[0]
  for k, first in directed {
    next = if k + 1 < directed.size { directed[k + 1] } else { directed[0] + sides.size }
    for position in first..next {
      fanned = heading + turns[k] * F64(position - first) / F64(next - first)
      headings[position % sides.size] = fanned - F64(position / sides.size) * total_turn
    }

    heading += turns[k]
  }

  (headings, total_turn)
}

// Where an outline doubles back, a flaw or rounding can decide whether it seems to turn left or
// right, and the wrong choice would make the morph unwind a loop that can't be seen. So a hairpin
// turns the way that its sides show where they part. Turn k comes at the end of length k.
fn settle_hairpins(edit turns: List<F64>, lengths: [F64], winding: Winding, unseen: F64) {
  sign = winding.sign()
  measured = copy turns

  // Jitter can make one side of a line a little longer than the other, so this is short of half a
  // lap.
  far_end = 0.45 * lengths.sum()
  var reversals = List<Size>(), doubts = List<(F64, Size)>()
  for k, turn in measured {
    if turn.abs() <= hairpin { continue }
    Parting { reach, gap } = parting_from(k, measured, lengths, unseen, far_end)

    // Sides that never part are those of a line, whose ends both turn with the outline.
    side = if gap.abs() > unseen { gap } else if reach == far_end { sign } else { 0.0 }
    is_overruled = side.sign() == -turn.sign()
    if is_overruled { turns[k] -= tau * turn.sign() }
    if side == 0.0 and turn.abs() > pi - negligible {
      reversals.push(k)
    } else if side == 0.0 or is_overruled {
      doubts.push((gap.abs(), k))
    }
  }

  settle_reversals(edit turns, reversals, sign)
  settle_doubts(edit turns, doubts.sorted_by(((gap, _)) => gap).map(((_, k)) => k), sign)
}

// `gap` is how far apart a hairpin's sides are at the distance `reach` from its tip. It's positive
// if they're placed as they would be by a left turn.
data Parting { reach: F64, gap: F64 }

// Follows both sides of a hairpin until they're seen to part, one of them folds, or they reach
// `far_end`.
fn parting_from(tip: Size, turns: [F64], lengths: [F64], unseen: F64, far_end: F64) -> Parting {
  count = turns.size
  var back = tip, ahead = (tip + 1) % count, back_end = lengths[back], ahead_end = lengths[ahead]
  var reach = 0.0, gap = 0.0, angle = pi * turns[tip].sign() - turns[tip]
  loop {
    end = min(min(back_end, ahead_end), far_end)
    gap += (end - reach) * 2.0 * (angle.clamp(-pi, pi) / 2.0).sin()
    reach = end
    is_back = back_end <= ahead_end
    corner = if is_back { (back + count - 1) % count } else { ahead }
    if gap.abs() > unseen or reach == far_end or turns[corner].abs() > fold {
      return Parting { reach, gap }
    }

    angle -= turns[corner]
    if is_back {
      back = corner
      back_end += lengths[back]
    } else {
      ahead = (corner + 1) % count
      ahead_end += lengths[ahead]
    }
  }
}

// Settles the places where the outline doubles straight back, and whose sides don't show which way.
// Each is a spike, which turns with the outline, until that makes more than one lap. The rest are
// slits, and are told by the turns beside them.
fn settle_reversals(edit turns: List<F64>, take reversals: List<Size>, sign: F64) {
  count = turns.size
  for k in reversals { turns[k] = sign * pi }

  reversals.sort_by(k => -sign * (turns[(k + count - 1) % count] + turns[(k + 1) % count]))
  var laps = (sign * turns.sum() / tau).round()
  for k in reversals {
    if laps <= 1.0 { break }
    turns[k] = -sign * pi
    laps -= 1.0
  }
}

// Settles the hairpins whose sides fold again before they're seen to part, or part against the turn
// at the tip. As many are turned the other way as it takes to leave one lap, or none if that can't
// be done. `doubts` begins with the narrowest.
fn settle_doubts(edit turns: List<F64>, doubts: [Size], sign: F64) {
  excess = (turns.sum() / tau - sign).round().to_int() else panic("turns are finite")
  suspects = doubts.filter(k => turns[k] * F64(excess) > 0.0)
  if excess.abs() > min(suspects.size, most_stray_loops) { return }
  for k in suspects[..excess.abs()] { turns[k] -= tau * turns[k].sign() }
}
