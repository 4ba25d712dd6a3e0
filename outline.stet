// Describes a closed outline by the lengths and headings of its edges.
//
// Edge k runs from corner k to the next. A *position* counts corners or edges without wrapping, so
// that a walk can begin anywhere and go all the way round by counting up.
import math { tau }
import ./geometry { Point, cos_sin, length_of, negligible, sides_of, wrap_angle }
import ./hairpins { settle_hairpins }
import ./winding { Winding }

// The edges at the positions `first` and `last` meet, and `tip` is a corner between them. `turns`
// is 1 if the loop runs counterclockwise, and -1 if it runs clockwise.
pub data Loop { first: Int, tip: Int, last: Int, turns: Int }

pub type Outline {
  pub readonly corners: List<Point>,
  pub readonly perimeter: F64,
  // The share of the perimeter that comes before each corner.
  distances: List<F64>,
  // Each edge's angle from the x axis. These don't wrap, so neighbors differ by the turn between
  // them.
  headings: List<F64>,
  pub readonly total_turn: F64,
  // A loop whose whole turn has been taken off the headings.
  unwound: Loop? = none,
  // The corners as they were given, if any have been mended. `turned` leaves them out.
  pub readonly drawn: List<Point>? = none,
} where corners.size >= 1 and distances.size == corners.size and headings.size == corners.size

// `winding` and `unseen` only settle which way the outline turns at hairpins. `unseen` is the
// widest gap that's too small to see.
pub fn Outline.new(take corners: List<Point>, winding: Winding, unseen: F64 = 0.0) -> Outline {
  require corners.size >= 1

  sides = sides_of(corners)
  lengths = sides.map(length_of)
  var reached = List<F64>(), perimeter = 0.0
  for length in lengths {
    reached.push(perimeter)
    perimeter += length
  }

  // Dividing last keeps every distance within the lap. An outline that's all in one place has no
  // lengths to go by, so its edges share alike.
  distances = List.filled_by(sides.size, k => if perimeter > 0.0 {
    reached[k] / perimeter
  } else {
    F64(k) / F64(sides.size)
  })

  directed = List.filled_by(sides.size, k => k).filter(k => lengths[k] / perimeter > negligible)
  (headings, total_turn) = headings_of(sides, directed, winding, unseen)
  Outline { corners, perimeter, distances, headings, total_turn }
}

// Returns the same outline, with a record of the corners that it was mended from.
pub fn Outline.mended_from(take self, take drawn: List<Point>) -> Outline {
  Outline { ..self, drawn }
}

pub fn Outline.size(self) -> Size { @corners.size }

pub fn Outline.is_point(self) -> Bool { @perimeter == 0.0 }

pub fn Outline.corner(self, position: Int) -> Point { @corners[position.floor_mod(@size())] }

// Returns how far round the outline a corner is, where a whole lap is 1.
pub fn Outline.distance(self, position: Int) -> F64 {
  @distances[position.floor_mod(@size())] + F64(position.floor_div(@size()))
}

// Returns the position of the first corner that's at least this far round the outline.
pub fn Outline.position_at(self, distance: F64) -> Int {
  laps = (distance.ceil() - 1.0).to_int() else panic("distances are finite")
  @distances.partition_point(reached => reached < distance - F64(laps)) + laps * @size()
}

// Returns the place that's this far round the outline.
pub fn Outline.point_at(self, distance: F64) -> Point {
  next = @position_at(distance)
  (start, end) = (@distance(next - 1), @distance(next))
  @corner(next - 1)
    .mix(@corner(next), if end > start { (distance - start) / (end - start) } else { 0.0 })
}

pub fn Outline.heading(self, position: Int) -> F64 {
  @headings[position.floor_mod(@size())] + F64(position.floor_div(@size())) * @total_turn
}

// Returns the positions of some corners, from `first` round to the same again. Each step goes to
// the last corner within a stride, or else along one longer edge. The slack keeps rounding from
// giving two copies different steps.
pub fn Outline.lap(self, first: Int, stride: F64) -> List<Int> {
  var positions = List<Int>(), position = first
  while position < first + @size() {
    positions.push(position)
    here = @distance(position) + negligible
    position = max(@position_at(here + stride) - 1, @position_at(here))
  }

  positions.push(first + @size())
  positions
}

// Returns the positions of a lap from the first corner, and then of the same steps again, so that a
// lap from any of them is a slice.
pub fn Outline.two_laps(self, stride: F64) -> List<Int> {
  lap = @lap(0, stride)
  lap + lap[1..].map(position => position + @size())
}

// Returns the same outline, turned about its first corner and moved so that that's the origin.
pub fn Outline.turned(self, angle: F64) -> Outline {
  by_angle = cos_sin(angle)
  Outline {
    ..self,
    corners: @corners.map(corner => (corner - @corners[0]).rotate(by_angle)),
    headings: @headings.map(heading => heading + angle),
    drawn: none,
  }
}

// Returns the number of whole turns that a lap makes, counterclockwise.
pub fn Outline.whole_turns(self) -> Int {
  (@total_turn / tau).round().to_int() else panic("turns are finite")
}

// Returns the same outline, but turning the other way at a loop's tip, which cancels the loop.
pub fn Outline.unwinding(self, unwound: Loop) -> Outline {
  var headings = copy @headings
  for edit heading in headings[unwound.tip.floor_mod(@size())..] {
    heading -= tau * F64(unwound.turns)
  }

  Outline { ..self, headings, total_turn: tau * F64(@whole_turns() - unwound.turns), unwound }
}

// Returns the outline with headings that go straight into its unwound loop and straight out, and
// only turn at one corner. That's a pinned one if the loop has any, and otherwise its tip. The
// result is none if no loop was unwound.
pub fn Outline.smoothed(self, pinned: [Int]) -> Outline? {
  Loop { first, tip, last, .. } = try @unwound
  up_to_last = pinned.map(position => last - (last - position).floor_mod(@size()))
  corner = up_to_last.first_where(position => position > first) else tip
  var headings = copy @headings
  for position in first + 1..last {
    straight = @heading(if position < corner { first } else { last })
    headings[position.floor_mod(@size())] += straight - @heading(position)
  }

  Outline { ..self, headings }
}

// Returns each side's heading, and the sum of the turns. `directed` lists the sides that are long
// enough to have a direction. The others fan out evenly across the turn that they sit in, so that a
// repeated corner opens into a bevel.
fn headings_of(sides: [Point], directed: [Int], winding: Winding, unseen: F64) -> (List<F64>, F64) {
  var headings = List.filled(sides.size, 0.0)
  if directed.is_empty() { return (headings, 0.0) }

  angles = directed.map(k => sides[k].y.atan2(sides[k].x))
  var turns =
    List.filled_by(angles.size, k => wrap_angle(angles[(k + 1) % angles.size] - angles[k]))
  settle_hairpins(edit turns, directed.map(k => length_of(sides[k])), winding, unseen)
  total_turn = tau * (turns.sum() / tau).round()

  var heading = angles[0]
  for k, first in directed {
    next = if k + 1 < directed.size { directed[k + 1] } else { directed[0] + sides.size }
    for position in first..next {
      fanned = heading + turns[k] * F64(position - first) / F64(next - first)
      headings[position % sides.size] = fanned - F64(position / sides.size) * total_turn
    }

    heading += turns[k]
  }

  (headings, total_turn)
}
