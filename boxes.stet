// Recognizes a *box*, which is a rectangle at any angle. It may repeat its corners, and have more
// along its sides, as a frame often does.
import ./geometry { Point, length_of, negligible, perimeter_of, wrap_angle }
import ./outline { Outline }
import ./overlay { Pair }

// Rounding can put the heading of a very short edge out by this angle.
const slack = 1e-6

// Returns the indexes of a box's four right angles, in order, or none if the outline isn't a box.
fn right_angles(corners: [Point]) -> List<Int>? {
  shortest = negligible * perimeter_of(corners)

  // Each side is the index where it begins, and its direction.
  var sides = List<(Int, Point)>()
  for k, corner in corners {
    edge = corners[(k + 1) % corners.size] - corner
    if length_of(edge) <= shortest { continue }
    direction = edge / length_of(edge)
    if sides.last() is some((_, before)) {
      if (direction - before).length() <= slack { continue }
      if direction.dot(before).abs() > slack { return none }
    }

    sides.push((k, direction))
  }

  // The list may begin partway along a side.
  if sides.size == 5 and (sides[0].1 - sides[4].1).length() <= slack { _ = sides.remove(0) }
  if sides.size == 4 { sides.map(side => side.0) } else { none }
}

pub fn is_box(corners: [Point]) -> Bool { right_angles(corners) is not none }

// The positions of two boxes' right angles. Those of `to` go round twice. `turns` has the turn that
// takes the first box's first side to each side of the other.
pub type Boxes { from: List<Int>, to: List<Int>, turns: List<F64> }

// Returns none unless both outlines are boxes.
pub fn Boxes.of(from: Outline, to: Outline) -> Boxes? {
  (own, theirs) = (try right_angles(from.corners), try right_angles(to.corners))
  turns = theirs.map(position => to.heading(position) - from.heading(own[0]))
  Boxes { from: own, to: theirs + theirs.map(position => position + to.size()), turns }
}

// Pairs the right angles. They only make a quarter turn if `turn` is most of one.
pub fn Boxes.pairs(self, turn: F64) -> List<Pair> {
  first = @turns.find_min_by(each => wrap_angle(each - turn).abs() + wrap_angle(each).abs() / 2.0)
    else panic("a box has corners")
  List.filled_by(4, k => Pair { from: @from[k], to: @to[first + k] })
}

// Returns whether both outlines are boxes, and the hole is the same distance in from every side.
pub fn has_even_stroke(part: [Point], hole: [Point]) -> Bool {
  outer = right_angles(part) else return false
  inner = right_angles(hole) else return false
  var gaps = List<F64>()
  for k, index in outer {
    side = part[outer[(k + 1) % 4]] - part[index]
    depths = inner.map(corner => (side / length_of(side)).cross(hole[corner] - part[index]).abs())
    gaps.extend(depths.sorted()[..2])
  }

  gaps.all(gap => (gap - gaps[0]).abs() <= slack * gaps[0])
}

// Returns the way from each of a box's right angles to the nearest of its hole's.
fn insets(part: [Point], hole: [Point]) -> List<Point>? {
  (outer, inner) = (try right_angles(part), try right_angles(hole))
  outer.filter_map(k => inner.map(j => hole[j] - part[k]).min_by(length_of))
}

// Returns whether two outlined boxes have the same stroke on each side. Each is a part and a hole.
pub fn have_same_strokes(from: [List<Point>; 2], to: [List<Point>; 2]) -> Bool {
  first = insets(from[0], from[1]) else return false
  last = insets(to[0], to[1]) else return false
  first.all(own => last.any(theirs => length_of(theirs - own) <= slack * length_of(own)))
}
