// Finds out which of a shape's outlines holds which.
import ./geometry { Point, perimeter_of, relative_area }
import ./wall { Wall }

// Outlines go by their indexes in the shape. Those in `unheld`, and in each list of `held`, are in
// order from left to right, so that the way they were listed doesn't show.
pub data Nesting {
  holders: List<Size?>,
  depths: List<Int>,
  unheld: List<Size>,
  held: List<List<Size>>,
  // Whether the shape is a frame, whose outlines needn't be clear of each other.
  is_of_frame: Bool = false,
}

// These two outlines cross or touch, and at least one has a holder.
pub data Touch { first: Size, second: Size }

pub fn Nesting.new(shape: [List<Point>]) -> Nesting fails Touch {
  walls = shape.map(corners => Wall.new(corners))
  sides = shape.map(corners => side_of(corners))
  order = left_to_right(shape)
  var holders: List<Size?> = List.filled(shape.size, none), depths = List.filled(shape.size, 0)
  for rank, k in order {
    // An outline that crosses itself can have less area on balance than one that it surrounds, so
    // depth counts first.
    around = order[..rank].filter(other => encloses(walls[other], walls[k]))
    if around.min_by(other => (-depths[other], sides[other])) is some(holder) {
      (holders[k], depths[k]) = (holder, depths[holder] + 1)
    }
  }

  for second in 0..shape.size {
    for first in 0..second {
      is_either_held = depths[first] > 0 or depths[second] > 0
      if is_either_held and walls[first].touches(walls[second]) { fail Touch { first, second } }
    }
  }

  Nesting.of_holders(holders, depths, order)
}

// A frame's outlines keep the holders that its plan gave them, each of which comes before what it
// holds. Their places can't tell, since a hole may touch its part, and one part may cover another.
pub fn Nesting.of_frame(frame: [List<Point>], holders: [Size?]) -> Nesting {
  var depths = List<Int>()
  for holder in holders {
    depths.push(if holder is some(k) { depths[k] + 1 } else { 0 })
  }

  Nesting { ..Nesting.of_holders(holders, depths, left_to_right(frame)), is_of_frame: true }
}

fn Nesting.of_holders(take holders: [Size?], take depths: List<Int>, order: [Size]) -> Nesting {
  var unheld = List<Size>(), held = List.filled(order.size, List<Size>())
  for k in order {
    if holders[k] is some(holder) { held[holder].push(k) } else { unheld.push(k) }
  }

  Nesting { holders, depths, unheld, held }
}

// A point that stands in for a missing partner has no index, and holds nothing.
pub fn Nesting.held_by(self, index: Size?) -> List<Size> {
  if index is some(holder) { @held[holder] } else { [] }
}

// Returns the side of a square with an outline's area, which can't overflow as the area could.
pub fn side_of(corners: [Point]) -> F64 {
  relative_area(corners).abs().sqrt() * perimeter_of(corners)
}

fn left_to_right(shape: [List<Point>]) -> List<Size> {
  leftmost = shape.map(corners => leftmost_of(corners))
  var order: List<Size> = List.filled_by(shape.size, k => k)
  order.sort_by(k => leftmost[k])
  order
}

fn leftmost_of(corners: [Point]) -> (F64, F64) {
  leftmost = corners.min_by(corner => (corner.x, corner.y)) else panic("an outline has a corner")
  (leftmost.x, leftmost.y)
}

fn encloses(outer: Wall, inner: Wall) -> Bool {
  outer.surrounds(inner.ring[0]) and not outer.touches(inner)
}
