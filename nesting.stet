// Finds out which of a shape's outlines holds which.
import ./geometry { Point, perimeter_of }
import ./outline { relative_area }
import ./wall { Wall }

// Outlines go by their indexes in the shape. Those in `unheld`, and in each list of `held`, are in
// order from left to right, so that the way they were listed doesn't show.
pub data Nesting {
  holders: List<Size?>,
  depths: List<Int>,
  unheld: List<Size>,
  held: List<List<Size>>,
}

// These two outlines cross or touch, and at least one has a holder.
pub data Touch { first: Size, second: Size }

pub fn Nesting.new(shape: [List<Point>]) -> Nesting fails Touch {
  walls = shape.map(corners => Wall.new(corners))
  sides = shape.map(corners => side_of(corners))
  leftmost = shape.map(corners => leftmost_of(corners))
  var order: List<Size> = List.filled_by(shape.size, k => k)
  order.sort_by(k => leftmost[k])

  var nesting = Nesting {
    holders: List.filled(shape.size, none),
    depths: List.filled(shape.size, 0),
    unheld: [],
    held: List.filled(shape.size, []),
  }

  for rank, k in order {
    // An outline that crosses itself can have less area on balance than one that it surrounds, so
    // depth counts first.
    around = order[..rank].filter(other => encloses(walls[other], walls[k]))
    if around.min_by(other => (-nesting.depths[other], sides[other])) is some(holder) {
      (nesting.holders[k], nesting.depths[k]) = (holder, nesting.depths[holder] + 1)
      nesting.held[holder].push(k)
    } else {
      nesting.unheld.push(k)
    }
  }

  for second in 0..shape.size {
    for first in 0..second {
      is_either_held = nesting.depths[first] > 0 or nesting.depths[second] > 0
      if is_either_held and walls[first].touches(walls[second]) { fail Touch { first, second } }
    }
  }

  nesting
}

// A point that stands in for a missing partner has no index, and holds nothing.
pub fn Nesting.held_by(self, index: Size?) -> List<Size> {
  if index is some(holder) { @held[holder] } else { [] }
}

// Returns the side of a square with an outline's area, which can't overflow as the area could.
pub fn side_of(corners: [Point]) -> F64 {
  relative_area(corners).abs().sqrt() * perimeter_of(corners)
}

fn leftmost_of(corners: [Point]) -> (F64, F64) {
  leftmost = corners.min_by(corner => (corner.x, corner.y)) else panic("an outline has a corner")
  (leftmost.x, leftmost.y)
}

fn encloses(outer: Wall, inner: Wall) -> Bool {
  outer.surrounds(inner.ring[0]) and not outer.touches(inner)
}
