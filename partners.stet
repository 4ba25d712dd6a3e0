// Chooses which outline becomes which, by their sizes and places.
import graph
import ./geometry { Bounds, Point, balance, cos_sin, length_of, reach_of }
import ./motion { Axes, Setting }
import ./nesting { side_of }

// An outline's size and place, in the axes of its shape or holder. `side` is that of a square with
// its area. One of the places is its own, and the other is where its holder would carry it.
pub data Profile { side: F64, width: F64, at_start: Point, at_finish: Point }

pub fn Profile.new(corners: [Point], axes: Axes) -> Profile {
  center = balance(corners).center
  unit = if axes.unit > 0.0 { axes.unit } else { 1.0 }
  Profile {
    side: side_of(corners) / unit,
    width: 2.0 * reach_of(corners, center) / unit,
    at_start: axes.local(center),
    at_finish: axes.local(center),
  }
}

pub fn Profile.held_at_start(corners: [Point], start: Setting, finish: Setting) -> Profile {
  own = Profile.new(corners, start.axes)
  Profile { ..own, at_finish: start.carried(own.at_start, finish) }
}

pub fn Profile.held_at_finish(corners: [Point], start: Setting, finish: Setting) -> Profile {
  own = Profile.new(corners, finish.axes)
  Profile { ..own, at_start: finish.carried(own.at_finish, start) }
}

// Returns the axes of the box round a whole shape.
pub fn axes_of(shape: [List<Point>]) -> Axes {
  corners: List<Point> = if shape.is_empty() {
    [Point.zero()]
  } else {
    shape.flat_map(each => each)
  }

  Bounds { low, high } = Bounds.new(corners)
  Axes { center: (low + high) / 2.0, unit: length_of(high - low) / 2.0, heading: cos_sin(0.0) }
}

fn Profile.difference(self, other: Profile) -> F64 {
  places =
    (@at_start - other.at_start).length_squared() + (@at_finish - other.at_finish).length_squared()
  (@side - other.side).powi(2) + (@width - other.width).powi(2) + places / 2.0
}

// Makes as many pairs as there can be, with the least difference in all. Returns the index in `to`
// of each partner.
pub fn partners_for(from: [Profile], to: [Profile]) -> List<Size?> {
  var most = 1.0
  for a in from {
    for b in to { most = max(most, a.difference(b)) }
  }

  var costs = List<u32>()
  for a in from {
    for b in to {
      cost = (a.difference(b) / most * F64(u32.max_value())).round()
      costs.push(u32(cost.to_int() else panic("differences are finite")))
    }
  }

  graph.min_cost_assignment(from.size, to.size, costs).map(partner => partner.map(k => Size(k)))
}
