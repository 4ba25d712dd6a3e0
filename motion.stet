// Describes how an outline moves as a whole, which is what carries the outlines that it holds.
import ./blend { Pose }
import ./geometry { Point, cos_sin, nearest_on, negligible, reach_of }
import ./wall { Wall }

// The lists have an item for the start and one for the finish. The centers leave flaws out.
pub data Motion { centers: [Point; 2], reaches: [F64; 2], turn: F64 }

pub fn Motion.new(start: Pose, finish: Pose) -> Motion {
  Motion {
    centers: [start.center, finish.center],
    reaches: [reach_of(start.vertices, start.center), reach_of(finish.vertices, finish.center)],
    turn: finish.turn_from(start),
  }
}

// Returns whether the outline grows from a point or shrinks to one.
pub fn Motion.has_point_end(self) -> Bool { @reaches.has(0.0) }

// Returns whether the outline's shape is lost at either end.
pub fn Motion.is_ever_lost(self) -> Bool { @axes_at(0.0).is_lost() or @axes_at(1.0).is_lost() }

pub fn Motion.axes_at(self, fraction: F64) -> Axes {
  // This rounds just as the center of a blended frame does.
  center = @centers[0] + (@centers[1] - @centers[0]) * fraction
  Axes {
    center: if fraction == 1.0 { @centers[1] } else { center },
    unit: @reaches[0] * (1.0 - fraction) + @reaches[1] * fraction,
    heading: cos_sin(@turn * fraction),
  }
}

// Seen in its own axes, an outline stays on the origin, doesn't turn, and reaches about 1.
pub data Axes { center: Point, unit: F64, heading: Point }

// Returns whether the outline is a point, or so far from the origin that its shape is lost in
// rounding.
pub fn Axes.is_lost(self) -> Bool { @unit <= F64.epsilon() * @center.max_abs_component() }

pub fn Axes.local(self, point: Point) -> Point {
  if @unit == 0.0 { return Point.zero() }
  ((point - @center) / @unit).rotate(Point { ..@heading, y: -@heading.y })
}

// One end of a holder's morph, with its wall in its own axes.
pub type Setting { pub readonly axes: Axes, wall: Wall }

pub fn Setting.new(vertices: [Point], axes: Axes) -> Setting {
  Setting { axes, wall: Wall.new(vertices.map(vertex => axes.local(vertex))) }
}

// Returns where a place in the holder is carried to at its other end. It moves as the vertices do
// on average, by Floater's mean value weights. Those are all taken as positive, so that they can't
// cancel out in a holder that winds or crosses itself.
pub fn Setting.carried(self, place: Point, other: Setting) -> Point {
  (own, theirs) = (@wall.ring[..], other.wall.ring[..])
  var moved = Point.zero(), total = 0.0
  for k in 1..own.size {
    (a, b) = (own[k - 1] - place, own[k] - place)
    (to_a, to_b) = (max(a.length(), negligible), max(b.length(), negligible))

    // This is the tangent of half the angle that the edge fills.
    tangent = (a / to_a - b / to_b).length() / max((a / to_a + b / to_b).length(), negligible)
    moved += (theirs[k - 1] - own[k - 1]) * (tangent / to_a)
    moved += (theirs[k] - own[k]) * (tangent / to_b)
    total += tangent / to_a + tangent / to_b
  }

  if total > 0.0 { place + moved / total } else { place }
}

// Returns the nearest offset from the holder's center that isn't outside it. Both have the holder's
// turn taken off.
pub fn Setting.brought_inside(self, offset: Point) -> Point {
  place = offset / @axes.unit
  if @axes.unit == 0.0 or @wall.surrounds(place) { return offset }
  on_edges =
    List.filled_by(@wall.ring.size - 1, k => nearest_on(@wall.ring[k], @wall.ring[k + 1], place))
  nearest =
    on_edges.min_by(each => (each - place).length_squared()) else panic("a wall has an edge")
  nearest * @axes.unit
}
