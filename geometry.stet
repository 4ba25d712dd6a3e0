// Small measurements on points, edges and closed lists of points.
import math { tau }
import vectors { Vec2, vec2 }
import ./morph { area_share }

pub type Point = Vec2<F64>

// Detail below this share of the perimeter is taken for rounding error.
pub const negligible = 1e-9

// Vec2.length squares its parts, which fails on very large and very small outlines.
pub fn length_of(side: Point) -> F64 { side.x.hypot(side.y) }

// Returns the same angle, between -pi and pi.
pub fn wrap_angle(angle: F64) -> F64 { angle - tau * (angle / tau).round() }

// Returns an angle in the form that Vec2.rotate takes.
pub fn cos_sin(angle: F64) -> Point { vec2(angle.cos(), angle.sin()) }

pub fn sides_of(corners: [Point]) -> List<Point> {
  List.filled_by(corners.size, k => corners[(k + 1) % corners.size] - corners[k])
}

pub fn perimeter_of(corners: [Point]) -> F64 { sides_of(corners).sum(length_of) }

// The area is negative if the corners run clockwise.
pub fn area_of(corners: [Point]) -> F64 {
  var twice = 0.0
  for k in 2..corners.size {
    twice += (corners[k - 1] - corners[0]).cross(corners[k] - corners[0])
  }

  twice / 2.0
}

// Returns the area in square perimeters, which keeps the products from overflowing or vanishing.
pub fn relative_area(corners: [Point]) -> F64 {
  claim identical(result, area_share(corners))

  perimeter = perimeter_of(corners)
  if perimeter == 0.0 { return 0.0 }

  offsets = corners.map(corner => (corner - corners[0]) / perimeter)
  var area = 0.0
  for k in 1..offsets.size { area += offsets[k - 1].cross(offsets[k]) / 2.0 }

  area
}

pub fn mix(start: F64, finish: F64, fraction: F64) -> F64 { start + (finish - start) * fraction }

// The result is positive for a point to the left of the line from `start` to `end`, and negative
// for one to its right.
pub fn side_of_line(start: Point, end: Point, point: Point) -> F64 {
  (end - start).cross(point - start)
}

// Returns whether c and d are on opposite sides of the line through a and b, and neither is on it.
pub fn separates(a: Point, b: Point, c: Point, d: Point) -> Bool {
  side_of_line(a, b, c) * side_of_line(a, b, d) < 0.0
}

// Returns whether the edge from a to b and the one from c to d each reach or cross the other's
// line.
pub fn straddle_each_other(a: Point, b: Point, c: Point, d: Point) -> Bool {
  is_straddled(a, b, c, d) and is_straddled(c, d, a, b)
}

fn is_straddled(a: Point, b: Point, c: Point, d: Point) -> Bool {
  (first, second) = (side_of_line(a, b, c), side_of_line(a, b, d))
  min(first, second) <= 0.0 <= max(first, second)
}

// Returns the place on the edge from `start` to `end` that's nearest to a point.
pub fn nearest_on(start: Point, end: Point, point: Point) -> Point {
  side = end - start
  square = side.length_squared()
  if square > 0.0 {
    start + side * ((point - start).dot(side) / square).clamp(0.0, 1.0)
  } else {
    start
  }
}

// Returns the scale that puts a point on an edge, if there's a positive one.
pub fn ray_to(point: Point, start: Point, end: Point) -> F64? {
  (before, after) = (point.cross(start), point.cross(end))
  if before == after or not (min(before, after) <= 0.0 <= max(before, after)) { return none }
  scale = start.mix(end, before / (before - after)).dot(point) / point.length_squared()
  if scale > 0.0 { scale } else { none }
}

pub data Balance { center: Point, perimeter: F64 }

// Returns an outline's length, and where it would balance if it were made of wire. Unlike the mean
// of the vertices, that doesn't move when a vertex is inserted.
pub fn balance(vertices: [Point]) -> Balance {
  require vertices.size >= 1

  sides = sides_of(vertices)
  lengths = sides.map(length_of)
  perimeter = lengths.sum()
  if perimeter == 0.0 { return Balance { center: vertices[0], perimeter } }

  var offset = vec2(0.0, 0.0)
  for k, side in sides {
    offset += (vertices[k] - vertices[0] + side / 2.0) * (lengths[k] / perimeter)
  }

  Balance { center: vertices[0] + offset, perimeter }
}

// Returns the distance from a center to the farthest vertex.
pub fn reach_of(vertices: [Point], center: Point) -> F64 {
  var reach = 0.0
  for vertex in vertices { reach = max(reach, length_of(vertex - center)) }
  reach
}

// The least upright box round some points.
pub data Bounds { low: Point, high: Point }

pub fn Bounds.new(points: [Point]) -> Bounds {
  require points.size >= 1

  var low = points[0], high = points[0]
  for point in points { (low, high) = (low.min(point), high.max(point)) }
  Bounds { low, high }
}

pub fn Bounds.around(center: Point, radius: F64) -> Bounds {
  Bounds { low: center - vec2(radius, radius), high: center + vec2(radius, radius) }
}

pub fn Bounds.joined(self, other: Bounds) -> Bounds {
  Bounds { low: @low.min(other.low), high: @high.max(other.high) }
}

pub fn Bounds.meets(self, other: Bounds) -> Bool {
  @low.x <= other.high.x
    and other.low.x <= @high.x
    and @low.y <= other.high.y
    and other.low.y <= @high.y
}

// Returns the length of the longer side.
pub fn Bounds.extent(self) -> F64 { (@high - @low).max_abs_component() }
