// Measures outlines. This uses none of the package's code, so that one slip can't change both.
import vectors { Vec2, vec2 }

type Point = Vec2<F64>

pub fn distance(a: Point, b: Point) -> F64 { (a.x - b.x).hypot(a.y - b.y) }

pub fn perimeter(corners: [Point]) -> F64 {
  List.filled_by(corners.size, k => distance(corners[k], corners[(k + 1) % corners.size])).sum()
}

// Returns the area, which is negative if the corners run clockwise.
pub fn area(corners: [Point]) -> F64 {
  List.filled_by(corners.size, k => corners[k].cross(corners[(k + 1) % corners.size])).sum() / 2.0
}

// Returns the area that the shape would have if its perimeter were 1.
pub fn plumpness(corners: [Point]) -> F64 { area(corners) / perimeter(corners).powi(2) }

// Returns the center of an outline as a loop of wire, with all its vertices counted.
pub fn wire_center(corners: [Point]) -> Point {
  if perimeter(corners) == 0.0 { return corners[0] }
  var moment = vec2(0.0, 0.0)
  for k, corner in corners {
    next = corners[(k + 1) % corners.size]
    moment += (corner + next) / 2.0 * distance(corner, next)
  }

  moment / perimeter(corners)
}

// Moves an outline so that its center as a loop of wire is on the origin.
pub fn less_wire_center(corners: [Point]) -> List<Point> {
  corners.map(p => p - wire_center(corners))
}

// Moves an outline so that the mean of its corners is on the origin.
pub fn less_mean(corners: [Point]) -> List<Point> {
  mean = vec2(corners.sum(corner => corner.x), corners.sum(corner => corner.y)) / F64(corners.size)
  corners.map(corner => corner - mean)
}

pub fn reach_of(corners: [Point]) -> F64 {
  center = wire_center(corners)
  corners.map(corner => distance(corner, center)).max() else panic("there's a corner")
}

// This is the README's limit on flaws.
pub fn limit_of(corners: [Point]) -> F64 {
  min(0.0021 * perimeter(corners), 0.1 * reach_of(corners))
}

// Returns the farthest that any vertex is from its counterpart, or infinity if one isn't finite.
pub fn difference(a: [Point], b: [Point]) -> F64 {
  require a.size == b.size

  var farthest = 0.0
  for k, point in a {
    if not point.is_finite() or not b[k].is_finite() { return F64.infinity() }
    farthest = max(farthest, distance(point, b[k]))
  }

  farthest
}

// Returns whether an outline has these corners and no others, in any order.
pub fn is_like(vertices: [Point], corners: [Point]) -> Bool {
  corners.all(corner => vertices.any(vertex => distance(vertex, corner) < 1e-9))
    and area(vertices).abs().is_near(area(corners).abs(), 1e-9)
}

pub fn is_all_at(vertices: [Point], x: F64, y: F64) -> Bool {
  vertices.all(vertex => distance(vertex, vec2(x, y)) < 1e-9)
}

pub fn first_crossing(corners: [Point]) -> (Int, Int)? {
  for k in 0..corners.size {
    for j in 0..k - 1 {
      (a, b, c, d) = (corners[j], corners[j + 1], corners[k], corners[(k + 1) % corners.size])
      if separates(a, b, c, d) and separates(c, d, a, b) { return (j, k) }
    }
  }

  none
}

// Returns whether c and d are on opposite sides of the line through a and b.
fn separates(a: Point, b: Point, c: Point, d: Point) -> Bool {
  (b - a).cross(c - a) * (b - a).cross(d - a) < 0.0
}

// Returns how far a point is inside an outline, which is negative if it's outside.
pub fn depth_in(corners: [Point], point: Point) -> F64 {
  var least = F64.infinity(), is_inside = false
  for k, a in corners {
    b = corners[(k + 1) % corners.size]
    along = if a == b { 0.0 } else { (point - a).dot(b - a) / (b - a).length_squared() }
    least = min(least, (point - a.mix(b, along.clamp(0.0, 1.0))).length())
    if (a.y > point.y) != (b.y > point.y) and point.x < a.mix(b, (point.y - a.y) / (b.y - a.y)).x {
      is_inside = not is_inside
    }
  }

  if is_inside { least } else { -least }
}

// Returns the depth in `other` of each vertex, and of each piece that `other` cuts the edges into.
pub fn depths_in(other: [Point], vertices: [Point]) -> List<F64> {
  var probes = copy vertices
  for j, a in vertices {
    side = vertices[(j + 1) % vertices.size] - a
    var cuts: List<F64> = [0.0, 1.0]
    for k, c in other {
      across = other[(k + 1) % other.size] - c
      (own, theirs) =
        ((c - a).cross(across) / side.cross(across), (c - a).cross(side) / side.cross(across))
      if 0.0 < own < 1.0 and 0.0 <= theirs <= 1.0 { cuts.push(own) }
    }

    cuts.sort()
    for k in 1..cuts.size { probes.push(a + side * ((cuts[k - 1] + cuts[k]) / 2.0)) }
  }

  probes.map(probe => depth_in(other, probe))
}

// Returns how far the farthest vertex is from an outline's edges.
pub fn straying(frame: [Point], corners: [Point]) -> F64 {
  frame.map(vertex => depth_in(corners, vertex).abs()).max() else panic("a frame has a vertex")
}

// Returns the least distance between a hole and its part's side. It's negative if the hole is out.
pub fn stroke(part: [Point], hole: [Point]) -> F64 {
  gaps = depths_in(part, hole) + part.map(vertex => -depth_in(hole, vertex))
  gaps.min() else panic("an outline has a vertex")
}
