// Outlines and measurements that the tests share. They use none of the package's code.
import math { tau }
import random
import vectors { Vec2, vec2 }

type Point = Vec2<F64>

pub fn points(pairs: [(Int, Int)]) -> List<Point> { pairs.map(((x, y)) => vec2(F64(x), F64(y))) }

pub fn rectangle(width: Int, height: Int) -> List<Point> {
  points([(0, 0), (width, 0), (width, height), (0, height)])
}

pub fn polygon(count: Size) -> List<Point> {
  List.filled_by(count, k => direction(tau * F64(k) / F64(count)))
}

pub fn direction(angle: F64) -> Point { vec2(angle.cos(), angle.sin()) }

pub fn distance(a: Point, b: Point) -> F64 { (a.x - b.x).hypot(a.y - b.y) }

pub fn perimeter(corners: [Point]) -> F64 {
  List.filled_by(corners.size, k => distance(corners[k], corners[(k + 1) % corners.size])).sum()
}

// Returns the farthest that any vertex is from its counterpart, or infinity if one isn't finite.
pub fn difference(a: [Point], b: [Point]) -> F64 {
  require a.size == b.size

  var farthest = 0.0
  for k, point in a {
    if not point.is_finite() or not b[k].is_finite() { return F64.infinity() }
    farthest = max(farthest, distance(point, b[k]))
  }

  farthest
}

pub fn star(tips: Size) -> List<Point> {
  List.filled_by(
    2 * tips,
    k => direction(tau * F64(k) / F64(2 * tips)) * if k % 2 == 0 { 1.0 } else { 0.4 },
  )
}

pub fn arrow() -> List<Point> {
  points([(0, 2), (6, 2), (6, 0), (10, 3), (6, 6), (6, 4), (0, 4)])
}

pub fn thin_u() -> List<Point> {
  points([(4, 4), (6, 4), (6, 18), (18, 18), (18, 4), (20, 4), (20, 20), (4, 20)])
}

pub fn turned(corners: [Point], angle: F64) -> List<Point> {
  corners.map(corner => corner.rotate(direction(angle)))
}

// Returns the same outline, listed from another corner.
pub fn relisted(corners: [Point], first: Size) -> List<Point> {
  corners[first..] + corners[..first]
}

// A strip between two arcs, which is `angle` radians long. Its ends are the corners 24 to 25 and 49
// to 0.
pub fn horseshoe(angle: F64) -> List<Point> {
  arc = List.filled_by(25, k => direction(angle * (F64(k) / 24.0 - 0.5) - tau / 4.0))
  arc + arc.reversed().map(point => point * 0.65)
}

// Returns the area, which is negative if the corners run clockwise.
pub fn area(corners: [Point]) -> F64 {
  List.filled_by(corners.size, k => corners[k].cross(corners[(k + 1) % corners.size])).sum() / 2.0
}

// Returns a random outline in the unit square that doesn't cross itself, and runs counterclockwise.
pub fn blob(count: Size, seed: u64) -> List<Point> {
  var rng = random.new(seed)
  var corners = List.filled_by(count, _ => vec2(rng.float(), rng.float()))

  // Undoing a crossing shortens the outline, so this ends.
  while first_crossing(corners) is some((j, k)) { corners[j + 1..=k].reverse() }
  if area(corners) > 0.0 { corners } else { corners.reversed() }
}

pub fn first_crossing(corners: [Point]) -> (Int, Int)? {
  for k in 0..corners.size {
    for j in 0..k - 1 {
      (a, b, c, d) = (corners[j], corners[j + 1], corners[k], corners[(k + 1) % corners.size])
      if separates(a, b, c, d) and separates(c, d, a, b) { return (j, k) }
    }
  }

  none
}

// Returns whether c and d are on opposite sides of the line through a and b.
fn separates(a: Point, b: Point, c: Point, d: Point) -> Bool {
  (b - a).cross(c - a) * (b - a).cross(d - a) < 0.0
}

// Returns the center of an outline as a loop of wire, with all its vertices counted.
pub fn wire_center(corners: [Point]) -> Point {
  if perimeter(corners) == 0.0 { return corners[0] }
  var moment = vec2(0.0, 0.0)
  for k, corner in corners {
    next = corners[(k + 1) % corners.size]
    moment += (corner + next) / 2.0 * distance(corner, next)
  }

  moment / perimeter(corners)
}

pub fn reach_of(corners: [Point]) -> F64 {
  center = wire_center(corners)
  corners.map(corner => distance(corner, center)).max() else panic("there's a corner")
}

// This is the README's limit on flaws.
pub fn limit_of(corners: [Point]) -> F64 {
  min(0.0021 * perimeter(corners), 0.1 * reach_of(corners))
}

// On a small grid, corners often repeat, line up, double back and cross.
pub type Coordinate = Int where -3 <= it <= 3
pub type Sketch = List<(Coordinate, Coordinate)> where 1 <= it.size <= 12

pub fn outline_of(sketch: Sketch) -> List<Point> {
  sketch.map(((x, y)) => Point { x: F64(x), y: F64(y) })
}

pub fn box(left: Int, top: Int, right: Int, bottom: Int) -> List<Point> {
  points([(left, top), (right, top), (right, bottom), (left, bottom)])
}
