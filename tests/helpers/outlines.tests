// Single outlines that the tests share, and ways to change them. This uses none of the package's
// code.
import math { tau }
import random
import vectors { Vec2, vec2 }
import ./measures { area, distance, first_crossing, perimeter }

type Point = Vec2<F64>

pub fn points(pairs: [(Int, Int)]) -> List<Point> { pairs.map(((x, y)) => vec2(F64(x), F64(y))) }

pub fn tenths(pairs: [(Int, Int)]) -> List<Point> { points(pairs).map(corner => corner / 10.0) }

pub fn rectangle(width: Int, height: Int) -> List<Point> {
  points([(0, 0), (width, 0), (width, height), (0, height)])
}

pub fn box(left: Int, top: Int, right: Int, bottom: Int) -> List<Point> {
  points([(left, top), (right, top), (right, bottom), (left, bottom)])
}

pub fn square() -> List<Point> { points([(4, 4), (20, 4), (20, 20), (4, 20)]) }

pub fn bar() -> List<Point> { points([(5, 11), (19, 11), (19, 13), (5, 13)]) }

// Its closing corner misses by enough to make a loop that isn't a flaw.
pub fn looped_bar() -> List<Point> { bar() + [vec2(5.1, 10.9)] }

pub fn polygon(count: Size) -> List<Point> {
  List.filled_by(count, k => direction(tau * F64(k) / F64(count)))
}

pub fn direction(angle: F64) -> Point { vec2(angle.cos(), angle.sin()) }

pub fn star(tips: Size) -> List<Point> {
  List.filled_by(
    2 * tips,
    k => direction(tau * F64(k) / F64(2 * tips)) * if k % 2 == 0 { 1.0 } else { 0.4 },
  )
}

pub fn arrow() -> List<Point> {
  points([(0, 2), (6, 2), (6, 0), (10, 3), (6, 6), (6, 4), (0, 4)])
}

pub fn thin_u() -> List<Point> {
  points([(4, 4), (6, 4), (6, 18), (18, 18), (18, 4), (20, 4), (20, 20), (4, 20)])
}

pub fn turned(corners: [Point], angle: F64) -> List<Point> {
  corners.map(corner => corner.rotate(direction(angle)))
}

// Returns the same outline, listed from another corner.
pub fn relisted(corners: [Point], first: Size) -> List<Point> {
  corners[first..] + corners[..first]
}

pub fn rounded(corners: [Point], places: Int) -> List<Point> {
  unit = F64(10.0).powi(places)
  corners.map(corner => corner.map(part => (part * unit).round() / unit))
}

// Returns the same outline, with about `count` corners.
pub fn traced(corners: [Point], count: Int) -> List<Point> {
  var trace = List<Point>()
  for k, corner in corners {
    next = corners[(k + 1) % corners.size]
    steps = (distance(corner, next) / perimeter(corners) * F64(count)).to_int_clamped(1, count)
    for step in 0..steps { trace.push(corner.mix(next, F64(step) / F64(steps))) }
  }

  trace
}

// Returns a target that nothing near the original lies almost on. Unlike moving it, this rounds no
// coordinate, and so breaks no tie in another way.
pub fn far_off(corners: [Point]) -> List<Point> { corners.map(p => p * 4.0) }

// A strip between two arcs, which is `angle` radians long. Its ends are the corners 24 to 25 and 49
// to 0.
pub fn horseshoe(angle: F64) -> List<Point> {
  arc = List.filled_by(25, k => direction(angle * (F64(k) / 24.0 - 0.5) - tau / 4.0))
  arc + arc.reversed().map(point => point * 0.65)
}

// Returns a random outline in the unit square that doesn't cross itself, and runs counterclockwise.
pub fn blob(count: Size, seed: u64) -> List<Point> {
  var rng = random.new(seed)
  var corners = List.filled_by(count, _ => vec2(rng.float(), rng.float()))

  // Undoing a crossing shortens the outline, so this ends.
  while first_crossing(corners) is some((j, k)) { corners[j + 1..=k].reverse() }
  if area(corners) > 0.0 { corners } else { corners.reversed() }
}

// On a small grid, corners often repeat, line up, double back and cross.
pub type Coordinate = Int where -3 <= it <= 3
pub type Sketch = List<(Coordinate, Coordinate)> where 1 <= it.size <= 12

pub fn outline_of(sketch: Sketch) -> List<Point> {
  sketch.map(((x, y)) => Point { x: F64(x), y: F64(y) })
}
