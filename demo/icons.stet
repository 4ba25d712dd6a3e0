// The demo's outlines and shapes. Each fits in a box from -1 to 1, and y points down, as it does in
// SVG.
import math { pi, tau }
import morph { Point }
import vectors { vec2 }

pub fn circle() -> List<Point> { List.filled_by(64, k => polar(0.9, tau * F64(k) / 64.0)) }

pub fn star() -> List<Point> {
  List.filled_by(10, k => polar(if k % 2 == 0 { 1.0 } else { 0.42 }, tau * F64(k) / 10.0))
}

pub fn heart() -> List<Point> {
  List.filled_by(60, k => {
    t = tau * F64(k) / 60.0
    y = 13.0 * t.cos() - 5.0 * (2.0 * t).cos() - 2.0 * (3.0 * t).cos() - (4.0 * t).cos()
    vec2(16.0 * t.sin().powi(3), -y - 2.0) / 17.0
  })
}

pub fn bar() -> List<Point> { tenths([(-10, -2), (10, -2), (10, 2), (-10, 2)]) }

pub fn horseshoe() -> List<Point> {
  angles = List.filled_by(25, k => pi + 4.6 * (F64(k) / 24.0 - 0.5))
  angles.map(angle => polar(0.9, angle)) + angles.reversed().map(angle => polar(0.55, angle))
}

pub fn arrow() -> List<Point> {
  tenths([(-9, -2), (2, -2), (2, -6), (9, 0), (2, 6), (2, 2), (-9, 2)])
}

pub fn plus() -> List<Point> {
  half = tenths([(-3, -9), (3, -9), (3, -3), (9, -3), (9, 3), (3, 3)])
  half + half.map(corner => -corner)
}

pub fn check() -> List<Point> {
  tenths([(-9, 1), (-6, -2), (-3, 1), (6, -8), (9, -5), (-3, 7)])
}

pub fn house() -> List<Point> {
  tenths([
    (0, -9),
    (9, 0),
    (6, 0),
    (6, 8),
    (2, 8),
    (2, 3),
    (-2, 3),
    (-2, 8),
    (-6, 8),
    (-6, 0),
    (-9, 0),
  ])
}

pub type Shape = List<List<Point>>

pub fn zero() -> Shape { [box(-6, -10, 6, 10), box(-3, -7, 3, 7)] }

pub fn six() -> Shape {
  [
    tenths([(-6, -10), (6, -10), (6, -7), (-3, -7), (-3, -2), (6, -2), (6, 10), (-6, 10)]),
    box(-3, 1, 3, 7),
  ]
}

pub fn eight() -> Shape { [box(-6, -10, 6, 10), box(-3, -7, 3, -1), box(-3, 2, 3, 7)] }

pub fn letter_b() -> Shape {
  [tenths([(-5, -10), (-2, -10), (-2, 0), (5, 0), (5, 10), (-5, 10)]), box(-2, 3, 2, 7)]
}

pub fn upside_down(shape: Shape) -> Shape { shape.map(corners => corners.map(corner => -corner)) }

pub fn menu() -> Shape { [-6, 0, 6].map(y => box(-8, y - 1, 8, y + 1)) }

pub fn cross() -> Shape {
  stroke = tenths([(-6, -8), (8, 6), (6, 8), (-8, -6)])
  [stroke, stroke.map(corner => corner.perpendicular())]
}

pub fn target() -> Shape { [9, 6, 3].map(half => box(-half, -half, half, half)) }

pub fn ring() -> Shape { [circle(), circle().map(corner => corner * 0.7)] }

fn box(left: Int, top: Int, right: Int, bottom: Int) -> List<Point> {
  tenths([(left, top), (right, top), (right, bottom), (left, bottom)])
}

// The angle is clockwise from straight up.
fn polar(radius: F64, angle: F64) -> Point { vec2(angle.sin(), -angle.cos()) * radius }

fn tenths(pairs: [(Int, Int)]) -> List<Point> { pairs.map(((x, y)) => vec2(F64(x), F64(y)) / 10.0) }
