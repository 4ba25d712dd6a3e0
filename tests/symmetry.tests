// Checks that a shape that looks symmetrical doesn't spin, through the calls that a user has.
import math { tau }
import morph { Match, Pin, Plan, Point, plan }
import vectors { vec2 }
import ../shapes { points, polygon, relisted, turned }
import ./flaws { bending, frames_of, travel }

fn outline(pairs: [(F64, F64)]) -> List<Point> { pairs.map(((x, y)) => vec2(x, y)) }

fn small_triangle() -> List<Point> { outline([(12.0, 4.0), (18.93, 16.0), (5.07, 16.0)]) }

fn large_triangle() -> List<Point> { outline([(12.0, 2.0), (20.66, 17.0), (3.34, 17.0)]) }

fn rounded(corners: [Point], places: Int) -> List<Point> {
  unit = F64(10.0).powi(places)
  corners.map(corner => corner.map(part => (part * unit).round() / unit))
}

// Returns the angle that the shape turns through as a whole, added up from frame to frame.
fn spin(found: Plan) -> F64 {
  frames = frames_of(found).map(frame => centered(frame))
  var angle = 0.0
  for k in 1..frames.size {
    var across = 0.0, along = 0.0
    for j, vertex in frames[k - 1] {
      across += vertex.cross(frames[k][j])
      along += vertex.dot(frames[k][j])
    }

    angle += across.atan2(along)
  }

  angle
}

fn centered(corners: [Point]) -> List<Point> {
  mean = vec2(corners.sum(corner => corner.x), corners.sum(corner => corner.y)) / F64(corners.size)
  corners.map(corner => corner - mean)
}

test "a rounded triangle only grows or shrinks, however it's listed" {
  (small, upright) = each(
    (small_triangle(), large_triangle()),
    (
      outline([(12.0, 4.0), (18.9, 16.0), (5.1, 16.0)]),
      outline([(12.0, 2.0), (20.7, 17.0), (3.3, 17.0)]),
    ),
  )

  large = relisted(if each(false, true) { upright.reversed() } else { upright }, each(0..3))
  expect travel(plan(small, large)) <= 2.1 and travel(plan(large, small)) <= 2.1
}

test "a rounded hexagon only grows" {
  small =
    outline([(12.0, 4.0), (18.93, 8.0), (18.93, 16.0), (12.0, 20.0), (5.07, 16.0), (5.07, 8.0)])
  large =
    outline([(12.0, 2.0), (20.66, 7.0), (20.66, 17.0), (12.0, 22.0), (3.34, 17.0), (3.34, 7.0)])
  expect travel(plan(small, large)) <= 2.1
}

test "a square with one corner out at each end stays still" {
  from = outline([(4.01, 4.0), (20.0, 4.0), (20.0, 20.0), (4.0, 20.0)])
  to = outline([(4.0, 4.0), (20.0, 4.0), (19.99, 20.0), (4.0, 20.0)])
  expect travel(plan(from, to)) <= 0.1
}

test "a rounded triangle takes the short way to its turned copy" {
  tilted = outline([(14.74, 4.48), (17.14, 18.13), (4.12, 13.39)])
  expect travel(plan(small_triangle(), tilted)) <= 2.9
}

test "a rounded circle only grows" {
  circle = turned(polygon(each(24, 48)), -tau / 4.0)
  (small, large) = (circle.map(p => p * 8.0 + 12.0), circle.map(p => p * 10.0 + 12.0))
  expect travel(plan(rounded(small, 2), rounded(large, 2))) <= 2.1
}

test "a pin still turns a triangle" {
  found = plan(small_triangle(), large_triangle(), [Pin { from: 0, to: 1 }])
  expect found.matches.has(Match { from: :corner(0), to: :corner(1) })
  expect spin(found).to_degrees().is_near(120.0, 0.01)
}

test "a house still turns to reach its turned copy, without bending" {
  house = points([(12, 2), (20, 10), (20, 20), (4, 20), (4, 10)])
  on_its_side = points([(22, 12), (14, 20), (4, 20), (4, 4), (14, 4)])
  expect bending(plan(house, on_its_side), tau / 4.0) < 1e-9
}
