// Checks that flaws too small to see don't spoil a morph, through the calls that a user has.
import math { tau }
import morph { Match, Pin, Plan, Point, plan }
import vectors { vec2 }
import ../shapes { area, difference, distance, points, polygon, turned }

fn frames_of(found: Plan) -> List<List<Point>> { List.filled_by(21, k => found.at(F64(k) / 20.0)) }

// Returns the farthest that any vertex gets from where it began.
fn travel(found: Plan) -> F64 {
  start = found.at(0.0)
  frames_of(found).map(frame => difference(frame, start)).max() else panic("there are frames")
}

// Returns the farthest that any vertex gets from where an even turn would put it.
fn bending(found: Plan, angle: F64) -> F64 {
  var farthest = 0.0
  for k, frame in frames_of(found) {
    rigid = turned(found.at(0.0), angle * F64(k) / 20.0)
    farthest = max(farthest, difference(frame.map(p => p - frame[0]), rigid.map(p => p - rigid[0])))
  }

  farthest
}

fn bar() -> List<Point> { points([(5, 11), (19, 11), (19, 13), (5, 13)]) }

fn flawed_bar() -> List<Point> { bar() + [vec2(5.01, 10.99)] }

fn square() -> List<Point> { points([(4, 4), (20, 4), (20, 20), (4, 20)]) }

test "a bar whose closing corner misses stays still on the way to a clean one, and back" {
  flawed = if each(false, true) { flawed_bar().reversed() } else { flawed_bar() }
  (there, back) = (plan(flawed, bar()), plan(bar(), flawed))
  expect travel(there) <= 0.1 and travel(back) <= 0.1
  expect flawed.all(corner => there.at(0.0).has(corner) and back.at(1.0).has(corner))
}

test "a flawed bar turns upright, and keeps its area" {
  upright = points([(13, 5), (13, 19), (11, 19), (11, 5)])
  for frame in frames_of(plan(flawed_bar(), upright)) { expect 27.0 <= area(frame) <= 29.0 }
}

test "a flawed triangle doesn't shrivel on the way to a square" {
  triangle = points([(8, 5), (19, 12), (8, 19)]) + [vec2(8.01, 4.99)]
  for frame in frames_of(plan(triangle, square())) { expect area(frame) >= 75.0 }
}

test "a square with a knot at a corner stays still" {
  knotted = [vec2(4.0, 4.0), vec2(20.02, 4.0), vec2(20.0, 3.98)] + square()[2..]
  expect travel(plan(knotted, square())) <= 0.1
}

test "a square with a knot on an edge stays still" {
  knot = [vec2(12.01, 4.0), vec2(12.0, 4.01), vec2(12.0, 3.99), vec2(12.02, 4.0)]
  expect travel(plan(square()[..1] + knot + square()[1..], square())) <= 0.1
}

test "a stray corner can be pinned" {
  found = plan(flawed_bar(), bar(), [Pin { from: 4, to: 0 }])
  expect found.matches.has(Match { from: :corner(4), to: :corner(0) })
  expect travel(found) <= 0.1
}

test "a crossed star keeps its loops, and turns without bending" {
  crossed = points([(0, -10), (6, 8), (-10, -3), (10, -3), (-6, 8)])
  angle = F64(20.0).to_radians()
  expect bending(plan(crossed, turned(crossed, angle)), angle) < 1e-9
}

test "a finely sampled ellipse is still a curve, and turns without bending" {
  ellipse = polygon(5000).map(corner => corner.times(vec2(10.0, 4.0)))
  angle = F64(60.0).to_radians()
  expect bending(plan(ellipse, turned(ellipse, angle)), angle) < 1e-9
}
