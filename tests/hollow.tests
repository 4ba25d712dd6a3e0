// Checks that a hollow icon keeps its stroke, through the calls that a user has.
import morph { Options, Pin, Point, ShapePin, ShapePlan, plan, plan_shapes }
import random { Rng }
import ./helpers/frames { hundredths }
import ./helpers/measures { area, perimeter, reach_of, stroke }
import ./helpers/outlines { box, direction, points, polygon, star, tenths, turned }
import ./helpers/pins { pin }
import ./helpers/shapes { Shape }
import ./helpers/whole_checks { checked_plan, expect_each_outline, expect_one_piece }

// Checks the stroke, and that the hole's perimeter changes at an even rate.
fn checked_frames(from: Shape, to: Shape, least_stroke: F64, pins: [ShapePin] = []) -> List<Shape> {
  frames = hundredths(checked_plan(from, to, pins))
  for step, shape in frames {
    even = (perimeter(from[1]) * F64(100 - step) + perimeter(to[1]) * F64(step)) / 100.0
    expect stroke(shape[0], shape[1]) >= least_stroke
    expect perimeter(shape[1]).is_near(even, 1e-9)
  }

  frames
}

fn hollow_arrow() -> Shape {
  [
    points([(-9, -2), (2, -2), (2, -6), (9, 0), (2, 6), (2, 2), (-9, 2)]),
    tenths([(-78, -8), (32, -8), (32, -34), (72, 0), (32, 34), (32, 8), (-78, 8)]),
  ]
}

fn hollow_check() -> Shape {
  [
    points([(-9, 1), (-6, -2), (-3, 1), (6, -8), (9, -5), (-3, 7)]),
    tenths([(-73, 10), (-60, -3), (-30, 27), (60, -63), (73, -50), (-30, 53)]),
  ]
}

fn hollow_triangle() -> Shape {
  [points([(12, 2), (22, 22), (2, 22)]), tenths([(120, 54), (196, 205), (44, 205)])]
}

fn hollow_square() -> Shape { [box(2, 2, 22, 22), box(7, 7, 41, 41).map(p => p / 2.0)] }

fn hollow_l(w: Int, h: Int) -> Shape {
  [
    points([(0, 0), (w, 0), (w, 4), (4, 4), (4, h), (0, h)]),
    points([(1, 1), (w - 1, 1), (w - 1, 3), (3, 3), (3, h - 1), (1, h - 1)]),
  ]
}

test "an outlined arrow keeps its stroke on the way to a check mark, and back" {
  _ = checked_frames(hollow_arrow(), hollow_check(), 0.5)
  _ = checked_frames(hollow_check(), hollow_arrow(), 0.5)
}

test "an outlined triangle keeps its stroke on the way to a square, and back" {
  _ = checked_frames(hollow_triangle(), hollow_square(), 1.0)
  _ = checked_frames(hollow_square(), hollow_triangle(), 1.0)
}

test "a hollow L that's pinned at every corner trades the lengths of its arms" {
  (short, hole_area) = each((6, 48.0), (7, 50.0))
  pins = List.filled_by(12, k => pin(k / 6, k % 6, k / 6, k % 6))
  for shape in checked_frames(hollow_l(24, short), hollow_l(short, 24), 0.5, pins) {
    expect area(shape[1]).is_near(-hole_area, 1e-9)
  }
}

test "a hollow L with no pins keeps its hole at full size" {
  _ = checked_frames(hollow_l(23, 9), hollow_l(9, 13), 0.5)
}

// A strip round an arc of radius 8, which goes `half_angle` to each side of the x axis. `trim` is
// the share that's cut off its first and last pieces.
fn arc(half_angle: F64, half_width: F64, trim: F64) -> List<Point> {
  var rays = List.filled_by(7, k => direction(half_angle * F64(k - 3) / 3.0))
  (rays[0], rays[6]) = (rays[0].mix(rays[1], trim), rays[6].mix(rays[5], trim))
  rays.map(p => p * (8.0 + half_width)) + rays.reversed().map(p => p * (8.0 - half_width))
}

type HollowIcon = icon | letter_l | letter_c | ring | star

fn HollowIcon.drawn(self, edit rng: Rng) -> Shape {
  (half_angle, hole_size) = (1.0 + 2.0 * rng.float(), 0.5 + 0.47 * rng.float())
  upright: Shape = match self {
    :icon => [hollow_arrow(), hollow_check(), hollow_triangle(), hollow_square()][rng.below(4)]
    :letter_l => hollow_l(6 + rng.below(19), 6 + rng.below(19))
    :letter_c => [arc(half_angle, 2.0, 0.0), arc(half_angle, 2.0 * hole_size, 0.3)]
    :ring => hollowed(polygon(3 + rng.below(6)), hole_size)
    :star => hollowed(star(3 + rng.below(3)), hole_size)
  }

  angle = [0.0, rng.float(), 7.0 * rng.float()][rng.below(3)]
  upright.map(corners => turned(corners, angle))
}

fn hollowed(corners: [Point], hole_size: F64) -> Shape {
  [10.0, 10.0 * hole_size].map(size => corners.map(p => p * size))
}

// `pins` are those of both the part and the hole.
fn expect_as_good_as_apart(
  from: Shape,
  to: Shape,
  pins: [Pin],
  options: Options,
  found: ShapePlan,
) {
  expect_each_outline(from, to, found)
  (part, hole) = (plan(from[0], to[0], pins, options), plan(from[1], to[1], pins, options))
  apart = List.filled_by(101, k => [part.at(F64(k) / 100.0), hole.at(F64(k) / 100.0)])
  if apart.any(shape => stroke(shape[0], shape[1]) < reach_of(shape[0]) / 100.0) { return }
  for step, shape in hundredths(found) {
    expect stroke(shape[0], shape[1]) > 1e-6
    expect perimeter(shape[1]) >= perimeter(apart[step][1]) - 1e-9
  }
}

test "an only hole that has room when it's morphed apart stays inside, at its full size" (
  kind: HollowIcon,
  other: HollowIcon?,
  is_pinned: Bool,
  drawn_options: Options?,
  seed: u64,
) {
  set_time_limit(120s)
  var rng = random.new(seed)
  (from, to) = (kind.drawn(edit rng), (other else kind).drawn(edit rng))
  options = drawn_options else Options {}
  pins = List.filled(Int(is_pinned), Pin { from: 0, to: 0 })
  found = plan_shapes(from, to, List.filled_by(2 * pins.size, k => pin(k, 0, k, 0)), options)
  expect_as_good_as_apart(from, to, pins, options, found)

  (fraction, onward) = (rng.float(), kind.drawn(edit rng))
  changed = found.redirected(fraction, onward, [], options)
  expect_as_good_as_apart(found.at(fraction), onward, [], options, changed)
}

test "an only hole turns with its part, though it would have room if it stayed upright" {
  from: Shape = [points([(0, -9), (9, 0), (9, 12), (-9, 12), (-9, 0)]), box(1, 1, 3, 3)]
  (angle, growth) = (each(-2.0, 1.5, 3.1), each(0.2, 1.0))
  to = from.map(corners => turned(corners, angle).map(p => p * growth + 50.0))
  expect_one_piece(plan_shapes(from, to), growth)
}
