// Checks that a copy that's turned on the spot is reached by turning, through the calls that a user
// has.
import math { tau }
import morph { Point, plan, plan_shapes }
import random { Rng }
import vectors { vec2 }
import ./helpers/frames { bending, mean_turn }
import ./helpers/outlines { box, far_off, points, polygon, relisted, rounded, star, traced, turned }
import ./helpers/shapes { Shape }
import ./helpers/whole_checks { expect_one_piece }

test "an outlined card goes from landscape to portrait in one piece" {
  (from, to) = (box(2, 5, 22, 19), box(5, 2, 19, 22))
  expect_one_piece(plan_shapes([from, box(4, 7, 20, 17)], [to, box(7, 4, 17, 20)]), 1.0)
  expect mean_turn(plan(from, to)).abs().is_near(90.0, 1e-9)
}

fn tag() -> Shape {
  [points([(3, 3), (17, 3), (21, 7), (21, 21), (3, 21)]), box(15, 6, 18, 9)]
}

test "a tag makes a quarter turn with its hole in place" {
  to = tag().map(corners => corners.map(p => vec2(24.0 - p.y, p.x)))
  expect_one_piece(plan_shapes(tag(), to), 1.0)
  expect mean_turn(plan(tag()[0], to[0])).is_near(90.0, 1e-9)
}

fn dial(count: Size) -> List<Point> { [vec2(8.0, 0.0)] + polygon(count)[1..].map(p => p * 10.0) }

fn oval(count: Size) -> List<Point> { polygon(count).map(p => p.times(vec2(10.0, 9.0))) }

test "a dial or an oval turns on the spot, and turns back" {
  (from, angle) = (each(dial(48), oval(200)), F64(80.0).to_radians())
  found = plan(from, turned(from, angle))
  expect bending(found, angle) < 1e-9
  expect bending(found.redirected(0.9, from), -0.9 * angle) < 1e-9
}

test "a dial or an oval still turns on the spot when it's rounded to two decimals" {
  from = each(dial(48), oval(200))
  to = turned(from, F64(80.0).to_radians())
  expect (mean_turn(plan(rounded(from, 2), rounded(to, 2))) - 80.0).abs() <= 1.0
}

// Each of these is some 20 wide, and lies almost on itself after some turns about the origin.
type RoundishIcon = dial | oval | tag | traced_tag | card | dented | long_tip | regular

// Returns an outline, and one of those turns.
fn RoundishIcon.drawn(self, edit rng: Rng) -> (List<Point>, F64) {
  (many, few) = (24 + rng.below(60), 3 + rng.below(6))
  (corners, order): (List<Point>, Int) = match self {
    :dial => (dial(many), 360)
    :oval => (oval(2 * many), 360)
    :tag => (tag()[0].map(p => p - 12.0), 4)
    :traced_tag => (traced(tag()[0].map(p => p - 12.0), 10 * many), 4)
    :card => (box(-10, -7, 10, 7), 4)
    :dented => (polygon(few).map(p => p * (9.0 + rng.float())), few)
    :long_tip => ([vec2(11.5, 0.0)] + star(few)[1..].map(p => p * 10.0), few)
    :regular => (polygon(few).map(p => p * 10.0), 360)
  }

  (corners, tau * F64(rng.below(order) - order / 2) / F64(order))
}

test "a copy makes the same turn wherever it lies, and takes its holes along" (
  kind: RoundishIcon,
  is_rounded: Bool,
  is_backward: Bool,
  seed: u64,
) {
  set_time_limit(120s)
  var rng = random.new(seed)
  (exact, angle) = kind.drawn(edit rng)
  (growth, shift) = (0.95 + 0.1 * rng.float(), vec2(rng.float(), rng.float()) / 2.0)
  shape: Shape = [exact, box(1, 0, 2, 1), box(-2, -1, -1, 1)][..2 + rng.below(2)]
  copied = shape.map(corners => turned(corners, angle).map(p => p * growth + shift))

  listed =
    relisted(if is_backward { copied[0].reversed() } else { copied[0] }, rng.below(exact.size))
  (from, to) = if is_rounded { (rounded(exact, 2), rounded(listed, 2)) } else { (exact, listed) }
  (found, fraction) = (plan(from, to), rng.float())
  expect found.matches == plan(from, far_off(to)).matches

  // A frame is only a copy if the shape doesn't bend to save some of the turn.
  if (mean_turn(found) - angle.to_degrees()).abs() <= 1.0 {
    expect found.redirected(fraction, from).matches
      == found.redirected(fraction, far_off(from)).matches
  }

  makes_whole_turn = mean_turn(plan(exact, far_off(copied[0]))).is_near(angle.to_degrees(), 1e-9)
  if makes_whole_turn { expect_one_piece(plan_shapes(shape, copied), growth) }
}

test "a knurled dial turns on the spot, though its teeth are as fine as flaws" {
  rays = polygon(2 * each(167, 172, 260, 300))
  knurled = List.filled_by(2 * rays.size, k => rays[k / 2] * [9.7, 10.0, 10.0, 9.7][k % 4])
  exact = [vec2(8.0, 0.0)] + knurled[1..]
  (from, to) = (rounded(exact, 2), rounded(turned(exact, each(1.4, 2.0, -2.2)), 2))
  expect plan(from, to).matches == plan(from, far_off(to)).matches
}
