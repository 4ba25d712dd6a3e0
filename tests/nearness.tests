// Checks that an outline that lies almost on its target doesn't spin, through the calls that a user
// has.
import math { tau }
import morph { Plan, Point, plan }
import random { Rng }
import ../shapes {
  arrow, blob, difference, direction, points, polygon, reach_of, relisted, star, turned,
}
import ./flaws { travel }
import ./rules { expect_no_jump, expect_rules }
import ./symmetry { mean_turn }

fn play() -> List<Point> { points([(-6, -8), (8, 0), (-6, 8)]) }

fn bookmark() -> List<Point> { points([(-6, -9), (6, -9), (6, 9), (0, 4), (-6, 9)]) }

fn bolt() -> List<Point> {
  points([(2, -9), (1, -2), (6, -2), (-2, 9), (-1, 2), (-6, 2)])
}

fn bent_play() -> List<Point> {
  points([(828, 89), (83, 405), (-613, 823), (-613, -203), (-505, -879)]).map(p => p / 100.0)
}

test "a play triangle that has barely set out goes straight home" {
  first = plan(play(), each(bookmark(), bolt()))
  expect travel(first.redirected(F64(each(1..=20)) / 100.0, play())) <= 3.0
}

test "a bent triangle doesn't spin to a straight one, or back" {
  for found in [plan(bent_play(), play()), plan(play(), bent_play())] {
    expect mean_turn(found).abs() <= 10.0
  }
}

// The outlines' corners are within a quarter of the reach of each other, but may swing on the way.
fn expect_no_spin(from: [Point], to: [Point], found: Plan) {
  expect_rules(from, to, found)
  expect_no_jump(found)
  expect mean_turn(found).abs() <= 20.0
  expect travel(found) <= 0.33 * max(reach_of(from), reach_of(to))
}

fn shaken(corners: [Point], most: F64, edit rng: Rng) -> List<Point> {
  corners.map(corner => corner + direction(tau * rng.float()) * most * rng.float())
}

type Order = Int where 3 <= it <= 8

// The same dents, some corners further round, are what tempts the search most.
test "a dented shape doesn't spin to match its dents with its target's" (
  order: Order,
  is_star: Bool,
  is_backward: Bool,
  seed: u64,
) {
  var rng = random.new(seed)
  from = shaken(if is_star { star(order) } else { polygon(order) }, 0.1 * rng.float(), edit rng)
  angle = tau * F64(1 + rng.below(order - 1)) / F64(order)
  near = relisted(shaken(turned(from, angle), 0.02 * F64(rng.below(2)), edit rng), rng.below(order))
  to = if is_backward { near.reversed() } else { near }
  expect_no_spin(from, to, plan(from, to))
}

test "no icon spins when it heads home from nearby, or carries on from near its target" (
  seed: u64,
) {
  set_time_limit(120s)
  var rng = random.new(seed)
  rounds = [polygon(3 + rng.below(6)), star(3 + rng.below(4)), blob(3 + rng.below(8), seed)]
  icons = [play(), bookmark(), bolt(), arrow()] + rounds.map(icon => icon.map(p => p * 10.0))
  (from, to) = (icons[rng.below(icons.size)], icons[rng.below(icons.size)])
  (first, early) = (plan(from, to), 0.2 * rng.float())
  for (end, fraction, target) in [(0.0, early, from), (1.0, 1.0 - early, to)] {
    if difference(first.at(fraction), first.at(end)) <= 0.25 * reach_of(target) {
      expect_no_spin(first.at(fraction), target, first.redirected(fraction, target))
    }
  }
}
