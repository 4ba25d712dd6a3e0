// Checks that an outline that lies almost on its target doesn't spin, through the calls that a user
// has.
import math { tau }
import morph { Options, Pin, Plan, Point, plan, plan_shapes }
import random { Rng }
import vectors { vec2 }
import ./helpers/checks { expect_no_jump, expect_rules }
import ./helpers/damage { Damage, damaged }
import ./helpers/frames { bending, hundredths, mean_turn, travel }
import ./helpers/measures { difference, less_mean, perimeter, reach_of }
import ./helpers/outlines {
  Sketch, arrow, blob, box, direction, far_off, outline_of, points, polygon, relisted, star, turned,
}
import ./helpers/shapes { Shape }
import ./helpers/whole_checks { expect_one_piece }

fn play() -> List<Point> { points([(-6, -8), (8, 0), (-6, 8)]) }

fn bookmark() -> List<Point> { points([(-6, -9), (6, -9), (6, 9), (0, 4), (-6, 9)]) }

fn bolt() -> List<Point> {
  points([(2, -9), (1, -2), (6, -2), (-2, 9), (-1, 2), (-6, 2)])
}

fn bent_play() -> List<Point> {
  points([(828, 89), (83, 405), (-613, 823), (-613, -203), (-505, -879)]).map(p => p / 100.0)
}

test "a play triangle that has barely set out goes straight home" {
  first = plan(play(), each(bookmark(), bolt()))
  expect travel(first.redirected(F64(each(1..=20)) / 100.0, play())) <= 3.0
}

test "a bent triangle doesn't spin to a straight one, or back" {
  for found in [plan(bent_play(), play()), plan(play(), bent_play())] {
    expect mean_turn(found).abs() <= 10.0
  }
}

// The outlines' corners are within a quarter of the reach of each other, but may swing on the way.
fn expect_no_spin(from: [Point], to: [Point], found: Plan) {
  expect_rules(from, to, found)
  expect_no_jump(found)
  expect mean_turn(found).abs() <= 20.0
  expect travel(found) <= 0.33 * max(reach_of(from), reach_of(to))
}

fn shaken(corners: [Point], most: F64, edit rng: Rng) -> List<Point> {
  corners.map(corner => corner + direction(tau * rng.float()) * most * rng.float())
}

type Order = Int where 3 <= it <= 8

// Returns whether `to` is within the README's limit on true copies, corner by corner, once `from`
// is fitted to it by least squares.
fn fits_closely(from: [Point], to: [Point]) -> Bool {
  (own, theirs) = (less_mean(from), less_mean(to))
  var spin = vec2(0.0, 0.0)
  for k, corner in own { spin += vec2(corner.dot(theirs[k]), corner.cross(theirs[k])) }
  spread = own.sum(corner => corner.length_squared())
  fitted = own.map(corner => corner.rotate(spin / spread))
  growth = reach_of(to) / reach_of(from)
  difference(fitted, theirs) <= 0.003 * max(perimeter(from) * growth, perimeter(to))
}

// The same dents, some corners further round, are what tempts the search most. One more dent keeps
// the target from being a true copy, but for the odd triangle.
fn expect_no_spin_to_dents(order: Order, is_star: Bool, is_backward: Bool, seed: u64) {
  var rng = random.new(seed)
  from = shaken(if is_star { star(order) } else { polygon(order) }, 0.1 * rng.float(), edit rng)
  angle = tau * F64(1 + rng.below(order - 1)) / F64(order)
  copied = shaken(turned([from[0] * 0.88] + from[1..], angle), 0.02 * F64(rng.below(2)), edit rng)
  near = relisted(copied, rng.below(order))
  to = if is_backward { near.reversed() } else { near }
  listings = List.filled_by(near.size, first => relisted(near, first))
  limit = 0.25 * max(reach_of(from), reach_of(to))
  if listings.any(listed => fits_closely(from, listed)) {
    expect plan(from, to).matches == plan(from, far_off(to)).matches
  } else if listings.any(listed => difference(from, listed) <= limit) {
    expect_no_spin(from, to, plan(from, to))
  }
}

test "a dented shape doesn't spin to match its dents with its target's" (
  order: Order,
  is_star: Bool,
  is_backward: Bool,
  seed: u64,
) {
  expect_no_spin_to_dents(order, is_star, is_backward, seed)
}

test "a dented triangle that's a true copy by chance turns as it would far away" {
  expect_no_spin_to_dents(3, false, false, each(4941565885594583881, 9995403083418875314))
}

test "no icon spins when it heads home from nearby, or carries on from near its target" (
  seed: u64,
) {
  set_time_limit(120s)
  var rng = random.new(seed)
  rounds = [polygon(3 + rng.below(6)), star(3 + rng.below(4)), blob(3 + rng.below(8), seed)]
  icons = [play(), bookmark(), bolt(), arrow()] + rounds.map(icon => icon.map(p => p * 10.0))
  (from, to) = (icons[rng.below(icons.size)], icons[rng.below(icons.size)])
  (first, early) = (plan(from, to), 0.2 * rng.float())
  for (end, fraction, target) in [(0.0, early, from), (1.0, 1.0 - early, to)] {
    if difference(first.at(fraction), first.at(end)) <= 0.25 * reach_of(target) {
      expect_no_spin(first.at(fraction), target, first.redirected(fraction, target))
    }
  }
}

test "flaws don't make a bent triangle spin" (from: Damage, to: Damage, seed: u64) {
  set_time_limit(120s)
  var rng = random.new(seed)
  expect travel(plan(damaged(bent_play(), from, edit rng), damaged(play(), to, edit rng))) <= 3.0
}

test "a sketch keeps the rules on the way to a shaken one, however it's tangled" (
  sketch: Sketch,
  seed: u64,
) {
  var rng = random.new(seed)
  from = outline_of(sketch)
  to = relisted(shaken(from, 0.25 * reach_of(from), edit rng), rng.below(from.size))
  for (start, finish) in [(from, to), (to, from)] {
    found = plan(start, finish)
    expect_rules(start, finish, found)
    expect_no_jump(found)
  }
}

// Returns a square, with a narrow notch that's this share of its reach.
fn notched(depth: F64) -> List<Point> {
  notch = [vec2(0.01, 1.0), vec2(0.0, 1.0 - depth * 1.47), vec2(-0.01, 1.0)]
  box(-1, -1, 1, 1)[..3] + notch + [vec2(-1.0, 1.0)]
}

test "the limit on true copies is where the README puts it, at any size" {
  (share, turns) = each((0.0025, true), (0.004, false))
  size = each(1e-300, 1.0, 1e279)

  // The tips of the notches differ by this share of the perimeter, less a little once they're
  // fitted.
  shallower = notched(0.2 - share * perimeter(notched(0.2)) / 1.47)
  found = plan(notched(0.2).map(p => p * size), shallower.map(p => p * -size))
  expect (travel(found) > size) == turns
}

test "the limit on lying almost on a target is where the README puts it, at any size" {
  (depth, spins) = each((0.24, false), (0.26, true))
  size = each(1e-300, 1.0, 1e279)

  // The target's notch is shallower, since a true copy would turn either way.
  found = plan(notched(depth).map(p => p * size), notched(depth - 0.03).map(p => p * -size))
  expect (travel(found) > size) == spins
}

test "stars with different numbers of long tips don't lie almost on each other" {
  (from, to) = (star(12), turned(star(each(10, 11)), F64(each(0..6)) / 10.0))
  expect plan(from, to).matches == plan(from, to.map(p => p * 4.0)).matches
}

test "a pin, or no cost of turning, still spins an outline that lies almost on its target" {
  to = turned(play(), tau / 3.0)
  expect mean_turn(plan(play(), to)).abs() <= 10.0
  expect bending(plan(play(), to, [Pin { from: 0, to: 0 }]), tau / 3.0) < 1e-9
  expect bending(plan(play(), to, [], Options { turn_cost: 0.0 }), tau / 3.0) < 1e-9
}

test "a short turn still reaches a copy without bending, though the two lie almost on each other" {
  oval = polygon(200).map(corner => corner.times(vec2(10.0, 9.0)))
  rounded_corner = polygon(32)[..=8].map(p => p + 1.0)
  button = List.filled_by(4, k => turned(rounded_corner, tau * F64(k) / 4.0)).flat_map(each => each)
  (shape, degrees) = each((oval, 3), (oval, 20), (polygon(5), 35), (polygon(8), -22), (button, 44))
  angle = F64(degrees).to_radians()
  expect bending(plan(shape, turned(shape, angle)), angle) < 1e-9
}

test "a short turn still reaches a rough copy" {
  dented = [vec2(0.95, 0.0)] + polygon(5)[1..]
  expect (mean_turn(plan(polygon(5), turned(dented, tau / 12.0))) - 30.0).abs() <= 1.0
}

test "a hole that lies almost on its target doesn't spin, whatever becomes of its part" {
  part =
    each(box(-12, -20, 12, 20), box(-50, -12, 30, 12), turned(polygon(3), 1.0).map(p => p * 40.0))
  frames = hundredths(plan_shapes([box(-12, -20, 12, 20), bent_play()], [part, play()]))
  for shape in frames {
    expect difference(
      shape[1].map(p => p - shape[1][0]),
      frames[0][1].map(p => p - frames[0][1][0]),
    ) <= 3.0
  }
}

test "a round hole still turns with its part, though it ends up lying on itself" {
  from: Shape = [arrow().map(p => p - 3.0), polygon(12).map(p => p / 2.0)]
  angle = tau * F64(each(1, 3, -5)) / 12.0
  expect_one_piece(plan_shapes(from, from.map(corners => turned(corners, angle))), 1.0)
}
