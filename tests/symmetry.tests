// Checks that a shape that looks symmetrical doesn't spin, through the calls that a user has.
import math { tau }
import morph { Match, Options, Pin, Point, plan }
import random { Rng }
import vectors { vec2 }
import ./helpers/damage { Damage, damaged }
import ./helpers/frames { bending, mean_turn, spin, travel }
import ./helpers/measures { area, perimeter }
import ./helpers/outlines {
  direction, points, polygon, rectangle, relisted, rounded, star, tenths, turned,
}

fn outline(pairs: [(F64, F64)]) -> List<Point> { pairs.map(((x, y)) => vec2(x, y)) }

fn small_triangle() -> List<Point> { outline([(12.0, 4.0), (18.93, 16.0), (5.07, 16.0)]) }

fn large_triangle() -> List<Point> { outline([(12.0, 2.0), (20.66, 17.0), (3.34, 17.0)]) }

test "a rounded triangle only grows or shrinks, however it's listed" {
  (small, upright) = each(
    (small_triangle(), large_triangle()),
    (
      outline([(12.0, 4.0), (18.9, 16.0), (5.1, 16.0)]),
      outline([(12.0, 2.0), (20.7, 17.0), (3.3, 17.0)]),
    ),
  )

  large = relisted(if each(false, true) { upright.reversed() } else { upright }, each(0..3))
  expect travel(plan(small, large)) <= 2.1 and travel(plan(large, small)) <= 2.1
}

test "a rounded hexagon only grows" {
  small =
    outline([(12.0, 4.0), (18.93, 8.0), (18.93, 16.0), (12.0, 20.0), (5.07, 16.0), (5.07, 8.0)])
  large =
    outline([(12.0, 2.0), (20.66, 7.0), (20.66, 17.0), (12.0, 22.0), (3.34, 17.0), (3.34, 7.0)])
  expect travel(plan(small, large)) <= 2.1
}

test "a square with one corner out at each end stays still" {
  from = outline([(4.01, 4.0), (20.0, 4.0), (20.0, 20.0), (4.0, 20.0)])
  to = outline([(4.0, 4.0), (20.0, 4.0), (19.99, 20.0), (4.0, 20.0)])
  expect travel(plan(from, to)) <= 0.1
}

test "a rounded triangle takes the short way to its turned copy" {
  tilted = outline([(14.74, 4.48), (17.14, 18.13), (4.12, 13.39)])
  expect travel(plan(small_triangle(), tilted)) <= 2.9
}

test "a rounded circle only grows" {
  circle = turned(polygon(each(24, 48)), -tau / 4.0)
  (small, large) = (circle.map(p => p * 8.0 + 12.0), circle.map(p => p * 10.0 + 12.0))
  expect travel(plan(rounded(small, 2), rounded(large, 2))) <= 2.1
}

test "a pin still turns a triangle" {
  found = plan(small_triangle(), large_triangle(), [Pin { from: 0, to: 1 }])
  expect found.matches.has(Match { from: :corner(0), to: :corner(1) })
  expect spin(found).to_degrees().is_near(120.0, 0.01)
}

test "a house still turns to reach its turned copy, without bending" {
  house = points([(12, 2), (20, 10), (20, 20), (4, 20), (4, 10)])
  on_its_side = points([(22, 12), (14, 20), (4, 20), (4, 4), (14, 4)])
  expect bending(plan(house, on_its_side), tau / 4.0) < 1e-9
}

// An exact icon, which is the same after a turn of one part in `order`. It's centered on the
// origin, and its farthest corner is 1 away.
data SymmetricalIcon { corners: List<Point>, order: Int }

// Returns the icon that has these corners, and then the same again for each other part of the turn.
fn repeated(part: [Point], order: Int) -> SymmetricalIcon {
  radius = part.map(corner => corner.length()).max() else panic("a part has corners")
  parts = List.filled_by(order, k => turned(part, tau * F64(k) / F64(order)))
  SymmetricalIcon { corners: parts.flat_map(each => each.map(corner => corner / radius)), order }
}

fn gear(teeth: Int, depth: F64) -> SymmetricalIcon {
  part = polygon(2 * teeth)[..2]
  repeated([part[0] * (1.0 - depth), part[0], part[1], part[1] * (1.0 - depth)], teeth)
}

fn symmetrical_icons() -> List<SymmetricalIcon> {
  petal = polygon(120)[..24].map(p => p * (1.0 + 0.3 * (5.0 * p.y.atan2(p.x)).cos()))
  rounded_corner = polygon(32)[..=8].map(p => p + 3.0)
  ellipse = polygon(60)[..30].map(p => p.times(vec2(10.0, 6.0)))
  [3, 4, 5, 6, 8, 12, 16, 24, 48, 100, 400].map(count => repeated(polygon(1), count))
    + [3, 5, 12].map(tips => repeated(star(tips)[..2], tips))
    + [gear(8, 0.25), gear(30, 0.15), repeated(petal, 5), repeated(rounded_corner, 4)]
    + [repeated(ellipse, 2), repeated(points([(7, -1), (7, 1)]), 2)]
    // These are a plus, a pinwheel, a crossed star, a bow tie, an asterisk of no width and a thin
    // plus.
    + [repeated(points([(3, -1), (3, 1), (1, 1)]), 4), repeated(points([(3, 0), (6, 5)]), 3)]
    + [SymmetricalIcon { corners: [0, 2, 4, 1, 3].map(k => polygon(5)[k]), order: 5 }]
    + [SymmetricalIcon { corners: [1, 7, 11, 5].map(k => polygon(12)[k]), order: 1 }]
    + [repeated(points([(0, 0), (1, 0)]), 3), repeated(points([(200, -1), (200, 1), (1, 1)]), 4)]
}

type SymmetricalIconNumber = Int where 0 <= it < 26

// How the corners slip. `one_corner` and `every_corner` move them by all that the README allows.
type Slip = exact | two_decimals | one_decimal | one_corner | every_corner

data Export { slip: Slip, damage: Damage, seed: u64 }

fn Export.of(self, exact: [Point]) -> List<Point> {
  var rng = random.new(@seed)
  corners = relisted(exact, rng.below(exact.size))
  reach = perimeter(exact) / 500.0
  slipped = match @slip {
    :exact => corners
    :two_decimals => rounded(corners, 2)
    :one_decimal => rounded(corners, 1)
    :one_corner => [nudged(corners[0], reach, edit rng)] + corners[1..]
    :every_corner => corners.map(corner => nudged(corner, reach, edit rng))
  }

  damaged(slipped, @damage, edit rng)
}

fn nudged(corner: Point, reach: F64, edit rng: Rng) -> Point {
  corner + direction(tau * rng.float()) * reach
}

test "an icon turns into a copy of itself no further than its symmetry requires" (
  number: SymmetricalIconNumber,
  from: Export,
  to: Export,
  degrees: u16?,
  growth: u8,
  is_backward: Bool,
) {
  set_time_limit(120s)
  SymmetricalIcon { corners, order } = symmetrical_icons()[number]
  (angle, size) = (F64(degrees else 0).to_radians(), 8.0 + F64(growth) / 16.0)
  copied = to.of(turned(corners, angle).map(corner => corner * size))

  // An outline with no area is walked as it's listed, so backward it's another shape.
  has_area = area(corners).abs() > 1e-9
  found = plan(
    from.of(corners.map(corner => corner * 10.0)),
    if is_backward and has_area { copied.reversed() } else { copied },
  )

  // A few slips' worth of turning or travel can't be told from the slips themselves.
  part = tau / F64(order)
  least = (angle - part * (angle / part).round()).abs()
  slip = perimeter(corners) / 500.0
  expect spin(found).abs() <= least + 5.0 * slip
  exact_travel = (direction(least) * size - vec2(10.0, 0.0)).length()
  expect travel(found) <= exact_travel + 12.0 * slip * max(size, 10.0)
}

test "a shape that's plainly not symmetrical turns all the way to its copy" {
  long_tip = [vec2(1.15, 0.0)] + star(5)[1..]
  notched = [vec2(0.9, 0.0)] + polygon(100)[1..]
  missing_tooth = gear(24, 0.2).corners[4..]
  scalene = [vec2(1.1, 0.1)] + polygon(3)[1..]
  shape = each(long_tip, notched, missing_tooth, scalene).map(corner => corner * 10.0)
  angle = F64(each(72, 120, -179)).to_radians()
  expect bending(plan(shape, turned(shape, angle)), angle) < 1e-9
  expect spin(plan(rounded(shape, 2), rounded(turned(shape, angle), 2))).is_near(angle, 0.01)
}

test "the limit on symmetry is where the README puts it" {
  // A quarter turn leaves the corners 0.85% of the perimeter apart, or else 0.95%.
  (share, turn) = each((0.0085, 0.0), (0.0095, tau / 4.0))
  half = share * 4.0 * F64(2.0).sqrt() / 2.0
  oblong =
    points([(1, 1), (-1, 1), (-1, -1), (1, -1)]).map(p => p.times(vec2(1.0 + half, 1.0 - half)))

  // At this cost, the search would never choose to stretch by itself.
  found = plan(oblong, turned(oblong, tau / 4.0), [], Options { stretch_cost: 1e6 })
  expect spin(found).abs().is_near(turn, 1e-6)
}

test "a round shape doesn't stop short of its copy, though it would nearly fit" {
  oval = polygon(200).map(corner => corner.times(vec2(10.0, 9.0)))
  angle = F64(each(3, 20, 80)).to_radians()
  expect bending(plan(oval, turned(oval, angle)), angle) < 1e-9
}

test "a high cost of turning still keeps a copy upright" {
  oblong = rectangle(16, 12)
  found = plan(oblong, turned(oblong, tau / 4.0), [], Options { turn_cost: 1000.0 })
  expect spin(found).abs() < 1e-9
}

test "with no cost of turning, a triangle still turns to its best match" {
  tilted = turned(small_triangle(), tau / 3.0)
  found = plan(small_triangle(), tilted, [], Options { turn_cost: 0.0 })
  expect bending(found, tau / 3.0) < 1e-9
}

test "a slip doesn't decide which way a bow tie runs" {
  bow_tie = points([(0, 0), (20, 10), (20, 0), (0, 10)])
  found = plan([vec2(0.0, 0.1)] + bow_tie[1..], [vec2(0.0, -0.1)] + bow_tie[1..])
  expect not found.is_reversed and travel(found) <= 0.21
}

test "a slip doesn't decide which way a thin asterisk runs" {
  arms = polygon(3).map(tip => tip * 10.0)
  (fat, crossed) = (asterisk(arms, 0.05), asterisk(arms, each(0.0, -0.05)))
  is_backward = each(false, true)
  found = plan(fat, if is_backward { crossed.reversed() } else { crossed })
  expect found.is_reversed == is_backward and travel(found) <= 0.11
}

test "a line or a zigzag doesn't spin, whichever way slips leave it running" (seed: u64) {
  var rng = random.new(seed)
  exact = each(
    points([(0, 0), (10, 0), (20, 0), (10, 0)]),
    points([(0, 0), (10, 0), (0, 10), (10, 10), (0, 10), (10, 0)]),
  )

  reach = perimeter(exact) / 500.0
  from = exact.map(corner => nudged(corner, reach, edit rng))
  to = exact.map(corner => nudged(corner, reach, edit rng))
  expect travel(plan(from, to)) <= 12.0 * reach
}

// Its inner corners are `waist` from the center.
fn asterisk(tips: [Point], waist: F64) -> List<Point> {
  tips.flat_map(tip => [tip, tip.normalize_or_zero().rotate(direction(tau / 6.0)) * waist])
}

// Each corner is on the circle, but is shifted round it by a share of the even step.
fn uneven_circle(shifts: [F64]) -> List<Point> {
  List.filled_by(shifts.size, k => direction(tau * (F64(k) + shifts[k]) / F64(shifts.size)) * 10.0)
}

test "a circle doesn't spin to match its uneven corners with another's" {
  circles =
    [3, 6].map(rate => uneven_circle(List.filled_by(24, k => 0.3 * F64(rate * k * k).sin())))
  expect spin(plan(circles[0], circles[1])).abs() <= tau / 24.0
}

type TraceCount = Int where 24 <= it <= 120

test "a circle or an oval doesn't spin, wherever its corners lie on it" (
  from_count: TraceCount,
  to_count: TraceCount,
  is_oval: Bool,
  seed: u64,
) {
  set_time_limit(120s)
  var rng = random.new(seed)
  squash = vec2(1.0, if is_oval { 0.5 + 0.5 * rng.float() } else { 1.0 })
  from = uneven_circle(List.filled_by(from_count, _ => 0.8 * rng.float()))
  to = uneven_circle(List.filled_by(to_count, _ => 0.8 * rng.float()))
  found = plan(from.map(corner => corner.times(squash)), to.map(corner => corner.times(squash)))

  // A corner may slide as far as its neighbor, and each fit may be out by a few degrees more.
  expect spin(found).abs() <= tau / F64(min(from_count, to_count)) + F64(10.0).to_radians()
}

fn expect_turn_within(degrees: F64, a: [Point], b: [Point]) {
  for found in [plan(a, b), plan(b, a)] { expect mean_turn(found).abs() <= degrees }
}

test "a rounded octagon doesn't spin into a polygon of 14 sides" {
  octagon = tenths([(120, 40), (177, 63), (200, 120), (177, 177)])
    + tenths([(120, 200), (63, 177), (40, 120), (63, 63)])
  other = tenths([(120, 40), (155, 48), (183, 70), (198, 102), (198, 138), (183, 170), (155, 192)])
    + tenths([(120, 200), (85, 192), (57, 170), (42, 138), (42, 102), (57, 70), (85, 48)])
  expect_turn_within(32.5, octagon, other)
}

test "a rounded polygon of 9 sides doesn't spin into one of 11" {
  nine = tenths([(120, 60), (159, 74), (179, 110), (172, 150), (141, 176)])
    + tenths([(99, 176), (68, 150), (61, 110), (81, 74)])
  eleven = tenths([(137, 62), (165, 81), (179, 111), (175, 145), (152, 170), (120, 180)])
    + tenths([(88, 170), (65, 145), (61, 111), (75, 81), (103, 62)])
  expect_turn_within(30.0, nine, eleven)
}

test "rounded polygons that aren't within the limit on copies don't spin either" {
  nine = tenths([(168, 156), (134, 178), (93, 174), (65, 144)])
    + tenths([(63, 103), (87, 70), (127, 60), (164, 79), (180, 117)])
  octagon = tenths([(174, 76), (189, 127), (164, 174), (113, 189)])
    + tenths([(66, 164), (51, 113), (76, 66), (127, 51)])
  expect_turn_within(32.5, nine, octagon)
}

// Its radius is from 6 to 12, and is usually small, since rounding then matters most.
fn rounded_polygon(sides: Size, places: Int, edit rng: Rng) -> List<Point> {
  radius = 6.0 + 6.0 * rng.float().powi(3)
  rounded(turned(polygon(sides), tau * rng.float()).map(corner => corner * radius + 12.0), places)
}

// Polygons with a few sides are about as far from each other as the limit on copies.
type FewSides = Int where 7 <= it <= 14
type Sides = Int where 3 <= it <= 64

test "one rounded polygon turns into another by at most half a side and 10 degrees" (
  few: [FewSides; 2],
  others: [Sides; 2],
  seed: u64,
) {
  set_time_limit(120s)
  var rng = random.new(seed)
  for (a, b) in [(8, few[0]), (few[0], few[1]), (few[1], others[0]), (others[0], others[1])] {
    places = [1, 1, 1, 2, 12][rng.below(5)]
    from = rounded_polygon(a, places, edit rng)
    expect_turn_within(180.0 / F64(min(a, b)) + 10.0, from, rounded_polygon(b, places, edit rng))
  }
}
