// Checks that flaws too small to see don't spoil a morph, through the calls that a user has.
import math { tau }
import morph { Match, Pin, Point, plan }
import random { Rng }
import vectors { vec2 }
import ./helpers/checks { expect_no_jump, expect_rules }
import ./helpers/damage { Damage, damaged, knotted, shake }
import ./helpers/frames { bending, frames_of, travel }
import ./helpers/measures { area, distance, limit_of, perimeter, straying, wire_center }
import ./helpers/outlines {
  Sketch, arrow, bar, direction, horseshoe, outline_of, points, polygon, relisted, square, star,
  turned,
}

fn flawed_bar() -> List<Point> { bar() + [vec2(5.01, 10.99)] }

test "a bar whose closing corner misses stays still on the way to a clean one, and back" {
  flawed = if each(false, true) { flawed_bar().reversed() } else { flawed_bar() }
  (there, back) = (plan(flawed, bar()), plan(bar(), flawed))
  expect travel(there) <= 0.1 and travel(back) <= 0.1
  expect flawed.all(corner => there.at(0.0).has(corner) and back.at(1.0).has(corner))
}

test "a flawed bar turns upright, and keeps its area" {
  upright = points([(13, 5), (13, 19), (11, 19), (11, 5)])
  for frame in frames_of(plan(flawed_bar(), upright)) { expect 27.0 <= area(frame) <= 29.0 }
}

test "a flawed triangle doesn't shrivel on the way to a square" {
  triangle = points([(8, 5), (19, 12), (8, 19)]) + [vec2(8.01, 4.99)]
  for frame in frames_of(plan(triangle, square())) { expect area(frame) >= 75.0 }
}

test "a square with a knot at a corner stays still" {
  knotted = [vec2(4.0, 4.0), vec2(20.02, 4.0), vec2(20.0, 3.98)] + square()[2..]
  expect travel(plan(knotted, square())) <= 0.1
}

test "a square with a knot on an edge stays still" {
  knot = [vec2(12.01, 4.0), vec2(12.0, 4.01), vec2(12.0, 3.99), vec2(12.02, 4.0)]
  expect travel(plan(square()[..1] + knot + square()[1..], square())) <= 0.1
}

test "a stray corner can be pinned" {
  found = plan(flawed_bar(), bar(), [Pin { from: 4, to: 0 }])
  expect found.matches.has(Match { from: :corner(4), to: :corner(0) })
  expect travel(found) <= 0.1
}

test "a crossed star keeps its loops, and turns without bending" {
  crossed = points([(0, -10), (6, 8), (-10, -3), (10, -3), (-6, 8)])
  angle = F64(20.0).to_radians()
  expect bending(plan(crossed, turned(crossed, angle)), angle) < 1e-9
}

test "a spirograph keeps its narrow loops, and only grows" {
  rose = List.filled_by(101, k => direction(tau * F64(50 * k) / 101.0))
  grown = rose.map(corner => corner.map(part => (part * 1100.0).round() / 1000.0))
  expect travel(plan(rose, grown, [Pin { from: 0, to: 0 }])) <= 0.11
}

test "a finely sampled ellipse is still a curve, and turns without bending" {
  ellipse = polygon(5000).map(corner => corner.times(vec2(10.0, 4.0)))
  angle = F64(60.0).to_radians()
  expect bending(plan(ellipse, turned(ellipse, angle)), angle) < 1e-9
}

// Each of these is about 20 units across, and runs counterclockwise.
fn clean_icons() -> List<List<Point>> {
  small = [star(5), star(3), polygon(3), polygon(24), horseshoe(4.6), heart(), crescent()]
  [bar(), square(), arrow().map(p => p * 2.0)]
    + small.map(icon => icon.map(p => p * 10.0))
    + [cracked_square()]
}

// These three have places where the outline all but doubles back.
fn heart() -> List<Point> {
  List.filled_by(60, k => {
    t = tau * F64(k) / 60.0
    y = 13.0 * t.cos() - 5.0 * (2.0 * t).cos() - 2.0 * (3.0 * t).cos() - (4.0 * t).cos()
    vec2(-16.0 * t.sin().powi(3), y) / 16.0
  })
}

fn crescent() -> List<Point> {
  rim = polygon(60)[..=30]
  rim + rim[1..30].reversed().map(corner => corner.times(vec2(1.0, 0.4)))
}

// It has a crack in one side, and a whisker on another.
fn cracked_square() -> List<Point> {
  points([(4, 4), (12, 4), (12, 9), (12, 4), (20, 4), (20, 9), (24, 9), (20, 9), (20, 20), (4, 20)])
}

type CleanIconNumber = Int where 0 <= it < 11

data Specimen { icon: CleanIconNumber, damage: Damage, seed: u64, is_backward: Bool }

fn Specimen.clean(self) -> List<Point> { clean_icons()[@icon] }

fn Specimen.flawed(self) -> List<Point> {
  var rng = random.new(@seed)
  clean = relisted(@clean(), rng.below(@clean().size))
  flawed = damaged(clean, @damage, edit rng)
  if @is_backward { flawed.reversed() } else { flawed }
}

test "an icon doesn't visibly change on the way to itself, whatever flaws it has at either end" (
  from: Specimen,
  drawn: Specimen,
) {
  set_time_limit(120s)
  to = Specimen { ..drawn, icon: from.icon }
  (found, clean) = (plan(from.flawed(), to.flawed()), from.clean())
  sign = if from.is_backward { -1.0 } else { 1.0 }
  for fraction in [0.2, 0.5, 0.8] {
    frame = found.at(fraction)
    expect straying(frame, clean) <= 0.004 * perimeter(clean)
    expect (sign * area(frame)).is_near(area(clean), 0.05 * area(clean))
  }
}

test "no icon shrivels or swells on the way to another, whatever flaws they have" (
  from: Specimen,
  to: Specimen,
  angle: u8,
) {
  set_time_limit(120s)
  found = plan(from.flawed(), turned(to.flawed(), F64(angle)))
  (first, last) = (area(from.clean()), area(to.clean()))
  sign = if from.is_backward { -1.0 } else { 1.0 }
  for frame in frames_of(found) {
    // A clean horseshoe gains up to 60% as it opens out.
    expect 0.8 * min(first, last) <= sign * area(frame) <= 2.0 * max(first, last)
  }
}

test "the rules hold with flaws, whose corners all appear and can be pinned" (
  from_specimen: Specimen,
  to_specimen: Specimen,
  drawn: (u16, u16)?,
) {
  set_time_limit(120s)
  (from, to) = (from_specimen.flawed(), to_specimen.flawed())
  var pins = List<Pin>()
  if drawn is some((a, b)) {
    pins.push(Pin { from: Int(a) % from.size, to: Int(b) % to.size })
  }

  found = plan(from, to, pins)
  expect_rules(from, to, found)
  for pin in pins {
    expect found.matches.has(Match { from: :corner(pin.from), to: :corner(pin.to) })
  }
}

test "a square doesn't spin to match one flaw with another" {
  knot = [vec2(9.01, 4.01), vec2(9.0, 3.99), vec2(9.02, 4.0)]
  flawed = each(square()[..1] + knot + square()[1..], square() + [vec2(3.99, 3.99)])
  quarter_turned = flawed.map(corner => vec2(24.0 - corner.y, corner.x))
  expect travel(plan(flawed, quarter_turned)) <= 0.1
}

test "flaws turn with their shape" {
  flawed = Specimen { icon: 2, damage: each(Damage.all), seed: 1, is_backward: false }.flawed()
  expect bending(plan(flawed, relisted(turned(flawed, 2.0), 3).reversed()), 2.0) < 1e-9
}

test "a flaw that crosses the two sides of a cusp or a crack doesn't add a loop" {
  (clean, index, shift) = each((clean_icons()[8], 1, 0.03), (cracked_square(), 3, -0.01))
  var flawed = copy clean
  flawed[index].x += shift
  expect straying(plan(flawed, clean).at(0.5), clean) <= 0.1
}

test "a line with a knot at one end stays a line" {
  line = points([(0, 0), (4, 0), (10, 0)])
  flawed = [vec2(0.0, -0.005), vec2(0.0, -0.02)] + line[1..]
  expect straying(plan(flawed, line).at(0.5), line) <= 0.1
}

test "a flaw doesn't decide which way a figure of eight runs" {
  eight = points([(0, 0), (20, 10), (20, 0), (0, 10)])
  found = plan(eight + [vec2(0.01, 0.0)], eight + [vec2(-0.01, 0.0)])
  expect not found.is_reversed and travel(found) <= 0.1
}

test "a flaw doesn't hide which way a hairline or a slightly uneven eight runs" {
  clean = each(
    [vec2(0.0, 0.0), vec2(20.0, 0.0), vec2(20.0, 0.03), vec2(0.0, 0.03)],
    [vec2(0.0, 0.0), vec2(20.0, 10.0), vec2(20.0, 0.0), vec2(0.0, 10.5)],
  )

  found = plan(clean + [vec2(0.01, -0.01)], clean.reversed())
  expect found.is_reversed and travel(found) <= 0.1
}

test "a flawed icon stays exactly still on the way to itself, wherever its list begins" {
  flawed = each(flawed_bar(), heart())
  expect travel(plan(flawed, relisted(flawed, each(0..flawed.size)))) < 1e-9
}

test "a knot that coils the other way doesn't reverse its outline" {
  // The coil has more area than the bar, but is within a thousandth of the perimeter of its corner.
  coil = List.filled_by(3000, k => bar()[0] + direction(-tau * F64(k) / 10.0) * 0.2)
  found = plan(bar() + coil, bar())
  expect area(bar() + coil) < 0.0 and not found.is_reversed
  expect straying(found.at(0.5), bar()) <= 0.2
}

// Returns the farthest that a frame's center gets from its even path.
fn drift(from: [Point], to: [Point]) -> F64 {
  var farthest = 0.0
  for k, frame in frames_of(plan(from, to)) {
    even = wire_center(from).mix(wire_center(to), F64(k) / 20.0)
    farthest = max(farthest, distance(wire_center(frame), even))
  }

  farthest
}

test "a flawed triangle's center keeps to its even path" {
  expect drift(points([(8, 5), (19, 12), (8, 19)]) + [vec2(8.01, 4.99)], square()) <= 0.01
}

test "a flawed line's center keeps to its even path on the way to a sunburst" {
  line = [vec2(0.0, 0.0), vec2(19.96, 0.0), vec2(20.0, 0.0)]
  sunburst = star(150).map(corner => corner * 0.2)
  expect drift(line, sunburst) <= max(limit_of(line), limit_of(sunburst))
}

type CleanOutline = icon(CleanIconNumber) | line | sunburst(u8)

// Returns the shape at a perimeter of 60, with flaws that add under a thousandth to that. Some
// corners get a spare one just before them, and the closing corner misses.
fn slightly_flawed(shape: CleanOutline, edit rng: Rng) -> List<Point> {
  drawn = match shape {
    :icon(number) => clean_icons()[number]
    :line => points([(0, 0), (1, 0)])
    :sunburst(tips) => star(50 + Size(tips))
  }

  clean = drawn.map(corner => corner * (60.0 / perimeter(drawn)))
  var flawed = List<Point>(), rate = rng.float()
  for k, corner in clean {
    before = clean[(k + clean.size - 1) % clean.size]
    back = min(0.12 / distance(corner, before), 0.5) * rng.float().sqrt()
    if rng.float() < rate { flawed.push(corner.mix(before, back)) }
    flawed.push(corner)
  }

  flawed + [flawed[0] + shake(edit rng)]
}

test "slight flaws keep any frame's center within the flaw limit of its even path" (
  from_shape: CleanOutline,
  to_shape: CleanOutline,
  angle: u8,
  seed: u64,
) {
  set_time_limit(120s)
  var rng = random.new(seed)
  from = slightly_flawed(from_shape, edit rng)
  to = turned(slightly_flawed(to_shape, edit rng), F64(angle))
  expect drift(from, to) <= max(limit_of(from), limit_of(to))
}

test "a back-step at the end of a line doesn't flicker" {
  flawed = [vec2(0.02, 0.0), vec2(20.02, 0.0), vec2(20.0, 0.0)]
  found = plan(flawed, [vec2(10.0, 0.0), vec2(0.02, 0.0)])
  expect_no_jump(found)
}

// Some corners get a spare one just before or beyond them, on the line of their edge.
fn stuttering(corners: [Point], edit rng: Rng) -> List<Point> {
  var flawed = List<Point>()
  for k, corner in corners {
    before = corners[(k + corners.size - 1) % corners.size]
    if rng.below(2) == 0 {
      flawed.push(corner + (before - corner) * (rng.float() - 0.5) * 0.004)
    }

    flawed.push(corner)
  }

  flawed
}

test "no flaw makes a sketch jump" (from: Sketch, to: Sketch, has_knots: Bool, seed: u64) {
  set_time_limit(120s)
  var rng = random.new(seed)
  start = knotted(stuttering(outline_of(from), edit rng), 2 * Int(has_knots), 3, edit rng)
  expect_no_jump(plan(start, stuttering(outline_of(to), edit rng)))
}
