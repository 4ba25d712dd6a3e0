// Checks that outlines are matched, and pins are judged, as they're drawn. Each outline is built to
// run a known way round, so nothing here asks the package which way that is.
import morph { Match, Pin, Point, plan }
import random
import vectors { vec2 }
import ./helpers/damage { Damage, damaged }
import ./helpers/frames { frames_of }
import ./helpers/measures { area }
import ./helpers/outlines { blob, direction, relisted, turned }
import ./helpers/pins { pins_of }

fn spiked_hairline() -> List<Point> {
  [
    (0.0, 0.0),
    (100.0, 0.0),
    (100.0, 0.25),
    (11.0, 0.25),
    (10.0, 3.0),
    (9.0, 0.25),
    (0.0, 0.25),
  ].map(((x, y)) => vec2(x, y))
}

fn mirrored(corners: [Point]) -> List<Point> { corners.map(corner => vec2(corner.x, -corner.y)) }

test "good pins from a hairline to its mirror image are kept, and crossing ones are refused" {
  (from, to) = (spiked_hairline(), mirrored(spiked_hairline()))
  expect plan(from, to, pins_of([(0, 1), (1, 0), (4, 4)])) succeeds
  expect plan(from, to, pins_of([(0, 0), (1, 1), (4, 4)])) fails :pins_cross(_, _, _)
}

test "a hairline doesn't turn inside out on the way to its mirror image" {
  for frame in frames_of(plan(spiked_hairline(), mirrored(spiked_hairline()))) {
    expect area(frame) >= 0.8 * area(spiked_hairline())
  }
}

test "flaws don't make a hairline pass for its mirror image" (
  from_damage: Damage,
  to_damage: Damage,
  seed: u64,
) {
  set_time_limit(120s)
  var rng = random.new(seed)
  from = damaged(spiked_hairline(), from_damage, edit rng)
  expect plan(from, damaged(mirrored(spiked_hairline()), to_damage, edit rng)).is_reversed
}

type Level = Int where 0 <= it <= 9
type Bend = Int where 1 <= it <= 9

// None of these crosses or touches itself, and most are so thin that slips could account for their
// area. A strip has spikes at some of its nine posts, and is bent by up to 4.5 radians.
type ThinOutline = squashed(Level, u64) | strip(Strip)

data Strip { thinness: Level, bend: Bend?, spikes: [(Level, Level); 3] }

fn ThinOutline.corners(self) -> List<Point> {
  match self {
    :squashed(level, seed) =>
      blob(3 + Size(seed % 12), seed).map(p => p.times(vec2(100.0, 100.0 * F64(0.4).powi(level))))
    :strip(strip) => strip.corners()
  }
}

fn Strip.corners(self) -> List<Point> {
  width = F64(0.5).powi(@thinness)
  var top = List.filled_by(101, k => vec2(F64(k), width))
  for (post, height) in @spikes {
    if post > 0 { top[10 * post].y += 0.4 * F64(height) }
  }

  straight = top.map(p => vec2(p.x, 0.0)) + top.reversed()
  bend = @bend else return straight
  radius = 200.0 / F64(bend)
  straight.map(p => direction(p.x / radius) * (radius - p.y))
}

data Listing { is_mirrored: Bool, is_backward: Bool, angle: u8, first: u8 }

fn Listing.of(self, shape: ThinOutline) -> List<Point> {
  upright = if @is_mirrored { mirrored(shape.corners()) } else { shape.corners() }
  corners = relisted(turned(upright, F64(@angle)), Int(@first) % upright.size)
  if @is_backward { corners.reversed() } else { corners }
}

fn Listing.is_clockwise(self) -> Bool { @is_mirrored != @is_backward }

// Returns whether a counterclockwise walk from the first corner meets the second before the third.
fn Listing.meets_in_order(self, corners: [Int], size: Int) -> Bool {
  step = if @is_clockwise() { size - 1 } else { 1 }
  var at = corners[0]
  while at != corners[1] and at != corners[2] { at = (at + step) % size }
  at == corners[1]
}

fn three_corners(size: Size, edit rng: random.Rng) -> List<Int> {
  var all: List<Int> = List.filled_by(size, k => k)
  rng.shuffle(edit all)
  all[..3]
}

fn expect_as_drawn(from: [Point], start: Listing, to: [Point], finish: Listing, seed: u64) {
  free = plan(from, to)
  expect free.is_reversed == (start.is_clockwise() != finish.is_clockwise())
  expect (area(free.at(1.0)) < 0.0) == start.is_clockwise()

  var rng = random.new(seed)
  (starts, drawn) = (three_corners(from.size, edit rng), three_corners(to.size, edit rng))
  for ends in [drawn, drawn.reversed()] {
    pins = List.filled_by(3, k => Pin { from: starts[k], to: ends[k] })
    if start.meets_in_order(starts, from.size) == finish.meets_in_order(ends, to.size) {
      matches = plan(from, to, pins).matches
      expect pins.all(pin => matches.has(Match { from: :corner(pin.from), to: :corner(pin.to) }))
    } else {
      expect plan(from, to, pins) fails :pins_cross(_, _, _)
    }
  }
}

test "outlines that don't touch themselves are matched and pinned as drawn, however thin" (
  shape: ThinOutline,
  other: ThinOutline,
  start: Listing,
  finish: Listing,
  seed: u64,
) {
  set_time_limit(120s)
  mirror = Listing { ..finish, is_mirrored: not finish.is_mirrored }
  for (target, listing) in [(other, finish), (shape, finish), (shape, mirror)] {
    expect_as_drawn(start.of(shape), start, listing.of(target), listing, seed)
  }
}
