import random
import vectors { vec2 }
import ./tests/helpers/outlines {
  Sketch, box, direction, outline_of, points, polygon, star, turned,
}

fn gap(a: [Point], b: [Point], floor: F64 = 0.0) -> F64 {
  Sleeves.new(a).gap_to(Sleeves.new(b), floor)
}

test "the gap between a hole and its part is found, however fine they are" {
  (part, hole) = each((polygon(2000), polygon(3000)), (star(1000).map(p => p * 2.5), star(1500)))
  expect 0.95 * 0.2 <= gap(part, hole.map(p => p * 0.8)) <= 0.2 + 1e-5
}

test "outlines that cross, or come within the floor, have no gap" {
  expect gap(box(0, 2, 9, 4), box(2, 0, 4, 9)) == 0.0
  expect gap(box(0, 0, 9, 9), box(1, 2, 4, 4), 1.1) == 0.0
  expect gap(box(0, 0, 9, 9), box(1, 2, 4, 4), 0.9) == 1.0
}

test "edges on one slanting line aren't taken to cross" {
  angle = F64(each(0..300)) / 100.0
  (a, b) = (points([(-7, 1), (2, 1)]), points([(3, 1), (11, 1)]))
  expect gap(turned(a, angle), turned(b, angle)).is_near(1.0, 1e-9)
}

// Tries every edge of `a` against 201 places on every edge of `b`.
fn slow_gap(a: [Point], b: [Point]) -> F64 {
  var least = F64.infinity()
  for k, corner in b {
    for step in 0..=200 {
      place = corner.mix(b[(k + 1) % b.size], F64(step) / 200.0)
      for j, start in a {
        least = min(least, (nearest_on(start, a[(j + 1) % a.size], place) - place).length())
      }
    }
  }

  least
}

test "a gap is never overstated, and is within the tolerance" (a: Sketch, b: Sketch, shift: u8) {
  other = turned(outline_of(b), F64(shift)).map(p => p + vec2(F64(shift) / 8.0, 0.0))

  // The places that were tried are up to 0.022 from the nearest.
  slow = slow_gap(outline_of(a), other)
  expect 0.95 * (slow - 0.022) <= gap(outline_of(a), other) <= slow + 1e-9
}

fn stay_clear(a: [Point], a_moves: [Point], b: [Point], b_moves: [Point]) -> Bool {
  (own, theirs) = (Sleeves.new(a), Sleeves.new(b))
  Drift.new(own, a_moves).stays_clear_of(Drift.new(theirs, b_moves))
}

test "a thin ring stays clear of itself as it's squashed, but not as its hole slides" {
  (part, hole) = (polygon(500), polygon(700).map(p => p * 0.99))
  squashing = part.map(p => vec2(0.0, -0.1 * p.y))
  expect stay_clear(part, squashing, hole, hole.map(p => vec2(0.0, -0.1 * p.y)))
  expect not stay_clear(part, squashing, hole, hole.map(p => vec2(0.011, -0.1 * p.y)))
}

test "outlines that are said to stay clear never meet" (a: Sketch, b: Sketch, seed: u64) {
  var rng = random.new(seed)
  (own, shift, pace) = (outline_of(a), 10.0 * rng.float(), 8.0 * rng.float())
  other = outline_of(b).map(p => p + vec2(shift, 0.0))
  own_moves = own.map(_ => direction(7.0 * rng.float()) * pace)
  other_moves = other.map(_ => direction(7.0 * rng.float()) * pace)
  if not stay_clear(own, own_moves, other, other_moves) { return }
  for step in 0..=50 {
    first = List.filled_by(own.size, k => own[k] + own_moves[k] * F64(step) / 50.0)
    second = List.filled_by(other.size, k => other[k] + other_moves[k] * F64(step) / 50.0)
    expect gap(first, second) > 0.0
  }
}
