import random
import ./tests/helpers/grid { Spot, is_on, turn }
import ./tests/helpers/outlines { blob, points, star }

// The model tries every edge against every corner and every other edge, in whole numbers.
fn model_touches(listed: [Spot]) -> Bool {
  spots = List
    .filled_by(listed.size, k => k)
    .filter(k => listed[k] != listed[(k + 1) % listed.size])
    .map(k => listed[k])
  for j, a in spots {
    next = (j + 1) % spots.size
    for k, c in spots {
      (b, d) = (spots[next], spots[(k + 1) % spots.size])
      if k != j and k != next and is_on(a, b, c) { return true }
      if turn(a, b, c) * turn(a, b, d) < 0 and turn(c, d, a) * turn(c, d, b) < 0 { return true }
    }
  }

  spots.size < 3
}

test "the sweep agrees with trying every pair of edges" (seed: u64) {
  // On a coarse grid, an untangled outline often just touches itself, and often just misses.
  var rng = random.new(seed)
  for _ in 0..20 {
    width = F64(2 + rng.below(30))
    spots: List<Spot> = blob(3 + rng.below(14), u64(rng.below(1 << 40)))
      .map(p => ((p.x * width).to_int_clamped(0, 99), (p.y * width).to_int_clamped(0, 99)))
    expect touches_itself(points(spots)) == model_touches(spots)
    for shelf_limit in 1..=3 {
      expect sweep_finds_touch(tidied(points(spots)), shelf_limit) == model_touches(spots)
    }
  }
}

test "a corner on an edge is found at any scale" {
  scale = F64(2.0).powi(each(-1000, 0, 900))
  expect touches_itself(points([(0, 0), (9, 3), (9, 7), (3, 1), (0, 7)]).map(p => p * scale))
  expect not touches_itself(star(500).map(p => p * scale))
}
