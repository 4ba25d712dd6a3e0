// Checks that a shape that changes its proportions keeps its corners, through the calls that a user
// has.
import math { tau }
import morph { Point, plan }
import random { Rng }
import vectors { vec2 }
import ./helpers/frames { mean_turn }
import ./helpers/measures { distance, wire_center }
import ./helpers/outlines { arrow, blob, box, far_off, points, polygon, star, thin_u, turned }

test "a square that gets wider and shorter is a box halfway" {
  (square, wide) = (box(4, 4, 20, 20), box(1, 7, 23, 17))
  turned_back = plan(square, box(-2, 10, 26, 14)).redirected(0.5, square)
  for found in [plan(square, wide), plan(wide, square), turned_back] {
    expect found.size() == 4
    for corner in box(5, 11, 43, 37) {
      expect found.at(0.5).any(vertex => distance(vertex, corner / 2.0) < 1e-9)
    }
  }
}

fn tall_t() -> List<Point> {
  points([(5, 2), (19, 2), (19, 6), (14, 6), (14, 22), (10, 22), (10, 6), (5, 6)])
}

test "a T that gets wider and shorter matches each corner with its own" {
  wide = points([(3, 5), (21, 5), (21, 8), (14, 8), (14, 19), (10, 19), (10, 8), (3, 8)])
  for found in [plan(tall_t(), wide), plan(wide, tall_t())] {
    expect found.size() == 8 and found.matches.all(pair => pair.from == pair.to)
  }
}

// Centers an outline on the origin, and trades up to a quarter of its width for height, or back.
fn reshaped(corners: [Point], edit rng: Rng) -> List<Point> {
  (center, change) = (wire_center(corners), 0.5 * rng.float() - 0.25)
  corners.map(p => (p - center).times(vec2(1.0 + change, 1.0 - change)))
}

test "a morph that wouldn't spin anyway isn't changed by lying near its target" (seed: u64) {
  set_time_limit(120s)
  var rng = random.new(seed)
  count = 3 + rng.below(6)
  icons = [
    box(0, 0, 1, 1),
    tall_t(),
    thin_u(),
    arrow(),
    polygon(count),
    star(count),
    blob(count, seed),
  ]
  icon = icons[rng.below(icons.size)]
  (from, to, onward) =
    (reshaped(icon, edit rng), reshaped(icon, edit rng), reshaped(icon, edit rng))
  (first, fraction) = (plan(from, to), rng.float())
  changed = (first.redirected(fraction, onward), first.redirected(fraction, far_off(onward)))

  // A spin is over 20 degrees, and a plan measures that to within one.
  for (near, far) in [(first, plan(from, far_off(to))), changed] {
    if mean_turn(far).abs() <= 19.0 { expect near.matches == far.matches }
  }
}

// A quarter turn would often suit these better.
test "an icon that's kept from spinning still matches each corner with a corner" (seed: u64) {
  set_time_limit(120s)
  var rng = random.new(seed)

  // These are a quarter of a square, of a plus and of a square with notched sides.
  quarter = points(each([(1, 1)], [(5, -3), (5, 3), (3, 3)], [(6, -1), (5, 0), (6, 1), (6, 6)]))
  icon = [0.0, 0.25, 0.5, 0.75].flat_map(share => turned(quarter, tau * share))
  expect plan(reshaped(icon, edit rng), reshaped(icon, edit rng)).size() == icon.size
}
