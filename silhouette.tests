import random
import vectors { vec2 }
import ./tests/helpers/measures { wire_center }
import ./tests/helpers/outlines { blob, box, points, polygon }

test "a square grows until it touches the nearest side of a box, at any scale" {
  size = each(1e-300, 1.0, 1e278)
  square = Silhouette.new(box(-1, -1, 1, 1).map(p => p * size))
  around = Wall.new(box(0, 0, 20, 9).map(p => p * size))
  expect square.scale_to_touch(vec2(7.0, 3.0) * size, around, 0.1, 10.0).is_near(3.0, 1e-12)
  expect square.scale_to_touch(vec2(7.0, 3.0) * size, around, 0.1, 2.9) == 2.9
}

test "an outline is clear of a wall at every smaller scale, and touches it just beyond" (
  seed: u64,
) {
  var rng = random.new(seed)
  corners = blob(3 + rng.below(12), u64(rng.below(1 << 40)))
  other = Wall.new(blob(3 + rng.below(12), u64(rng.below(1 << 40))))
  (offsets, center) = (corners.map(p => p - wire_center(corners)), vec2(rng.float(), rng.float()))
  own = Silhouette.new(offsets)
  exact = own.scale_to_touch(center, other, 1e-9, 100.0)

  // An outline whose center is outside it may never meet the wall.
  expect exact == 100.0
    or other.touches(Wall.new(offsets.map(p => center + p * exact * (1.0 + 1e-9))))
  for step in 1..=50 {
    expect not other.touches(
      Wall.new(offsets.map(p => center + p * exact * (F64(step) / 50.0 - 1e-9)))
    )
  }

  expect own.scale_to_touch(center, other, 0.1, 100.0) <= exact * (1.0 + 1e-12)
}

test "a spike that slides across a side that points at the center takes its room gradually" {
  three_quarters = Silhouette.new(points([(0, 0), (0, 9), (-9, 9), (-9, -9), (9, -9), (9, 0)]))
  scales = List.filled_by(201, step => {
    tip = vec2(3.0, 2.0 - F64(step) / 100.0)
    three_quarters.scale_to_touch(Point.zero(), Wall.new([tip, vec2(30.0, 30.0)]), 0.1, 1.0)
  })

  expect scales[0] == 1.0 and scales[200].is_near(1.0 / 3.0, 1e-12)
  expect every step in 1..=200 { 0.0 <= scales[step - 1] - scales[step] < 0.02 }
}

test "the room runs out as the center comes up to a wall, even for a line that lies along it" {
  line = Silhouette.new(polygon(2))
  expect line.scale_to_touch(vec2(5.0, each(0.0, 1e-9)), Wall.new(box(0, 0, 9, 9)), 0.1, 1.0) < 1e-7
}
