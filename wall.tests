import ./tests/helpers/grid { Spot, is_on, turn }
import ./tests/helpers/outlines { Coordinate, Sketch, box, outline_of, points, polygon, star }

// The model tries every edge against every other, in whole numbers.
fn model_touches(first: [Spot], second: [Spot]) -> Bool {
  for j, a in first {
    for k, c in second {
      (b, d) = (first[(j + 1) % first.size], second[(k + 1) % second.size])
      if is_on(a, b, c) or is_on(c, d, a) { return true }
      if turn(a, b, c) * turn(a, b, d) < 0 and turn(c, d, a) * turn(c, d, b) < 0 { return true }
    }
  }

  false
}

test "finding a touch agrees with trying every pair of edges, at any scale" (
  first: Sketch,
  second: Sketch,
  shift: Coordinate,
) {
  a: List<Spot> = first.map(((x, y)) => (x, y))
  for count in 1..=second.size {
    b: List<Spot> = second[..count].map(((x, y)) => (x + shift, y + 3))
    for power in [-1000, 0, 900] {
      scale = F64(2.0).powi(power)
      walls = [a, b].map(spots => Wall.new(points(spots).map(corner => corner * scale)))
      expect walls[0].touches(walls[1]) == model_touches(a, b)
    }
  }
}

test "stars whose tips lie within each other only touch where they share a corner" {
  var inner = star(500).map(corner => corner * 0.99)
  expect not Wall.new(star(500)).touches(Wall.new(inner))
  inner[334] = star(500)[334]
  expect Wall.new(star(500)).touches(Wall.new(inner))
}

test "a wall surrounds what the nonzero rule fills" {
  crossed_star = Wall.new(points([(0, -10), (6, 8), (-10, -3), (10, -3), (-6, 8)]))
  expect crossed_star.surrounds(vec2(0.0, 0.0)) and crossed_star.surrounds(vec2(0.0, -8.0))
  expect not crossed_star.surrounds(vec2(0.0, 8.0))

  // The ray from the middle goes through a corner.
  expect Wall.new(polygon(400).reversed()).surrounds(vec2(0.0, 0.0))
  expect not Wall.new(polygon(400)).surrounds(vec2(-0.9, 0.9))
  expect not Wall.new(outline_of([(1, 1)])).surrounds(vec2(1.0, 1.0))
}

test "a point crosses a wall if it goes through, but not if the wall moves along with it" {
  (here, there) = (Wall.new(box(0, 0, 2, 2)), Wall.new(box(8, 0, 10, 2)))
  expect here.is_crossed(here, vec2(-1.0, 1.0), vec2(3.0, 1.0))
  expect here.is_crossed(there, vec2(5.0, 1.0), vec2(5.0, 1.0))
  expect not here.is_crossed(there, vec2(1.0, 1.0), vec2(9.0, 0.5))
}
