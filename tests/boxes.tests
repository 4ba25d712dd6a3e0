// Checks that a box stays a rectangle on the way to another, through the calls that a user has.
import morph { Options, Plan, Point, plan }
import random
import vectors { vec2 }
import ./helpers/boxes { centered_box, drawn_size, even_sizes, listed_anyhow }
import ./helpers/measures { area }
import ./helpers/outlines { box, points }

fn extent(frame: [Point], way: Point) -> F64 {
  places = frame.map(vertex => vertex.dot(way)).sorted()
  places[places.size - 1] - places[0]
}

// Only a rectangle fills the box that's drawn round it, along its longest edge.
fn expect_rectangles(found: Plan) {
  for step in 0..=100 {
    frame = found.at(F64(step) / 100.0)
    edges = List.filled_by(frame.size, k => frame[(k + 1) % frame.size] - frame[k])
    longest = edges.max_by(edge => edge.length()) else panic("a frame has an edge")
    way = longest.normalize_or_zero()
    filled = area(frame).abs() / extent(frame, way) / extent(frame, vec2(-way.y, way.x))
    expect filled.is_near(1.0, 1e-6)
  }
}

test "a wide box stays a rectangle on the way to a tall one, and back" {
  expect_rectangles(plan(box(2, 5, 22, 19), box(5, 3, 19, 21)))
  expect_rectangles(plan(box(5, 3, 19, 21), box(2, 5, 22, 19)))
}

test "every frame is a rectangle between boxes that are 10 to 24 each way" {
  set_time_limit(120s)
  from = centered_box(even_sizes(10)[each(0..64)])
  for size in even_sizes(10) { expect_rectangles(plan(from, centered_box(size))) }
}

test "a thin bar or a hairline stays a rectangle on the way to a square, and back" {
  (bar, square) = (centered_box(vec2(24.0, each(0.5, 0.05))), centered_box(vec2(20.0, 20.0)))
  expect_rectangles(plan(bar, square))
  expect_rectangles(plan(square, bar))
}

test "any box stays a rectangle on the way to any other, and after a change of course" (
  is_about_square: Bool,
  seed: u64,
) {
  set_time_limit(120s)
  var rng = random.new(seed), boxes = List<List<Point>>()
  for _ in 0..3 {
    size = drawn_size(is_about_square, edit rng)
    boxes.push(listed_anyhow(centered_box(size), edit rng))
  }

  found = plan(boxes[0], boxes[1])
  expect_rectangles(found)
  expect_rectangles(found.redirected(rng.float(), boxes[2]))
}

test "options that favor even corners still spread those of a box" {
  options = each(Options { crease_cost: 0.0 }, Options { stretch_cost: 1e6 })
  expect plan(box(0, 9, 24, 15), box(2, 2, 22, 22), [], options).size() > 4
}

test "a thin box's repeated corner doesn't open to meet a corner along the other's end" {
  from = points([(907, -6), (-546, -6), (-907, -6), (-907, 6), (-907, 6), (907, 6), (907, 6)])
  to = points([
    (9, -2110),
    (-36, -2110),
    (-36, 2023),
    (-36, 2110),
    (1, 2110),
    (36, 2110),
    (36, 2110),
    (36, -2110),
  ])
  expect_rectangles(plan(from, to))
}
