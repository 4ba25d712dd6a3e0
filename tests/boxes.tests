// Checks that a box stays a rectangle on the way to another, through the calls that a user has.
import morph { Options, Plan, Point, plan }
import random
import vectors { vec2 }
import ./helpers/boxes { centered_box, drawn_size, even_sizes, listed_anyhow }
import ./helpers/frames { mean_turn }
import ./helpers/measures { area, distance, is_like, wire_center }
import ./helpers/outlines { box, points }
import ./helpers/pins { pins_of }

fn extent(frame: [Point], way: Point) -> F64 {
  places = frame.map(vertex => vertex.dot(way)).sorted()
  places[places.size - 1] - places[0]
}

// Only a rectangle fills the box that's drawn round it, along its longest edge.
fn expect_rectangles(found: Plan) {
  for step in 0..=100 {
    frame = found.at(F64(step) / 100.0)
    edges = List.filled_by(frame.size, k => frame[(k + 1) % frame.size] - frame[k])
    longest = edges.max_by(edge => edge.length()) else panic("a frame has an edge")
    way = longest.normalize_or_zero()
    filled = area(frame).abs() / extent(frame, way) / extent(frame, vec2(-way.y, way.x))
    expect filled.is_near(1.0, 1e-6)
  }
}

test "a wide box stays a rectangle on the way to a tall one, and back" {
  expect_rectangles(plan(box(2, 5, 22, 19), box(5, 3, 19, 21)))
  expect_rectangles(plan(box(5, 3, 19, 21), box(2, 5, 22, 19)))
}

test "every frame is a rectangle between boxes that are 10 to 24 each way" {
  set_time_limit(120s)
  from = centered_box(even_sizes(10)[each(0..64)])
  for size in even_sizes(10) { expect_rectangles(plan(from, centered_box(size))) }
}

test "a thin bar or a hairline stays a rectangle on the way to a square, and back" {
  (bar, square) = (centered_box(vec2(24.0, each(0.5, 0.05))), centered_box(vec2(20.0, 20.0)))
  expect_rectangles(plan(bar, square))
  expect_rectangles(plan(square, bar))
}

test "any box stays a rectangle on the way to any other, and after a change of course" (
  is_about_square: Bool,
  seed: u64,
) {
  set_time_limit(120s)
  var rng = random.new(seed), boxes = List<List<Point>>()
  for _ in 0..3 {
    size = drawn_size(is_about_square, edit rng)
    boxes.push(listed_anyhow(centered_box(size), edit rng))
  }

  found = plan(boxes[0], boxes[1])
  expect_rectangles(found)
  expect_rectangles(found.redirected(rng.float(), boxes[2]))
}

test "options that favor even corners still spread those of a box" {
  options = each(Options { crease_cost: 0.0 }, Options { stretch_cost: 1e6 })
  expect plan(box(0, 9, 24, 15), box(2, 2, 22, 22), [], options).size() > 4
}

test "a thin box's repeated corner doesn't open to meet a corner along the other's end" {
  from = points([(907, -6), (-546, -6), (-907, -6), (-907, 6), (-907, 6), (907, 6), (907, 6)])
  to = points([
    (9, -2110),
    (-36, -2110),
    (-36, 2023),
    (-36, 2110),
    (1, 2110),
    (36, 2110),
    (36, 2110),
    (36, -2110),
  ])
  expect_rectangles(plan(from, to))
}

// Checks that a frame has just four sides, and that these are their lengths.
fn expect_sides(frame: [Point], long: F64, short: F64) {
  expect frame.size == 4
  lengths = List.filled_by(4, k => distance(frame[k], frame[(k + 1) % 4])).sorted()
  for k, length in [short, short, long, long] { expect lengths[k].is_near(length, 1e-9) }
}

test "a tilted box stays a rectangle on the way to a level one" {
  found = plan(points([(0, 0), (8, 6), (5, 10), (-3, 4)]), box(20, 0, 40, 1))
  expect_rectangles(found)
  expect_sides(found.at(0.5), 15.0, 3.0)
  expect distance(wire_center(found.at(0.5)), vec2(16.25, 2.75)) < 1e-9
}

test "a progress bar makes a quarter turn, unless both corners of a side are pinned" {
  (from, to) = (box(0, 0, 2, 4), box(0, 0, 20, 4))
  free = plan(from, to)
  expect mean_turn(free).abs().is_near(90.0, 1e-9)
  expect_rectangles(free)
  expect_sides(free.at(0.5), 12.0, 3.0)

  pinned = plan(from, to, pins_of([(0, 0), (1, 1)]))
  expect mean_turn(pinned).abs() < 1e-9 and is_like(pinned.at(0.5), box(0, 0, 11, 4))
}
