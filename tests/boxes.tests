// Checks that a box stays a rectangle on the way to another, through the calls that a user has.
import morph { Options, Plan, Point, plan }
import random { Rng }
import vectors { vec2 }
import ./helpers/measures { area }
import ./helpers/outlines { box, points, relisted }

pub fn centered_box(size: Point) -> List<Point> {
  points([(-1, -1), (1, -1), (1, 1), (-1, 1)]).map(corner => corner.times(size / 2.0))
}

// Returns every size whose width and height are even numbers from `least` to 24.
pub fn even_sizes(least: Int) -> List<Point> {
  lengths = List.filled_by((24 - least) / 2 + 1, k => F64(least + 2 * k))
  lengths.flat_map(width => lengths.map(height => vec2(width, height)))
}

fn extent(frame: [Point], way: Point) -> F64 {
  places = frame.map(vertex => vertex.dot(way)).sorted()
  places[places.size - 1] - places[0]
}

// Only a rectangle fills the box that's drawn round it, along its longest edge.
fn expect_rectangles(found: Plan) {
  for step in 0..=100 {
    frame = found.at(F64(step) / 100.0)
    edges = List.filled_by(frame.size, k => frame[(k + 1) % frame.size] - frame[k])
    longest = edges.max_by(edge => edge.length()) else panic("a frame has an edge")
    way = longest.normalize_or_zero()
    filled = area(frame).abs() / extent(frame, way) / extent(frame, vec2(-way.y, way.x))
    expect filled.is_near(1.0, 1e-6)
  }
}

test "a wide box stays a rectangle on the way to a tall one, and back" {
  expect_rectangles(plan(box(2, 5, 22, 19), box(5, 3, 19, 21)))
  expect_rectangles(plan(box(5, 3, 19, 21), box(2, 5, 22, 19)))
}

test "every frame is a rectangle between boxes that are 10 to 24 each way" {
  set_time_limit(120s)
  from = centered_box(even_sizes(10)[each(0..64)])
  for size in even_sizes(10) { expect_rectangles(plan(from, centered_box(size))) }
}

test "a thin bar or a hairline stays a rectangle on the way to a square, and back" {
  (bar, square) = (centered_box(vec2(24.0, each(0.5, 0.05))), centered_box(vec2(20.0, 20.0)))
  expect_rectangles(plan(bar, square))
  expect_rectangles(plan(square, bar))
}

// Boxes that are about square often lie almost on each other. The others go down to hairlines.
pub fn drawn_size(is_about_square: Bool, edit rng: Rng) -> Point {
  shares = vec2(rng.float(), rng.float())
  if is_about_square {
    shares * 10.0 + 14.0
  } else {
    shares.map(share => F64(1e4).pow(share) / 10.0)
  }
}

// Lists an outline from any corner and either way round, with some corners repeated and some added
// along its edges.
pub fn listed_anyhow(corners: [Point], edit rng: Rng) -> List<Point> {
  var listed = List<Point>()
  for k, corner in corners {
    listed.push(corner)
    if rng.below(3) == 0 {
      listed.push(
        corner.mix(corners[(k + 1) % corners.size], [0.0, 0.002, 0.1, 0.5, 0.95][rng.below(5)])
      )
    }
  }

  if rng.below(2) == 0 { listed.reverse() }
  relisted(listed, rng.below(listed.size))
}

test "any box stays a rectangle on the way to any other, and after a change of course" (
  is_about_square: Bool,
  seed: u64,
) {
  set_time_limit(120s)
  var rng = random.new(seed), boxes = List<List<Point>>()
  for _ in 0..3 {
    size = drawn_size(is_about_square, edit rng)
    boxes.push(listed_anyhow(centered_box(size), edit rng))
  }

  found = plan(boxes[0], boxes[1])
  expect_rectangles(found)
  expect_rectangles(found.redirected(rng.float(), boxes[2]))
}

test "options that favor even corners still spread those of a box" {
  options = each(Options { crease_cost: 0.0 }, Options { stretch_cost: 1e6 })
  expect plan(box(0, 9, 24, 15), box(2, 2, 22, 22), [], options).size() > 4
}

test "a thin box's repeated corner doesn't open to meet a corner along the other's end" {
  from = points([(907, -6), (-546, -6), (-907, -6), (-907, 6), (-907, 6), (907, 6), (907, 6)])
  to = points([
    (9, -2110),
    (-36, -2110),
    (-36, 2023),
    (-36, 2110),
    (1, 2110),
    (36, 2110),
    (36, 2110),
    (36, -2110),
  ])
  expect_rectangles(plan(from, to))
}
