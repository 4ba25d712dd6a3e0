// Checks that a flaw doesn't change which way a long, winding outline runs, through the calls that
// a user has.
import morph { Point, plan, plan_shapes }
import vectors { vec2 }
import ../shapes { area, box, points }
import ./direction { pins_of }

// Returns the outline of a maze whose paths and gaps are one pixel wide. Each cell is joined to the
// one on its left, or else to the one below. It runs counterclockwise from the origin.
fn maze(cells: Int, joins_left: fn(Int, Int) -> Bool) -> List<Point> {
  var pixels = Set<(Int, Int)>()
  for x in 0..cells {
    for y in 0..cells {
      pixels.add((2 * x, 2 * y))
      if x == 0 and y == 0 { continue }
      is_left = y == 0 or (x > 0 and joins_left(x, y))
      pixels.add(if is_left { (2 * x - 1, 2 * y) } else { (2 * x, 2 * y - 1) })
    }
  }

  outline_round(pixels)
}

fn outline_round(pixels: Set<(Int, Int)>) -> List<Point> {
  var next = Map<(Int, Int), (Int, Int)>()
  for (x, y) in pixels {
    if not pixels.has((x, y - 1)) { next[(x, y)] = (x + 1, y) }
    if not pixels.has((x + 1, y)) { next[(x + 1, y)] = (x + 1, y + 1) }
    if not pixels.has((x, y + 1)) { next[(x + 1, y + 1)] = (x, y + 1) }
    if not pixels.has((x - 1, y)) { next[(x, y + 1)] = (x, y) }
  }

  var corners = List<(Int, Int)>(), before: (Int, Int) = (0, 1), here: (Int, Int) = (0, 0)
  for _ in 0..next.size {
    after = next.get(here) else panic("an outline is closed")
    if before.0 != after.0 and before.1 != after.1 { corners.push(here) }
    (before, here) = (here, after)
  }

  points(corners)
}

fn flawed_maze() -> List<Point> { maze(20, (x, y) => x * y % 7 < 2) + [vec2(0.01, -0.01)] }

test "a maze whose closing corner misses keeps its area on the way to a square, and back" {
  expect flawed_maze().size == 527
  for found in [plan(flawed_maze(), box(0, 0, 39, 39)), plan(box(0, 0, 39, 39), flawed_maze())] {
    expect not found.is_reversed
    for step in 0..=100 { expect area(found.at(F64(step) / 100.0)) >= 600.0 }
  }
}

test "good pins on a flawed maze are accepted" {
  pins = pins_of([(0, 0), (1, 1), (374, 2), (525, 3)])
  expect plan(flawed_maze(), box(0, 0, 39, 39), pins) succeeds
}

test "a flawed maze runs as a part does" {
  expect area(plan_shapes([flawed_maze()], [box(0, 0, 39, 39)]).at(0.0)[0]).is_near(799.0, 0.1)
}
