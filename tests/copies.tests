// Checks that a copy that's turned on the spot is reached by turning, through the calls that a user
// has.
import morph { Point, plan, plan_shapes }
import vectors { vec2 }
import ../shapes { box, points, polygon, turned }
import ./flaws { bending }
import ./holding { expect_one_piece }
import ./symmetry { mean_turn, rounded }
import ./whole { Shape }

test "an outlined card goes from landscape to portrait in one piece" {
  (from, to) = (box(2, 5, 22, 19), box(5, 2, 19, 22))
  expect_one_piece(plan_shapes([from, box(4, 7, 20, 17)], [to, box(7, 4, 17, 20)]), 1.0)
  expect mean_turn(plan(from, to)).abs().is_near(90.0, 1e-9)
}

fn tag() -> Shape {
  [points([(3, 3), (17, 3), (21, 7), (21, 21), (3, 21)]), box(15, 6, 18, 9)]
}

test "a tag makes a quarter turn with its hole in place" {
  to = tag().map(corners => corners.map(p => vec2(24.0 - p.y, p.x)))
  expect_one_piece(plan_shapes(tag(), to), 1.0)
  expect mean_turn(plan(tag()[0], to[0])).is_near(90.0, 1e-9)
}

fn dial(count: Size) -> List<Point> { [vec2(8.0, 0.0)] + polygon(count)[1..].map(p => p * 10.0) }

fn oval(count: Size) -> List<Point> { polygon(count).map(p => p.times(vec2(10.0, 9.0))) }

test "a dial or an oval turns on the spot, and turns back" {
  (from, angle) = (each(dial(48), oval(200)), F64(80.0).to_radians())
  found = plan(from, turned(from, angle))
  expect bending(found, angle) < 1e-9
  expect bending(found.redirected(0.9, from), -0.9 * angle) < 1e-9
}

test "a dial or an oval still turns on the spot when it's rounded to two decimals" {
  from = each(dial(48), oval(200))
  to = turned(from, F64(80.0).to_radians())
  expect (mean_turn(plan(rounded(from, 2), rounded(to, 2))) - 80.0).abs() <= 1.0
}
