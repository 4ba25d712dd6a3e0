// Checks that held outlines go along with their holders, through the calls that a user has.
import morph { ShapePlan, plan_shapes }
import vectors { vec2 }
import ./helpers/measures { area, difference, distance, wire_center }
import ./helpers/outlines { box, direction, horseshoe, points, polygon, star, turned }
import ./whole { Shape, hundredths }
import ./whole_pins { eight, relisted_eight }

pub fn letter_b() -> Shape {
  [points([(6, 0), (10, 0), (10, 12), (18, 12), (18, 24), (6, 24)]), box(9, 15, 15, 21)]
}

// Checks that all the distances between vertices grow alike, until they're `growth` times as long.
pub fn expect_one_piece(found: ShapePlan, growth: F64) {
  start = found.at(0.0).flat_map(vertices => vertices)
  for step, shape in hundredths(found) {
    (now, scale) = (shape.flat_map(vertices => vertices), 1.0 + (growth - 1.0) * F64(step) / 100.0)
    for j in 0..shape[0].size {
      for k in 0..now.size {
        expect distance(now[j], now[k]).is_near(scale * distance(start[j], start[k]), 1e-9)
      }
    }
  }
}

test "a b turns into a q in one piece" {
  found = plan_shapes(letter_b(), letter_b().map(corners => corners.map(p => vec2(24.0, 24.0) - p)))
  expect_one_piece(found, 1.0)
  expect hundredths(found).all(shape => area(shape[1]).is_near(-36.0, 1e-9))
}

// One hole winds round another, and a third has a part in it.
pub fn ornament() -> Shape {
  [
    points([(0, 0), (40, 0), (40, 12), (14, 12), (14, 30), (0, 30)]),
    horseshoe(4.6).map(p => p * 5.0 + vec2(7.0, 22.0)),
    star(5).map(p => p * 2.0 + vec2(7.0, 22.0)),
    box(20, 1, 39, 11),
    box(22, 2, 26, 6),
  ]
}

test "what a part holds keeps its place as the part is moved, scaled and turned" {
  (angle, growth) = (each(-2.0, 0.0, 3.1), each(0.2, 3.0))
  moved = ornament().map(corners => turned(corners, angle).reversed().map(p => p * growth + 50.0))
  expect_one_piece(plan_shapes(ornament(), moved.reversed()), growth)
}

test "a part that's left over takes what it holds along" {
  expect_one_piece(plan_shapes(ornament(), []), 0.0)
}

test "a hole that's left over turns with its part as it closes" {
  found = plan_shapes(letter_b(), [turned(letter_b()[0], 2.0)])
  (start, halfway) = (found.at(0.0), found.at(0.5))
  expected = turned(start[1].map(p => p.mix(wire_center(start[1]), 0.5) - start[0][0]), 1.0)
  expect difference(halfway[1].map(p => p - halfway[0][0]), expected) < 1e-9
}

test "an 8 stays still on the way to itself, with its holes listed the other way" {
  found = plan_shapes(eight(), relisted_eight())
  for shape in hundredths(found) {
    for k, vertices in found.at(0.0) { expect difference(shape[k], vertices) < 1e-9 }
  }
}

pub fn drilled_bar() -> Shape {
  [box(0, 0, 50, 5)] + List.filled_by(5, k => polygon(8).map(p => p + vec2(F64(10 * k + 5), 2.5)))
}

pub fn drilled_horseshoe() -> Shape {
  centers = List.filled_by(5, k => direction(0.92 * F64(k - 2) - 1.57) * 9.9)
  [horseshoe(4.6).map(p => p * 12.0)] + centers.map(center => polygon(8).map(p => p + center))
}

test "holes keep their order along a bar that bends into a horseshoe" {
  expect plan_shapes(drilled_bar(), drilled_horseshoe()).outlines.all(each => each.from == each.to)
}

test "a winding hole whose center is right on its part's side keeps its place" {
  slot = points([(1, 1), (3, 1), (3, 21), (21, 21), (21, 1), (23, 1), (23, 23), (1, 23)])
  var part = points([(0, 0), (5, 0), (5, 0), (19, 0), (19, 0), (24, 0), (24, 24), (0, 24)])
  (part[2].y, part[3].y) = (wire_center(slot).y, wire_center(slot).y)
  angle = F64(each(0..12)) / 4.0
  from: Shape = [turned(part, angle), turned(slot, angle)]
  expect_one_piece(plan_shapes(from, from.map(corners => turned(corners, 1.0))), 1.0)
}
