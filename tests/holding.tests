// Checks that held outlines go along with their holders, through the calls that a user has.
import morph { plan_shapes }
import vectors { vec2 }
import ./helpers/frames { hundredths }
import ./helpers/measures { area, difference, wire_center }
import ./helpers/outlines { box, points, turned }
import ./helpers/shapes { Shape, drilled_bar, drilled_horseshoe, eight, ornament, relisted_eight }
import ./helpers/whole_checks { expect_one_piece }

fn letter_b() -> Shape {
  [points([(6, 0), (10, 0), (10, 12), (18, 12), (18, 24), (6, 24)]), box(9, 15, 15, 21)]
}

test "a b turns into a q in one piece" {
  found = plan_shapes(letter_b(), letter_b().map(corners => corners.map(p => vec2(24.0, 24.0) - p)))
  expect_one_piece(found, 1.0)
  expect hundredths(found).all(shape => area(shape[1]).is_near(-36.0, 1e-9))
}

test "what a part holds keeps its place as the part is moved, scaled and turned" {
  (angle, growth) = (each(-2.0, 0.0, 3.1), each(0.2, 3.0))
  moved = ornament().map(corners => turned(corners, angle).reversed().map(p => p * growth + 50.0))
  expect_one_piece(plan_shapes(ornament(), moved.reversed()), growth)
}

test "a part that's left over takes what it holds along" {
  expect_one_piece(plan_shapes(ornament(), []), 0.0)
}

test "a hole that's left over turns with its part as it closes" {
  found = plan_shapes(letter_b(), [turned(letter_b()[0], 2.0)])
  (start, halfway) = (found.at(0.0), found.at(0.5))
  expected = turned(start[1].map(p => p.mix(wire_center(start[1]), 0.5) - start[0][0]), 1.0)
  expect difference(halfway[1].map(p => p - halfway[0][0]), expected) < 1e-9
}

test "an 8 stays still on the way to itself, with its holes listed the other way" {
  found = plan_shapes(eight(), relisted_eight())
  for shape in hundredths(found) {
    for k, vertices in found.at(0.0) { expect difference(shape[k], vertices) < 1e-9 }
  }
}

test "holes keep their order along a bar that bends into a horseshoe" {
  expect plan_shapes(drilled_bar(), drilled_horseshoe()).outlines.all(each => each.from == each.to)
}

test "a winding hole whose center is right on its part's side keeps its place" {
  slot = points([(1, 1), (3, 1), (3, 21), (21, 21), (21, 1), (23, 1), (23, 23), (1, 23)])
  var part = points([(0, 0), (5, 0), (5, 0), (19, 0), (19, 0), (24, 0), (24, 24), (0, 24)])
  (part[2].y, part[3].y) = (wire_center(slot).y, wire_center(slot).y)
  angle = F64(each(0..12)) / 4.0
  from: Shape = [turned(part, angle), turned(slot, angle)]
  expect_one_piece(plan_shapes(from, from.map(corners => turned(corners, 1.0))), 1.0)
}
