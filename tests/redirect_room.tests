// Checks that held outlines stay inside and apart after a change of course, from frames that no
// user could list as a shape.
import morph { plan_shapes }
import random
import ./helpers/frames { hundredths }
import ./helpers/measures { depth_in, perimeter }
import ./helpers/outlines { box, points, turned }
import ./helpers/pins { pin }
import ./helpers/shapes { Shape, drawn_shape, eight, ornament, relisted_eight, six, zero }
import ./helpers/whole_checks {
  checked_redirect, expect_each_outline, expect_inside_and_apart, expect_one_piece,
}

test "holes that are squeezing past each other stay apart" {
  first = plan_shapes(eight(), relisted_eight(), [pin(0, 0, 0, 0), pin(1, 0, 1, 0)])
  _ = checked_redirect(first, each(0.3, 0.5, 0.7), each(eight(), zero(), six()), [], 25)
}

test "holes that have closed on a line open inside their part" {
  first = plan_shapes(eight(), [points([(0, 12), (24, 12)])])
  _ = checked_redirect(first, 1.0 - each(0.0, 1e-16, 1e-14, 1e-5), each(eight(), six()), [], 25)
}

test "a hole that's passing through another as a point doesn't open until they're apart" {
  tube = box(-20, -3, 20, 3).map(p => p * 1.001)
  first = plan_shapes(
    [tube, box(-19, -3, -1, 3), box(9, -1, 11, 1)],
    [tube, box(1, -3, 19, 3), box(-11, -1, -9, 1)],
    [pin(0, 0, 0, 0), pin(1, 0, 1, 0)],
  )
  halfway = first.at(0.5)
  expect perimeter(halfway[2]) == 0.0 and depth_in(halfway[1], halfway[2][0]) > 1.0

  // The hole round the point is left over, or ends up the smaller, or stays the larger.
  holes: List<Shape> = [
    [box(-8, -2, 8, 2)],
    [box(-19, -3, 16, 3), box(17, -1, 19, 1)],
    [box(-5, -1, -3, 1), box(1, -3, 19, 3)],
  ]
  _ = checked_redirect(first, 0.5, [tube] + holes[each(0..3)], [pin(2, 0, 1, 0)])
}

test "a hole that winds round another keeps its place as the shape turns back" {
  first = plan_shapes(ornament(), ornament().map(corners => turned(corners, 2.0)))
  expect_one_piece(first.redirected(0.4, ornament()), 1.0)
  expect_one_piece(first.redirected(0.4, []), 0.0)
}

test "a hole that once wound, and is outside its part, is drawn in without a jump" {
  slot = points([(1, 1), (3, 1), (3, 21), (21, 21), (21, 1), (23, 1), (23, 23), (1, 23)])
  part = points([(0, 0), (5, 0), (5, 19), (19, 19), (19, 0), (24, 0), (24, 24), (0, 24)])
  to: Shape = [part, box(8, 20, 16, 23)]
  first = plan_shapes([part, slot], to)
  (frame, found) = (first.at(0.5), first.redirected(0.5, to))
  expect frame[1].any(vertex => depth_in(frame[0], vertex) < -0.5)
  expect_each_outline(frame, to, found)
  for shape in hundredths(found)[25..] { expect_inside_and_apart(found, shape) }
}

test "the rules hold through changes of course among drawn shapes" (seed: u64) {
  var rng = random.new(seed)
  var current = plan_shapes(drawn_shape(edit rng), drawn_shape(edit rng))
  for _ in 0..2 {
    fraction = [0.0, 1.0, 1.0 - 1e-15, rng.float(), rng.float()][rng.below(5)]
    current = checked_redirect(current, fraction, drawn_shape(edit rng), [], 10)
  }
}
