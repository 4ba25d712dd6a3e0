// Checks that held outlines stay inside and apart, through the calls that a user has.
import morph { Point, ShapePlan, plan }
import random
import vectors { vec2 }
import ./helpers/damage { Damage, damaged }
import ./helpers/frames { hundredths }
import ./helpers/measures { area, depth_in, difference }
import ./helpers/outlines { box, points, polygon, star }
import ./helpers/pins { pin }
import ./helpers/shapes {
  Shape, drawn_shape, drilled_bar, drilled_horseshoe, eight, relisted_eight, six, zero,
}
import ./helpers/whole_checks { checked_plan, rounding_error }

test "the hole of a 0 stays inside on the way to a 6, and back" {
  for found in [checked_plan(zero(), six()), checked_plan(six(), zero())] {
    expect hundredths(found).all(shape => -area(shape[1]) >= 24.0)
  }
}

test "an 8's holes change places without overlapping" {
  found = checked_plan(eight(), relisted_eight(), [pin(0, 0, 0, 0), pin(1, 0, 1, 0)])
  expect found.outlines.all(each => each.from == each.to)
  expect hundredths(found).all(shape => difference(shape[0], found.at(0.0)[0]) < 1e-9)
  expect longest_step(found) < 1.0
}

// Returns the farthest that a vertex moves in a hundredth of the morph.
fn longest_step(found: ShapePlan) -> F64 {
  frames = hundredths(found).map(shape => shape.flat_map(each => each))
  List.filled_by(100, k => difference(frames[k], frames[k + 1])).max() else panic("there are steps")
}

fn thick_u() -> List<Point> {
  points([(0, 0), (7, 0), (7, 17), (17, 17), (17, 0), (24, 0), (24, 24), (0, 24)])
}

test "a hole goes round the bend from one arm of a U to the other" {
  found = checked_plan([thick_u(), box(2, 2, 5, 5)], [thick_u(), box(19, 2, 22, 5)])
  expect hundredths(found).all(shape => -area(shape[1]) >= 8.0) and longest_step(found) < 1.0
}

test "a hole that's left over closes at its own pace, where its part is solid" {
  from = each(zero(), eight())
  to: Shape = if from.size == 2 { [thick_u()] } else { zero() }
  (found, last) = (checked_plan(from, to), from.size - 1)
  (start, halfway, finish) = (found.at(0.0), found.at(0.5), found.at(1.0))
  expect area(halfway[last]).is_near(area(start[last]) / 4.0, 1e-9)
  expect depth_in(to[0], finish[last][0]) > 0.5
    and to[1..].all(hole => depth_in(hole, finish[last][0]) < -0.5)
}

test "the holes of a part that flattens into a line end up on that line" {
  line = points([(0, 12), (24, 12)])
  ends = checked_plan(eight(), [line]).at(1.0) + checked_plan([line], six()).at(0.0)
  expect ends.all(vertices => depth_in(line, vertices[0]).abs() < rounding_error)
}

test "a hole that has room is neither moved aside nor made smaller" {
  (from, to) = (box(1, 1, 9, 5), star(5).map(p => p * 4.0 + vec2(4.5, 30.0)))
  (found, alone) =
    (checked_plan([box(0, 0, 20, 24), from], [box(0, 0, 12, 40), to]), plan(from, to))
  for step, shape in hundredths(found) {
    expect difference(shape[1].reversed(), alone.at(F64(step) / 100.0)) < 1e-9
  }
}

test "holes keep their size as a bar bends into a horseshoe" {
  for shape in hundredths(checked_plan(drilled_bar(), drilled_horseshoe())) {
    expect shape[1..].all(hole => -area(hole) > 0.99 * area(polygon(8)))
  }
}

test "a flawed hole stays inside too" {
  var rng = random.new(1)
  damage = each(Damage.missed_closing, :knots, :scribble)
  flawed = [zero(), six()].map(shape => [shape[0], damaged(shape[1], damage, edit rng)])
  _ = checked_plan(flawed[0], flawed[1], [], 20)
}

test "the rules hold between any two drawn shapes" (seed: u64) {
  var rng = random.new(seed)
  (from, to) = (drawn_shape(edit rng), drawn_shape(edit rng))
  _ = checked_plan(from, to, [], 20)
}
