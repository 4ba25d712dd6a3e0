// Changes the course of a whole shape's morph, through the calls that a user has.
import morph { Fraction, Match, Options, ShapePin, ShapeProblem, plan_shapes }
import vectors { vec2 }
import ./helpers/frames { hundredths }
import ./helpers/measures { is_all_at, is_like }
import ./helpers/outlines { Sketch, box }
import ./helpers/pins { pin }
import ./helpers/shapes { Shape, cross_icon, eight, scaled, six, tangle_of, washer, zero }
import ./helpers/whole_checks { checked_redirect, expect_each_outline }

test "a closing hole opens again, or shrinks away with its part" {
  first = plan_shapes(washer(), washer()[..1])
  opening = checked_redirect(first, 0.5, [box(2, 2, 22, 22), box(6, 6, 18, 18)])
  expect hundredths(opening).all(shape => is_like(shape[0], box(2, 2, 22, 22)))
  expect is_like(opening.at(0.5)[1], box(8, 8, 16, 16))

  halfway = checked_redirect(first, 0.5, []).at(0.5)
  expect is_like(halfway[0], box(7, 7, 17, 17)) and is_like(halfway[1], box(11, 11, 13, 13))
}

test "each bar of a menu goes back to its own place" {
  menu: Shape = [box(3, 5, 21, 7), box(3, 11, 21, 13), box(3, 17, 21, 19)]
  first = plan_shapes(menu, cross_icon(), [pin(0, 0, 0, 0), pin(2, 0, 1, 3)])
  back = checked_redirect(first, 0.25, menu)
  expect back.outlines.size == 3
  for k, before in first.outlines {
    expect back.outlines.any(each => each.from == k and each.to == before.from)
  }

  middle = back.outlines.find_where(each => each.to == 1) else panic("each bar is reached")
  expect is_like(back.at(0.0)[middle], box(21, 45, 75, 51).map(p => p / 4.0))
  expect is_like(back.at(0.5)[middle], box(33, 89, 159, 103).map(p => p / 8.0))
}

test "outlines that are only points keep their numbers and holders, and grow again" {
  (gone, unborn) = (plan_shapes(washer(), []), plan_shapes([], washer()))
  slip = each(0.0, 1e-16, 4e-16)
  for found in [
    checked_redirect(gone, 1.0 - slip, washer()),
    checked_redirect(unborn, slip, washer()),
  ] {
    expect found.outlines.map(each => (each.from, each.to)) == [(0, 0), (1, 1)]
    halfway = found.at(0.5)
    expect is_like(halfway[0], box(7, 7, 17, 17)) and is_like(halfway[1], box(10, 10, 14, 14))
  }

  still_gone = checked_redirect(gone, 1.0, []).at(0.5)
  expect still_gone.size == 2 and still_gone.all(vertices => is_all_at(vertices, 12.0, 12.0))
}

test "a pin keeps a dot from giving its place to one that's only a point" {
  (dots, pins) = (List.filled_by(6, k => box(10 * k, 0, 10 * k + 2, 2)), [pin(0, 0, 0, 0)])
  found = plan_shapes(dots, dots[..1], pins).redirected(1.0, dots[..1], pins)
  halfway = found.at(0.5)
  expect halfway.size == 6 and is_like(halfway[0], dots[0])
  for k in 1..6 { expect is_all_at(halfway[k], F64(10 * k + 1), 1.0) }
}

test "a part that's passing over another is still a part" {
  (large, left, right) = (box(0, 0, 20, 20), box(-14, 8, -10, 12), box(30, 8, 34, 12))
  back = checked_redirect(plan_shapes([large, left], [large, right]), 0.5, [large, left])
  expect back.outlines.size == 2 and is_like(back.at(0.5)[1], box(-3, 8, 1, 12))
}

test "a part that's passing over a hole isn't refused" {
  (from, to) = (washer() + [box(-9, 0, -7, 24)], washer() + [box(31, 0, 33, 24)])
  first = plan_shapes(from, to, [pin(2, 0, 2, 0)])
  expect plan_shapes(first.at(0.5), from) fails :outlines_touch(:from, _, _)
  expect checked_redirect(first, 0.5, from).outlines.size == 3
}

test "a frame that could be listed gets the same plan, with only the new pins and options" {
  first = plan_shapes(eight(), zero(), [pin(1, 0, 1, 0)], Options { turn_cost: 0.0, detail: 1 })
  frame = first.at(0.1)
  expect first.redirected(0.1, six()).at(0.5) == plan_shapes(frame, six()).at(0.5)

  (pins, options) = ([pin(2, 1, 1, 3)], Options { crease_cost: 0.0, detail: 2 })
  found = first.redirected(0.1, six(), pins, options)
  expect found.at(0.5) == plan_shapes(frame, six(), pins, options).at(0.5)
  expect found.outlines[1].from == 2
  expect found.outlines[1].matches.has(Match { from: :corner(1), to: :corner(3) })
}

// The holes are listed first, but come after their part in a frame.
fn refusal(to: Shape, pins: [ShapePin] = []) -> ShapeProblem? {
  _ = plan_shapes(eight().reversed(), eight()).redirected(0.5, to, pins) catch problem {
    return problem
  }

  none
}

test "a bad target or bad pins are refused, by the frame's numbers" {
  expect refusal([box(0, 0, 4, 4), []]) == :no_corners(:to, 1)
  expect refusal([[vec2(0.0, F64.nan())]]) == :bad_corner(:to, 0, 0)
  expect refusal(cross_icon() + [box(0, 0, 24, 24)]) == :outlines_touch(:to, 0, 1)

  (a, b, c) = (pin(2, 0, 1, 0), pin(2, 1, 1, 1), pin(2, 2, 1, 2))
  expect refusal(eight(), [a, b]) is none
  expect refusal(eight(), [pin(3, 0, 0, 0)]) == :no_such_outline(pin(3, 0, 0, 0))
  expect refusal(eight(), [pin(2, 0, 0, 0)]) == :depths_differ(pin(2, 0, 0, 0))
  expect refusal(eight(), [pin(2, 4, 1, 0)]) == :pin_out_of_range(pin(2, 4, 1, 0))
  expect refusal(eight(), [a, pin(2, 1, 2, 1)]) == :two_partners(a, pin(2, 1, 2, 1))
  expect refusal(eight(), [a, pin(2, 0, 1, 1)]) == :pins_share_corner(a, pin(2, 0, 1, 1))

  // A frame's hole runs the other way from a box.
  expect refusal(eight(), [a, b, c]) == :pins_cross(a, b, c)
}

test "a whole frame that has swung beyond the limit on coordinates isn't refused" {
  huge: Shape = [box(-1, -1, 1, 1).map(p => p * 1e280)]
  first = plan_shapes(huge, huge, [pin(0, 0, 0, 1)])
  expect_each_outline(first.at(0.5), huge, first.redirected(0.5, huge))
}

test "tangled outlines keep their own rules through a change of course" (
  sketches: [[Sketch; 2]; 3],
  is_boxed: [Bool; 3],
  fraction: Fraction,
  options: Options,
) {
  shapes = List.filled_by(3, k => tangle_of(sketches[k], is_boxed[k]))
  first = plan_shapes(shapes[0], shapes[1])
  found = first.redirected(fraction, shapes[2], [], options)
  expect_each_outline(first.at(fraction), shapes[2], found)
}

test "every frame is finite after a change of course, however unlike the sizes are" {
  first = plan_shapes(scaled(eight(), each(5e-324, 4e278)), scaled(six(), 1.0, each(0.0, 1e15)))
  found = first.redirected(each(5e-324, 0.5, 1.0), scaled(eight(), each(1e-320, 4e278)))
  for fraction in [0.0, 5e-324, 0.1, 1.0 - 1e-16, 1.0] {
    expect found.at(fraction).all(vertices => vertices.all(vertex => vertex.is_finite()))
  }
}
