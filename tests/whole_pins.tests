// Pins whole shapes, through the calls that a user has.
import morph { Match, ShapePin, ShapeProblem, plan_shapes }
import vectors { vec2 }
import ./helpers/frames { hundredths }
import ./helpers/measures { area, is_all_at, is_like }
import ./helpers/outlines { box }
import ./helpers/pins { pin }
import ./helpers/shapes { Shape, cross_icon, eight, relisted_eight }

test "a menu's outer bars become an X, and its middle one shrinks" {
  menu: Shape = [box(3, 5, 21, 7), box(3, 11, 21, 13), box(3, 17, 21, 19)]
  pins = [pin(0, 0, 0, 0), pin(2, 0, 1, 3)]
  found = plan_shapes(menu, cross_icon(), pins)
  expect found.outlines.map(each => (each.from, each.to)) == [(0, 0), (2, 1), (1, none)]
  expect found.outlines.all(each => not each.is_hole)
  expect found.outlines[0].matches.has(Match { from: :corner(0), to: :corner(0) })
  expect found.outlines[1].matches.has(Match { from: :corner(0), to: :corner(3) })
  for shape in hundredths(found)[..100] {
    expect shape.count(vertices => area(vertices) > 0.0) == 3
  }

  expect is_all_at(found.at(1.0)[2], 12.0, 12.0)
  expect plan_shapes(menu, cross_icon() + [box(0, 0, 24, 24)], pins) fails :outlines_touch(
    :to,
    0,
    1,
  )
}

test "a pin on two holes pairs their parts too" {
  two: Shape = [box(0, 0, 9, 9), box(3, 3, 6, 6), box(20, 0, 29, 9), box(23, 3, 26, 6)]
  pairs = plan_shapes(two, two, [pin(1, 0, 3, 0)]).outlines.map(each => (each.from, each.to))
  expect pairs == [(0, 2), (2, 0), (1, 3), (3, 1)]

  (inner, outer) = (pin(1, 0, 3, 0), each(pin(0, 0, 0, 0), pin(2, 0, 2, 0)))
  expect refusal(two, two, [inner, outer]) == :two_partners(inner, outer)
}

fn refusal(from: Shape, to: Shape, pins: [ShapePin]) -> ShapeProblem? {
  _ = plan_shapes(from, to, pins) catch problem { return problem }
  none
}

fn refusal_between_eights(pins: [ShapePin]) -> ShapeProblem? {
  refusal(eight(), relisted_eight(), pins)
}

test "pins that can't be kept are refused, with their outlines" {
  expect refusal_between_eights([pin(0, 0, 1, 0)]) == :depths_differ(pin(0, 0, 1, 0))
  for stray in [pin(3, 0, 0, 0), pin(0, 0, 3, 0), pin(-1, 0, 0, 0)] {
    expect refusal_between_eights([stray]) == :no_such_outline(stray)
  }

  (a, b, c) = (pin(1, 0, 2, 0), pin(1, 1, 2, 2), pin(1, 2, 2, 1))
  for rival in [pin(1, 1, 1, 1), pin(2, 1, 2, 1)] {
    expect refusal_between_eights([a, rival]) == :two_partners(a, rival)
  }

  expect refusal_between_eights([a, b, c]) == :pins_cross(a, b, c)
  expect refusal_between_eights([a, pin(1, 0, 2, 1)]) == :pins_share_corner(a, pin(1, 0, 2, 1))
  expect refusal_between_eights([pin(1, 4, 2, 0)]) == :pin_out_of_range(pin(1, 4, 2, 0))
  expect refusal_between_eights([a, b, a]) is none
}

expect "{ShapeProblem.depths_differ(pin(0, 2, 1, 3))}"
  == "the pin 2->3 (outlines 0->1) joins outlines at different depths"

fn message(from: Shape, to: Shape, pins: [ShapePin] = []) -> Text? {
  refusal(from, to, pins).map(problem => "{problem}")
}

fn two_boxes() -> Shape { [box(0, 0, 4, 4), box(10, 0, 14, 4)] }

test "the message for a bad outline names it" {
  var emptied = two_boxes(), spoiled = two_boxes()
  emptied[1].clear()
  spoiled[1].push(vec2(F64.nan(), 0.0))
  expect message(emptied, two_boxes()) == "outline 1 of the `from` shape has no corners"
  expect message(two_boxes(), spoiled)
    == "corner 4 of outline 1 of the `to` shape isn't a number within 1e+280 of 0"
}

fn message_for(pins: [ShapePin]) -> Text? { message(two_boxes(), two_boxes(), pins) }

test "the message for bad pins names their corners and outlines" {
  expect message_for([pin(2, 0, 0, 1)])
    == "the pin 0->1 (outlines 2->0) names an outline that doesn't exist"
  expect message_for([pin(0, 0, 0, 0), pin(0, 1, 1, 1)])
    == "the pins 0->0 (outlines 0->0) and 1->1 (outlines 0->1) give an outline two partners"
  expect message_for([pin(0, 4, 1, 0)])
    == "the pin 4->0 (outlines 0->1) names a corner that doesn't exist"
  expect message_for([pin(0, 0, 1, 0), pin(0, 0, 1, 1)])
    == "the pins 0->0 (outlines 0->1) and 0->1 (outlines 0->1) share a corner"
  expect message_for([pin(0, 0, 1, 0), pin(0, 1, 1, 2), pin(0, 2, 1, 1)])
    == "the pins 0->0 (outlines 0->1), 1->2 (outlines 0->1) and 2->1 (outlines 0->1) would cross"
}

fn signal(bars: Size) -> Shape {
  List.filled_by(bars, k => box(6 * k, 18 - 4 * k, 6 * k + 4, 22))
}

test "a signal icon's bars move up when it gains one" {
  found = plan_shapes(signal(3), signal(4))
  expect found.outlines.map(each => (each.from, each.to)) == [(2, 3), (1, 2), (0, 0), (none, 1)]
  expect hundredths(found).all(shape => is_like(shape[2], signal(3)[0]))
  expect is_like(found.at(0.5)[3], box(7, 16, 9, 20))
}

test "a signal icon's bars stay still if they're pinned" {
  found = plan_shapes(signal(3), signal(4), List.filled_by(3, k => pin(k, 0, k, 0)))
  expect found.outlines.map(each => (each.from, each.to)) == [(2, 2), (1, 1), (0, 0), (none, 3)]
  for shape in hundredths(found) {
    for k, still in signal(3).reversed() { expect is_like(shape[k], still) }
  }

  expect is_like(found.at(0.5)[3], box(19, 10, 21, 18))
}
