// Pins an outline that's only a point as a whole shape changes course, through the calls that a
// user has.
import morph { Match, Pin, Plan, Point, ShapePin, ShapePlan, Side, plan, plan_shapes }
import random
import ./helpers/measures { area, is_like }
import ./helpers/outlines { box, points }
import ./helpers/pins { pin, pins_of }
import ./helpers/shapes { drawn_shape, washer }
import ./helpers/whole_checks { checked_redirect }

// Pins each of a frame's vertices to the corner that it has at one end, if it has one.
fn pins_toward(side: Side, found: ShapePlan) -> List<ShapePin> {
  var pins = List<ShapePin>()
  for k, each in found.outlines {
    outline = (if side is :from { each.from } else { each.to }) else continue
    for vertex, pair in each.matches {
      place = if side is :from { pair.from } else { pair.to }
      if place is :corner(corner) { pins.push(pin(k, vertex, outline, corner)) }
    }
  }

  pins
}

fn expect_matched(pins: [ShapePin], found: ShapePlan) {
  for given in pins {
    own = found.outlines.first_where(each => each.from == given.from_outline)
      else panic("it's kept")
    expect own.to == given.to_outline
    expect own.matches.has(Match { from: :corner(given.from_corner), to: :corner(given.to_corner) })
  }
}

test "a hole that has closed, or has yet to open, is pinned to its own corners" {
  (first, fraction, side) = each(
    (plan_shapes(washer(), washer()[..1]), 1.0, Side.from),
    (plan_shapes(washer()[..1], washer()), 0.0, Side.to),
  )

  pins = pins_toward(side, first).filter(each => each.from_outline == 1)
  found = checked_redirect(first, fraction, washer(), pins)
  expect_matched(pins, found)
  expect is_like(found.at(0.5)[1], box(10, 10, 14, 14)) and area(found.at(0.5)[1]) < 0.0
}

fn hole_pins(corners: [Int]) -> List<ShapePin> {
  List.filled_by(corners.size, k => pin(1, k, 1, corners[k]))
}

test "pins go either way round a closed hole, but not one that can be seen, and may never cross" {
  first = plan_shapes(washer(), washer()[..1])
  found = checked_redirect(first, 1.0, washer(), hole_pins([0, 1, 2, 3]))
  expect area(found.at(0.5)[1]).is_near(-16.0, 1e-9)
  expect first.redirected(0.5, washer(), hole_pins([0, 1, 2, 3])) fails :pins_cross(_, _, _)
  expect first.redirected(each(0.5, 1.0), washer(), hole_pins([0, 2, 1, 3])) fails :pins_cross(
    _, _, _,
  )
}

test "a point that's listed is still pinned as it's listed" {
  pins = List.filled_by(4, k => pin(0, k, 0, 3 - k))
  expect plan_shapes([box(5, 5, 5, 5)], washer(), pins) fails :pins_cross(_, _, _)
  expect plan_shapes(washer(), washer()).redirected(0.5, [box(5, 5, 5, 5)], pins) fails :pins_cross(
    _, _, _,
  )
}

test "any shape that has vanished, or all but, can be pinned back to its own corners" (
  side: Side,
  seed: u64,
) {
  var rng = random.new(seed)
  shape = drawn_shape(edit rng)
  first = if side is :from { plan_shapes(shape, []) } else { plan_shapes([], shape) }
  size = [0.0, 0.0, 1e-16, 4e-16, 1e-14, 1e-9, 0.5][rng.below(7)]
  var pins = pins_toward(side, first).filter(_ => rng.below(4) > 0)
  rng.shuffle(edit pins)
  pins += copy pins.first_items(2)
  expect_matched(
    pins,
    checked_redirect(first, if side is :from { 1.0 - size } else { size }, shape, pins, 4),
  )
}

test "a closed hole takes just the pins that are in order one way or the other" {
  corners: List<Int> = [each(0..4), each(0..4), each(0..4), each(0..4)]
  is_in_order = [1, 3].any(step => every k in 1..4 { corners[k] == (corners[k - 1] + step) % 4 })
  first = plan_shapes(washer(), washer()[..1])
  if is_in_order {
    expect_matched(
      hole_pins(corners),
      checked_redirect(first, 1.0, washer(), hole_pins(corners), 4),
    )
  } else {
    expect first.redirected(1.0, washer(), hole_pins(corners)) fails _
  }
}

test "a box that has shrunk away can be pinned backward in a whole shape, but not by itself" {
  corners = box(0, 0, 4, 4)
  pins = List.filled_by(4, k => pin(0, k, 0, 3 - k))
  halfway = plan_shapes([corners], []).redirected(1.0, [corners], pins).at(0.5)[0]
  expect is_like(halfway, box(1, 1, 3, 3)) and area(halfway).is_near(4.0, 1e-9)

  shrunk = plan(corners, points([(2, 2)]))
  forward = shrunk.redirected(1.0, corners, pins_of([(0, 0), (1, 1), (2, 2), (3, 3)]))
  expect is_like(forward.at(0.5), box(1, 1, 3, 3))
  expect refusal(shrunk, corners, pins_of([(0, 3), (1, 2), (2, 1), (3, 0)]))
    == "the pins 0->3, 1->2 and 2->1 would cross"
}

fn refusal(finished: Plan, to: [Point], pins: [Pin]) -> Text? {
  _ = finished.redirected(1.0, to, pins) catch problem { return "{problem}" }
  none
}
