// Morphs whole shapes, through the calls that a user has.
import morph { Point, ShapeProblem, plan, plan_shapes }
import vectors { vec2 }
import ./helpers/frames { hundredths }
import ./helpers/measures { area, distance, is_all_at, is_like, wire_center }
import ./helpers/outlines { arrow, box, polygon, star }
import ./helpers/shapes { Shape, cross_icon }

fn either_way(corners: [Point], is_backward: Bool) -> List<Point> {
  if is_backward { corners.reversed() } else { corners }
}

test "a hole with no partner closes, however the shape is listed" {
  var frame: Shape = [
    either_way(box(2, 2, 22, 22), each(false, true)),
    either_way(box(8, 8, 16, 16), each(false, true)),
  ]
  if each(false, true) { frame.reverse() }
  found = plan_shapes(frame, [box(2, 2, 22, 22)])
  expect found.outlines.map(each => (each.to, each.holder, each.is_hole))
    == [(0, none, false), (none, 0, true)]
  for step, shape in hundredths(found) {
    expect shape.size == 2 and is_like(shape[0], box(2, 2, 22, 22))
    expect area(shape[0]) > 0.0 and (area(shape[1]) < 0.0 or step == 100)
  }

  expect is_like(found.at(0.5)[1], box(10, 10, 14, 14)) and is_all_at(found.at(1.0)[1], 12.0, 12.0)
}

test "a shape shrinks into a space, and grows from one" {
  frame: Shape = [box(2, 2, 22, 22), box(8, 8, 16, 16)]
  (there, back) = (plan_shapes(frame, []), plan_shapes([], frame))
  for halfway in [there.at(0.5), back.at(0.5)] {
    expect is_like(halfway[0], box(7, 7, 17, 17)) and is_like(halfway[1], box(10, 10, 14, 14))
    expect area(halfway[0]) > 0.0 and area(halfway[1]) < 0.0
  }

  expect (there.at(1.0) + back.at(0.0)).all(vertices => is_all_at(vertices, 12.0, 12.0))
  expect plan_shapes([], []).at(0.5).is_empty()
}

test "the stem of an i becomes an l, and its dot shrinks where it is" {
  found = plan_shapes([box(10, 2, 14, 6), box(10, 9, 14, 22)], [box(10, -98, 14, -78)])
  expect found.outlines.map(each => (each.from, each.to)) == [(1, 0), (0, none)]
  expect is_like(found.at(0.5)[1], box(11, 3, 13, 5)) and is_all_at(found.at(1.0)[1], 12.0, 4.0)
}

test "a pair with no holder morphs as it does alone, but for its direction" {
  is_backward = each(false, true)
  (from, to) = (either_way(arrow(), is_backward), either_way(star(5), each(false, true)))
  (whole, alone) = (plan_shapes([from], [to]), plan(from, to))
  for step, shape in hundredths(whole) {
    expect shape == [either_way(alone.at(F64(step) / 100.0), is_backward)]
  }
}

test "the bars of an X stay still on the way to the same X, listed the other way" {
  found = plan_shapes(cross_icon(), cross_icon().reversed())
  expect found.outlines.all(each => each.from != each.to)
}

test "each target in a row becomes the ring in its own place" {
  var targets: Shape = [], rings: Shape = []
  for k in 0..5 {
    targets += [0, 4, 8].map(inset => box(30 * k + inset, inset, 30 * k + 24 - inset, 24 - inset))
    rings += [12.0, 8.0].map(
      radius => polygon(48).map(p => p * radius + vec2(F64(30 * k + 12), 12.0))
    )
  }

  found = plan_shapes(targets, rings.reversed())
  (start, finish) = (found.at(0.0), found.at(1.0))
  expect found.outlines.size == 15
  for k, each in found.outlines {
    center = wire_center(start[k])
    depth = (each.from else panic("nothing grows")) % 3
    expect distance(center, wire_center(finish[k])) < 1e-9 and each.is_hole == (depth == 1)
    expect is_all_at(finish[k], center.x, center.y) == (depth == 2)
  }
}

test "an outline that touches its part's side is a part, and one that's clear of it is a hole" {
  part = box(0, 0, 24, 24)
  touching = plan_shapes([part, box(0, 8, 12, 16)], [part])
  expect touching.outlines[1].holder is none and not touching.outlines[1].is_hole
  expect is_like(touching.at(0.5)[1], box(3, 10, 9, 14))
  expect area(touching.at(0.5)[1]).is_near(24.0, 1e-9)

  clear = plan_shapes([part, box(1, 8, 12, 16)], [part])
  expect clear.outlines[1].holder == 0 and clear.outlines[1].is_hole
  expect is_like(clear.at(0.5)[1], box(15, 40, 37, 56).map(p => p / 4.0))
  expect area(clear.at(0.5)[1]).is_near(-22.0, 1e-9)
}

test "outlines that cross are refused once either has a holder" {
  expect plan_shapes([], cross_icon() + [box(0, 0, 24, 24)]) fails :outlines_touch(:to, 0, 1)
  slashed: Shape = [box(0, 0, 24, 24), box(10, -5, 12, 30), box(4, 4, 20, 20)]
  expect plan_shapes(slashed, []) fails :outlines_touch(:from, 1, 2)
  expect "{ShapeProblem.outlines_touch(:to, 0, 1)}".starts_with(
    "outlines 0 and 1 of the `to` shape"
  )
}

test "a bad outline is refused by its number" {
  expect plan_shapes([arrow(), []], []) fails :no_corners(:from, 1)
  expect plan_shapes([], [star(3), arrow() + [vec2(F64.nan(), 0.0)]]) fails :bad_corner(:to, 1, 7)
}
