import ./tests/helpers/measures { area, difference, distance, perimeter }
import ./tests/helpers/outlines { direction, points, rectangle, relisted }

fn upright(width: Int, height: Int) -> Pose {
  Pose.new(rectangle(width, height), [0.0, pi / 2.0, pi, 1.5 * pi], :counterclockwise)
}

test "an edge that's the same at both ends keeps its length" {
  expect difference(between(upright(1, 1), upright(9, 1), 0.25), rectangle(3, 1)) < 1e-12
}

test "halfway through a half turn, a shape is on its side at full size" {
  turned = Pose.new(
    points([(4, 2), (0, 2), (0, 0), (4, 0)]),
    [pi, 1.5 * pi, 2.0 * pi, 2.5 * pi],
    :counterclockwise,
  )
  halfway = between(upright(4, 2), turned, 0.5)
  expect difference(halfway, points([(3, -1), (3, 3), (1, 3), (1, -1)])) < 1e-12
}

test "one point moves to another" {
  halfway = between(
    Pose.new(points([(0, 0)]), [0.0], :counterclockwise),
    Pose.new(points([(2, 4)]), [0.0], :counterclockwise),
    0.5,
  )
  expect halfway == points([(1, 2)])
}

test "the gap is shared out, and none is left for the last edge" (drawn: List<(u8, u8)>) {
  // The last rod has no length, so its vertex shows where the pen ended up.
  total = drawn.sum(((length, _)) => F64(length) + 1.0)
  var rods = drawn.map(((length, angle)) => Rod {
    length: (F64(length) + 1.0) / total,
    direction: direction(F64(angle)),
  })

  rods.push(Rod { length: 0.0, direction: direction(0.0) })
  vertices = draw_closed(rods)
  expect distance(vertices[0], vertices[drawn.size]) < 1e-12
}

test "a frame that had to be closed still has the blended perimeter" {
  corners = points([(0, 0), (8, 0), (0, 6), (0, 6)])
  triangle = Pose.new(corners, [0.0, F64(6.0).atan2(-8.0), 1.25 * pi, 1.5 * pi], :counterclockwise)
  expect perimeter(between(upright(1, 5), triangle, 0.5)).is_near(18.0, 1e-12)
}

test "headings that cancel out into a straight line don't make a frame collapse or jump" {
  eight = points([(3, 1), (2, 0), (3, 0), (2, 1)])
  start = Pose.new(eight, [-0.75 * pi, 0.0, 0.75 * pi, 0.0], :counterclockwise)
  finish = Pose.new(relisted(eight, 2), [0.75 * pi, 0.0, -0.75 * pi, 0.0], :counterclockwise)
  for fraction in [0.499, 0.501] {
    expect difference(between(start, finish, fraction), between(start, finish, 0.5)) < 0.025
  }
}

test "inflating adds the area that's asked for, however the outline runs or crosses itself" {
  corners =
    each(rectangle(8, 1), rectangle(8, 1).reversed(), points([(0, 0), (8, 1), (8, 0), (0, 1)]))
  more = each(0.01, -0.01)
  expect (area(inflated(corners, more)) - area(corners)).is_near(more, 1e-5)
}
