import vectors { vec2 }
import ./shapes { arrow, difference, horseshoe, points, polygon, rectangle, relisted, star, turned }

test "a square grows into a bar with no extra vertices" {
  found = plan(rectangle(1, 1), rectangle(9, 1))
  expect found.size() == 4
  expect found.matches.all(each => each.from == each.to)
  expected = found.matches.map(each => point_at(rectangle(5, 1), each.from))
  expect difference(found.at(0.5), expected) < 1e-9
}

test "a vertex is inserted for a corner that has no partner" {
  house = points([(0, 0), (4, 0), (4, 4), (2, 5), (0, 4)])
  found = plan(rectangle(4, 4), house)
  expect found.size() == 5
  peak = found.matches.first_where(each => each.to == :corner(3)) else panic("the peak is missing")
  expect peak.from is :between(2, 3, along) and along.is_near(0.5, 1e-9)
}

test "an outline stays still on the way to itself, however it's listed" {
  corners = each(arrow(), star(5), polygon(40), rectangle(1, 1))
  other = relisted(if each(false, true) { corners.reversed() } else { copy corners }, 2)
  found = plan(corners, other)
  expect found.size() == corners.size
  expect difference(found.at(0.4), found.at(0.0)) < 1e-9
}

test "a turned copy is reached by turning" {
  angle = each(-2.0, 0.5, 3.1)
  found = plan(arrow(), relisted(turned(arrow(), angle), 4))
  (frame, expected) = (found.at(0.3), turned(found.at(0.0), 0.3 * angle))
  expect difference(frame.map(p => p - frame[0]), expected.map(p => p - expected[0])) < 1e-9
}

test "a bar bends into a horseshoe, with its ends on the horseshoe's ends" {
  found = plan(rectangle(10, 1), horseshoe(4.6))
  for (from, to) in [(0, 0), (1, 24), (2, 25), (3, 49)] {
    expect found.matches.has(Match { from: :corner(from), to: :corner(to) })
  }
}

test "a shape grows from a point, and shrinks to one, without bending" {
  dot = points([(0, 0)])
  growing = plan(dot, star(5))
  expect difference(growing.at(0.25), growing.at(1.0).map(p => p * 0.25)) < 1e-9
  shrinking = plan(star(5), dot + dot)
  expect difference(shrinking.at(0.25), shrinking.at(0.0).map(p => p * 0.75)) < 1e-9
}

test "an empty outline is refused" {
  expect plan([], arrow()) fails :no_corners(:from)
  expect plan(arrow(), []) fails :no_corners(:to)
}

test "a corner that isn't a usable number is refused" {
  bad = each(F64.nan(), F64.infinity(), -1e300)
  expect plan(arrow() + [vec2(bad, 0.0)], arrow()) fails :bad_corner(:from, 7)
  expect plan(arrow(), [vec2(0.0, bad)]) fails :bad_corner(:to, 0)
}
