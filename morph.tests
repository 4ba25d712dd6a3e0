import math { pi }
import vectors { vec2 }
import ./tests/helpers/measures { difference }
import ./tests/helpers/outlines {
  Sketch, arrow, horseshoe, outline_of, points, polygon, rectangle, relisted, star, turned,
}

test "a square grows into a bar with no extra vertices" {
  found = plan(rectangle(1, 1), rectangle(9, 1))
  expect found.size() == 4
  expect found.matches.all(each => each.from == each.to)
  expected = found.matches.map(each => point_at(rectangle(5, 1), each.from))
  expect difference(found.at(0.5), expected) < 1e-9
}

test "a vertex is inserted for a corner that has no partner" {
  house = points([(0, 0), (4, 0), (4, 4), (2, 5), (0, 4)])
  found = plan(rectangle(4, 4), house)
  expect found.size() == 5
  peak = found.matches.first_where(each => each.to == :corner(3)) else panic("the peak is missing")
  expect peak.from is :between(2, 3, along) and along.is_near(0.5, 1e-9)
}

test "an outline stays still on the way to itself, however it's listed" {
  corners = each(arrow(), star(5), polygon(40), rectangle(1, 1))
  other = relisted(if each(false, true) { corners.reversed() } else { copy corners }, 2)
  found = plan(corners, other)
  expect found.size() == corners.size
  expect difference(found.at(0.4), found.at(0.0)) < 1e-9
}

test "a turned copy is reached by turning" {
  angle = each(-2.0, 0.5, 3.1)
  found = plan(arrow(), relisted(turned(arrow(), angle), 4))
  (frame, expected) = (found.at(0.3), turned(found.at(0.0), 0.3 * angle))
  expect difference(frame.map(p => p - frame[0]), expected.map(p => p - expected[0])) < 1e-9
}

test "a bar bends into a horseshoe, with its ends on the horseshoe's ends" {
  found = plan(rectangle(10, 1), horseshoe(4.6))
  for (from, to) in [(0, 0), (1, 24), (2, 25), (3, 49)] {
    expect found.matches.has(Match { from: :corner(from), to: :corner(to) })
  }
}

test "a shape grows from a point, and shrinks to one, without bending" {
  dot = points([(0, 0)])
  growing = plan(dot, star(5))
  expect difference(growing.at(0.25), growing.at(1.0).map(p => p * 0.25)) < 1e-9
  shrinking = plan(star(5), dot + dot)
  expect difference(shrinking.at(0.25), shrinking.at(0.0).map(p => p * 0.75)) < 1e-9
}

test "a shape that has all but shrunk to a point still has a frame" {
  // An easing that decays toward 0 ends up at the least float.
  frame = plan(points([(1, 2)]), polygon(24)).at(F64.from_bits(1))
  expect frame.all(vertex => vertex == vec2(1.0, 2.0))
}

test "an empty outline is refused" {
  expect plan([], arrow()) fails :no_corners(:from)
  expect plan(arrow(), []) fails :no_corners(:to)
}

test "a corner that isn't a usable number is refused" {
  bad = each(F64.nan(), F64.infinity(), -1e300)
  expect plan(arrow() + [vec2(bad, 0.0)], arrow()) fails :bad_corner(:from, 7)
  expect plan(arrow(), [vec2(0.0, bad)]) fails :bad_corner(:to, 0)
}

test "a refused outline is named in the message" {
  expect "{Problem.no_corners(:to)}" == "the `to` outline has no corners"
  expect "{Problem.bad_corner(:from, 7)}".starts_with(
    "corner 7 of the `from` outline isn't a number"
  )
}

fn planned_turn(found: Plan) -> F64 {
  (first, last) = (found.start.edges, found.finish.edges)
  var turn = 0.0
  for k, edge in first {
    weight = (edge.share + last[k].share) / 2.0
    turn += weight * (last[k].heading - edge.heading)
  }

  turn
}

test "a shape goes the short way round where a loop unwinds across the seam" {
  (from, to) = (points([(1, 0), (0, 1), (1, 1)]), points([(3, 0), (2, 0), (0, 3), (0, 1)]))
  options = Options { stretch_cost: 0.1, crease_cost: 57.0, turn_cost: 0.0, detail: 0 }
  expect planned_turn(plan(from, to, [], options)).abs() <= pi
}

test "a shape goes the short way round where a repeated corner opens" {
  line = points([(0, 0), (0, 0), (-1, 0)])
  pins = [Pin { from: 1, to: 0 }, Pin { from: 0, to: 2 }]
  options = Options { stretch_cost: 0.0, crease_cost: 0.0, turn_cost: 0.0, detail: 0 }
  expect planned_turn(plan(line, line[..1] + line, pins, options)).abs() <= pi
}

test "on average, a sketch's edges are never planned to make more than half a turn" (
  from: Sketch,
  to: Sketch,
  drawn: (u8, u8)?,
  options: Options?,
) {
  var pins = List<Pin>()
  if drawn is some((a, b)) {
    pins.push(Pin { from: Int(a) % from.size, to: Int(b) % to.size })
  }

  found = plan(outline_of(from), outline_of(to), pins, options else Options {})
  expect planned_turn(found).abs() <= pi + 1e-6
}

test "an outline that's carried round makes that turn, and its own the short way from there" {
  (carried, own) = (each(-3.0, 1.0, pi, 5.0), each(0.0, 0.3))
  corners = each(arrow(), rectangle(2, 2))
  to = relisted(turned(corners, carried + own), 1)
  found = plan_between(Ends.new(corners, to), [], Options {}, Carriage { turn: carried })
  (frame, expected) = (found.at(0.3), turned(found.at(0.0), 0.3 * (carried + own)))
  expect difference(frame.map(p => p - frame[0]), expected.map(p => p - expected[0])) < 1e-9
  expect found.finish.turn_from(found.start).is_near(carried + own, 1e-9)
}
