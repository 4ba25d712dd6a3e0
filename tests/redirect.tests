// Changes the course of a single outline's morph, through the calls that a user has.
import math { pi }
import morph { Fraction, Options, Pin, Plan, plan }
import vectors { vec2 }
import ./helpers/checks { expect_no_jump, expect_rules }
import ./helpers/measures { difference, is_like, less_wire_center, perimeter, plumpness }
import ./helpers/outlines { Sketch, arrow, box, outline_of, points, star, thin_u, turned }
import ./helpers/pins { good_pins }

test "a sliding box heads for a new place, and the old plan is as it was" {
  first = plan(box(0, 0, 4, 4), box(20, 0, 24, 4))
  found = first.redirected(0.5, box(10, 20, 14, 24))
  expect found.size() == 4 and is_like(found.at(0.0), box(10, 0, 14, 4))
  expect_rules(first.at(0.5), box(10, 20, 14, 24), found)
  expect is_like(found.at(0.5), box(10, 10, 14, 14))
  expect is_like(first.at(0.75), box(15, 0, 19, 4))
}

test "a growing box changes course twice" {
  (small, large) = (box(0, 0, 4, 4), box(0, 0, 20, 20))
  back = plan(small, large).redirected(0.25, small)
  expect is_like(back.at(0.5), box(0, 0, 6, 6))
  expect is_like(back.redirected(0.5, large).at(0.5), box(0, 0, 13, 13))
}

test "a turning arrow turns back without bending" {
  level = points([(-9, -2), (2, -2), (2, -6), (9, 0), (2, 6), (2, 2), (-9, 2)])
  back = plan(level, level.map(p => vec2(-p.y, p.x))).redirected(0.5, level)
  fraction = F64(each(0..=4)) / 4.0
  expect is_like(
    less_wire_center(back.at(fraction)),
    turned(less_wire_center(level), (1.0 - fraction) * pi / 4.0),
  )
}

test "pins and refusals go by the frame's vertices" {
  (first, target) = (plan(box(0, 0, 4, 4), box(20, 0, 24, 4)), box(10, 20, 14, 24))
  vertex =
    first.at(0.5).find_where(p => (p - vec2(10.0, 0.0)).length() < 1e-9) else panic("it's there")
  found = first.redirected(0.5, target, [Pin { from: vertex, to: 1 }])
  pinned = found.matches.find_where(each => each.from == :corner(vertex)) else panic("it's matched")
  expect found.at(1.0)[pinned] == vec2(14.0, 20.0)
  expect is_like(found.at(0.5), turned(box(-2, -2, 2, 2), pi / 4.0).map(p => p + 12.0))

  stray = Pin { from: 4, to: 0 }
  expect first.redirected(0.5, target, [stray]) fails :pin_out_of_range(Pin { from: 4, to: 0 })
  expect first.redirected(0.5, []) fails :no_corners(:to)
  expect first.redirected(0.5, target + [vec2(0.0, 1e281)]) fails :bad_corner(:to, 4)
  crossed = [(0, 0), (1, 2), (2, 1)].map(((from, to)) => Pin { from, to })
  expect first.redirected(0.5, target, crossed) fails :pins_cross(_, _, _)
}

test "the old pins and options don't carry over" {
  first = plan(arrow(), star(5), [Pin { from: 0, to: 0 }], Options { turn_cost: 0.0, detail: 1 })
  expect first.redirected(0.4, thin_u()).at(0.5) == plan(first.at(0.4), thin_u()).at(0.5)
}

test "a change of course is the plan from that frame, with any pins and options" (
  sketches: [Sketch; 3],
  fraction: Fraction,
  drawn: [(u8, u8); 2]?,
  options: Options,
) {
  first = plan(outline_of(sketches[0]), outline_of(sketches[1]))
  (frame, to) = (first.at(fraction), outline_of(sketches[2]))
  pins: List<Pin> = if drawn is some(pairs) { good_pins(pairs, frame, to) } else { [] }
  (found, fresh) = (first.redirected(fraction, to, pins, options), plan(frame, to, pins, options))
  is_as_fresh = found.matches == fresh.matches and found.at(0.5) == fresh.at(0.5)
  expect is_as_fresh or (perimeter(frame) < 1e-10 and grows_without_bending(found))
  expect_rules(frame, to, found)
  expect_no_jump(found)
  expect first.at(fraction) == frame
}

fn grows_without_bending(found: Plan) -> Bool {
  difference(found.at(0.5), found.at(1.0).map(p => p.mix(found.at(0.0)[0], 0.5))) < 1e-9
}

// Ten steps of 0.1 add up to the second of these fractions.
test "a frame that's a point, or is but for rounding, grows without bending" {
  first = plan(thin_u(), [vec2(12.0, 12.0)])
  (fraction, to) = (1.0 - each(0.0, 1e-16, 2e-16, 1e-14), each(arrow(), star(5).reversed()))
  found = first.redirected(fraction, to)
  expect_rules(first.at(fraction), to, found)
  expect grows_without_bending(found)
}

test "a morph changes course again and again, even at its ends, without shriveling" {
  icons = [arrow(), star(5).map(p => p * 9.0), thin_u()]
  var current = plan(icons[1], icons[2])
  for k in 0..20 {
    (fraction, to) = ([0.5, 0.0, 0.9, 1.0, 0.1][k % 5], icons[k % 3])
    frame = current.at(fraction)
    current = current.redirected(fraction, to)
    expect_rules(frame, to, current)
    expect plumpness(current.at(0.5)) >= 0.75 * plumpness(thin_u())
  }
}

test "a frame that has swung beyond the limit on coordinates isn't refused" {
  square = box(-1, -1, 1, 1).map(p => p * 1e280)
  first = plan(square, square, [Pin { from: 0, to: 1 }])
  expect first.at(0.5).any(vertex => vertex.x > 1e280)
  expect_rules(first.at(0.5), square, first.redirected(0.5, square))
}
