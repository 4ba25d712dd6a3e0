// Checks that shapes stay in their box on the way, through the calls that a user has.
import math { tau }
import morph { Point, plan }
import random
import vectors { vec2 }
import ./helpers/checks { expect_no_jump, expect_rules }
import ./helpers/damage { Damage, damaged }
import ./helpers/frames { frames_of }
import ./helpers/measures { area, distance, perimeter, reach_of }
import ./helpers/outlines { points, polygon, star, thin_u, turned }
import ./helpers/pins { flip, pins_of }

// Gives a shape of radius 1 a radius of 10 round (12, 12), with its first corner at (12, 2).
fn as_icon(corners: [Point]) -> List<Point> {
  turned(corners, -tau / 4.0).map(corner => corner * 10.0 + 12.0)
}

fn farthest_from_middle(frame: [Point]) -> F64 {
  frame.map(vertex => distance(vertex, vec2(12.0, 12.0))).max() else panic("there's a vertex")
}

test "a badge stays in its box on the way to a circle, and back" {
  (badge, circle) = (as_icon(star(each(12, 30))), as_icon(polygon(48)))
  for found in [plan(badge, circle), plan(circle, badge)] {
    expect 10.9 <= farthest_from_middle(found.at(0.5)) <= 11.001
    for frame in frames_of(found) {
      expect farthest_from_middle(frame) <= 11.001
      expect area(frame) >= area(badge) - 1e-9
    }
  }
}

test "a thin U still straightens into a long bar" {
  bar = flip(thin_u()).at(0.5)
  expect reach_of(bar).is_near(21.8, 0.1) and area(bar).is_near(73.0, 0.5)
  expect perimeter(bar).is_near(92.0, 1e-9)
}

test "a U of no width has no area to keep, and doesn't flicker as it's made smaller" {
  wire = points([(0, 0), (0, 9), (9, 9), (9, 0), (9, 9), (0, 9)])
  angle = each(0.0, 0.3, 2.0)
  (from, to) = (turned(wire, angle), turned(wire.map(p => vec2(p.x, -p.y)), angle))
  found = plan(from, to, pins_of([(0, 0), (3, 3)]))
  expect reach_of(found.at(0.5)).is_near(1.1 * reach_of(wire), 1e-9)
  expect_no_jump(found)
}

test "a coil that cancels a thin U's area doesn't make it shrivel" {
  coil = List.filled_by(8000, k => thin_u()[7] + polygon(10)[9 - k % 10] * 0.2)
  expect area(thin_u() + coil) < 0.0
  expect farthest_from_middle(flip(thin_u() + coil).at(0.5)) >= 21.0
}

type Count = Int where 3 <= it <= 30

test "no star swells on the way to a polygon, whatever flaws it has" (
  tips: Count,
  sides: Count,
  damage: Damage,
  seed: u64,
) {
  set_time_limit(120s)
  var rng = random.new(seed)
  (from, to) = (damaged(as_icon(star(tips)), damage, edit rng), as_icon(polygon(sides)))
  expect_rules(from, to, plan(from, to))
}
