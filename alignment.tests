import math { tau }
import ./geometry { Point }
import ./outline { Outline }
import ./tests/helpers/outlines { arrow, polygon, rectangle, relisted, star, turned }

const weights = Weights { stretch_cost: 10.0, crease_cost: 10.0, turn_cost: 0.25 }

fn track_of(corners: [Point]) -> Track {
  Track.new(Outline.new(corners, :counterclockwise), [], 100)
}

fn turn_between(from_corners: [Point], to_corners: [Point]) -> F64 {
  (from, to) = (track_of(from_corners), track_of(to_corners))
  wrap_angle(align(from, to, weights).mean_turn(from, to))
}

test "a turned copy is matched by turning, wherever its list begins" {
  angle = each(-3.0, 0.0, 1.0)
  copy_of_arrow = relisted(turned(arrow(), angle), each(0, 3))
  expect turn_between(arrow(), copy_of_arrow).is_near(angle, 1e-9)
}

test "a symmetrical shape turns as little as it can" {
  expect turn_between(star(5), turned(star(5), tau / 5.0 + 0.1)).is_near(0.1, 1e-9)
  expect turn_between(polygon(60), relisted(polygon(60), 17)).is_near(0.0, 1e-9)
}

test "the steps make one lap of each track" {
  (from, to) = (track_of(rectangle(5, 1)), track_of(star(7)))
  steps = align(from, to, weights).steps
  expect steps.sum(step => step.from) == from.size and steps.sum(step => step.to) == to.size
}
