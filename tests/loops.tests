// Checks that pins don't make a looped shape writhe, through the calls that a user has.
import morph { Plan, Point, plan }
import vectors { vec2 }
import ../shapes { difference, points }
import ./direction { pins_of }
import ./flaws { frames_of }

fn looped_bar() -> List<Point> {
  points([(5, 11), (19, 11), (19, 13), (5, 13)]) + [vec2(5.1, 10.9)]
}

fn square() -> List<Point> { points([(4, 4), (20, 4), (20, 20), (4, 20)]) }

test "a looped bar has the same frames for every order of its pins" {
  pins = pins_of([(0, 0), (1, 1), (2, 2), (3, 3)])
  var shuffled = copy pins
  for k in 0..3 { shuffled.swap(k, each(k..4)) }
  expect frames_of(plan(looped_bar(), square(), shuffled))
    == frames_of(plan(looped_bar(), square(), pins))
}

// Returns the farthest that any vertex gets from its straight, even path.
fn wandering(found: Plan) -> F64 {
  (start, finish) = (found.at(0.0), found.at(1.0))
  var farthest = 0.0
  for step, frame in frames_of(found) {
    straight = List.filled_by(frame.size, k => start[k].mix(finish[k], F64(step) / 20.0))
    farthest = max(farthest, difference(frame, straight))
  }

  farthest
}

test "a looped bar grows calmly into a square, with all its corners pinned or a far one" {
  expect wandering(plan(looped_bar(), square(), pins_of([(2, 2), (3, 3), (0, 0), (1, 1)]))) <= 1.0
  expect wandering(plan(looped_bar(), square(), pins_of([(2, 2)]))) <= 3.0
}
