// Checks that an outline that lies almost on its target doesn't spin, through the calls that a user
// has.
import morph { Point, plan }
import ../shapes { points }
import ./flaws { travel }
import ./symmetry { mean_turn }

fn play() -> List<Point> { points([(-6, -8), (8, 0), (-6, 8)]) }

fn bookmark() -> List<Point> { points([(-6, -9), (6, -9), (6, 9), (0, 4), (-6, 9)]) }

fn bolt() -> List<Point> {
  points([(2, -9), (1, -2), (6, -2), (-2, 9), (-1, 2), (-6, 2)])
}

fn bent_play() -> List<Point> {
  points([(828, 89), (83, 405), (-613, 823), (-613, -203), (-505, -879)]).map(p => p / 100.0)
}

test "a play triangle that has barely set out goes straight home" {
  first = plan(play(), each(bookmark(), bolt()))
  expect travel(first.redirected(F64(each(1..=20)) / 100.0, play())) <= 3.0
}

test "a bent triangle doesn't spin to a straight one, or back" {
  for found in [plan(bent_play(), play()), plan(play(), bent_play())] {
    expect mean_turn(found).abs() <= 10.0
  }
}
