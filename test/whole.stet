// Checks that a whole shape doesn't take much longer to plan than its pairs do one by one, and
// that a large one can change course.
import math { tau }
import morph { Point }
import vectors { vec2 }

type Shape = List<List<Point>>

fn square_around(center: Point, half: F64) -> List<Point> {
  [vec2(-half, -half), vec2(half, -half), vec2(half, half), vec2(-half, half)].map(p => center + p)
}

fn round(count: Size, center: Point, radius: fn(Int) -> F64) -> List<Point> {
  List.filled_by(count, k => {
    angle = tau * F64(k) / F64(count)
    center + vec2(angle.cos(), angle.sin()) * radius(k)
  })
}

// The outlines of `to` should pair with those that `from` begins with, in order.
fn is_quick(name: Str, from: Shape, to: Shape, most_slowdown: Int) -> Bool {
  began = Clock.monotonic()
  for k, corners in to { _ = morph.plan(from[k], corners) }
  apart = Clock.monotonic() - began
  plan = morph.plan_shapes(from, to.reversed())
  whole = Clock.monotonic() - began - apart
  halfway = plan.at(0.5)
  frame = Clock.monotonic() - began - apart - whole
  back = plan.redirected(0.5, from)
  again = Clock.monotonic() - began - apart - whole - frame
  Console.print("{name}: {whole}, where its pairs take {apart}. A frame takes {frame}")
  Console.print("  Turning back takes {again}")
  whole <= apart * most_slowdown
    and again <= whole * 25
    and back.outlines.size == from.size
    and back.outlines.all(each => each.from is some(k) and plan.outlines[k].from == each.to)
    and halfway.size == from.size
    and plan.outlines.all(each => each.to is none or each.to.map(k => to.size - 1 - k) == each.from)
}

fn targets() -> Bool {
  centers = List.filled_by(100, k => vec2(F64(30 * k + 12), 12.0))
  from = [12.0, 8.0, 4.0].flat_map(half => centers.map(center => square_around(center, half)))
  to = [12.0, 8.0].flat_map(radius => centers.map(center => round(48, center, _ => radius)))
  is_quick("100 targets", from, to, 5)
}

fn sieve() -> Bool {
  centers = List.filled_by(400, k => vec2(F64(k % 20) - 9.5, F64(k / 20) - 9.5))
  from = [square_around(Point.zero(), 10.0)] + centers.map(center => square_around(center, 0.45))
  to = [round(48, Point.zero(), _ => 14.0)] + centers.map(center => round(12, center, _ => 0.49))
  is_quick("400 holes", from, to, 5)
}

// The teeth of one lie within those of the other. This takes about 3 times as long as its pairs,
// and work that grows as the square of the corners takes over 100.
fn sunbursts() -> Bool {
  from = [1.0, 0.9].map(size => round(200_000, Point.zero(), k => size * [1.0, 0.1][k % 2]))
  is_quick("hollow sunburst", from, from.map(corners => corners.map(p => p * 2.0)), 25)
}

fn hollow_flower(petals: F64) -> Shape {
  [1.0, 0.992].map(size => {
    round(
      200_000,
      Point.zero(),
      k => size * (1.0 + 0.3 * (petals * tau * F64(k) / 200_000.0).sin()),
    )
  })
}

// The hole is under a hundredth of the reach from the side, and both move a long way. This takes
// about 5 times as long as its pairs, and some 50 if no vertex may move further than that at a
// step.
fn thin_flowers() -> Bool {
  is_quick("thin flower", hollow_flower(3.0), hollow_flower(5.0), 25)
}

fn main() -> u8 {
  if targets() and sieve() and sunbursts() and thin_flowers() { return 0 }
  Log.line("that shape is too slow, or its outlines aren't paired in their places")
  1
}
