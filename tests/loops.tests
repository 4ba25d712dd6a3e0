// Checks that pins don't make a looped shape writhe, through the calls that a user has.
import morph { Pin, Plan, Point, plan }
import random
import vectors { vec2 }
import ./helpers/checks { expect_no_jump, expect_rules }
import ./helpers/frames { frames_of, travel }
import ./helpers/icons { IconNumber, icons }
import ./helpers/measures { difference, distance, perimeter }
import ./helpers/outlines { looped_bar, points, polygon, square, thin_u }
import ./helpers/pins { flip, pins_of }

test "a looped bar has the same frames for every order of its pins" {
  pins = pins_of([(0, 0), (1, 1), (2, 2), (3, 3)])
  var shuffled = copy pins
  for k in 0..3 { shuffled.swap(k, each(k..4)) }
  expect frames_of(plan(looped_bar(), square(), shuffled))
    == frames_of(plan(looped_bar(), square(), pins))
}

// Returns the farthest that any vertex gets from its straight, even path.
fn wandering(found: Plan) -> F64 {
  (start, finish) = (found.at(0.0), found.at(1.0))
  var farthest = 0.0
  for step, frame in frames_of(found) {
    straight = List.filled_by(frame.size, k => start[k].mix(finish[k], F64(step) / 20.0))
    farthest = max(farthest, difference(frame, straight))
  }

  farthest
}

test "a looped bar grows calmly into a square, with all its corners pinned or a far one" {
  expect wandering(plan(looped_bar(), square(), pins_of([(2, 2), (3, 3), (0, 0), (1, 1)]))) <= 1.0
  expect wandering(plan(looped_bar(), square(), pins_of([(2, 2)]))) <= 3.0
}

// A `kink` has three corners. A `ring` leaves its edge and comes back at one corner, and so does a
// `curl`, whose corners are closer together than a flaw. An `ear` overshoots the edge's end.
type LoopStyle = kink | ring | curl | ear

data SmallLoop { style: LoopStyle, edge: u8, is_inside: Bool }

// The loop is about a hundredth of the perimeter across, or less on a short edge.
fn SmallLoop.added_to(self, corners: [Point]) -> List<Point> {
  at = Int(@edge) % corners.size
  (start, end, next) =
    (corners[at], corners[(at + 1) % corners.size], corners[(at + 2) % corners.size])
  size = min(perimeter(corners) / 200.0, distance(start, end) / 3.0)
  unit = (end - start).normalize_or_zero() * size
  steps = match @style {
    :kink => points([(1, 0), (0, 1), (-1, 0)])
    :ring => ring(8)
    :curl => ring(100)
    :ear => {
      back = (end - next).normalize_or_zero() * size
      ear = [unit, (unit + back).normalize_or_zero() * size, back].map(step => end + step)
      return corners[..=at] + ear + corners[at + 1..]
    }
  }

  side = vec2(1.0, if @is_inside { 1.0 } else { -1.0 })
  added = steps.map(step => start.mix(end, 0.5) + step.times(side).rotate(unit))
  corners[..=at] + added + corners[at + 1..]
}

fn ring(count: Size) -> List<Point> { (polygon(count) + polygon(1)).map(p => vec2(p.y, 1.0 - p.x)) }

// Returns the index that one of the plain corners has in the looped outline.
fn index_in(looped: [Point], corner: Point) -> Int {
  looped.find(corner) else panic("a loop takes no corner away")
}

test "a loop at either end or both is unwound where it is, whichever corners are pinned" (
  number: IconNumber,
  from_loop: SmallLoop?,
  to_loop: SmallLoop?,
  seed: u64,
) {
  set_time_limit(120s)
  var rng = random.new(seed)
  plain = icons()[number]
  (from, to) = (from_loop?.added_to(plain) else plain, to_loop?.added_to(plain) else plain)
  listed = [from, to].map(each => if rng.below(2) == 0 { each.reversed() } else { each })
  pinned = List.filled_by(1 + rng.below(4), _ => plain[rng.below(plain.size)])
  pins =
    pinned.map(corner => Pin { from: index_in(listed[0], corner), to: index_in(listed[1], corner) })
  found = plan(listed[0], listed[1], pins)
  expect wandering(found) <= 0.04 * perimeter(plain)
  expect_rules(listed[0], listed[1], found)
  expect_no_jump(found)
}

test "a loop isn't mistaken for the half turns that a U's arms make" {
  looped = SmallLoop { style: each(LoopStyle.all), edge: 7, is_inside: each(false, true) }.added_to(
    thin_u()
  )
  expect flip(looped).at(0.5).all(vertex => (vertex.y - 12.0).abs() <= 4.0)
}

test "a loop that's pinned to its like is kept" {
  grown = looped_bar().map(corner => corner + vec2(0.0, 0.001) * corner.y)
  expect travel(plan(looped_bar(), grown, pins_of([(2, 2)]))) <= 0.02
}
