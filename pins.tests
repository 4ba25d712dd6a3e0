import random
import ./morph { Match, plan }
import ./tests/helpers/measures { difference, distance }
import ./tests/helpers/outlines {
  Sketch, arrow, outline_of, points, polygon, rectangle, star, turned,
}
import ./tests/helpers/pins { pins_of }

test "a pin makes a square turn, where it would have stayed still" {
  found = plan(rectangle(2, 2), rectangle(2, 2), pins_of([(0, 1)]))
  center = points([(1, 1)])[0]
  expected = turned(found.at(0.0).map(p => p - center), F64(45.0).to_radians()).map(p => p + center)
  expect difference(found.at(0.5), expected) < 1e-9
}

test "a corner that's listed twice can be pinned to both ends of an edge" {
  triangle = points([(0, 0), (4, 0), (2, 4), (2, 4)])
  halfway = plan(triangle, rectangle(4, 4), pins_of([(2, 2), (3, 3)])).at(0.5)
  expect halfway.size == 4
  expect halfway[0].y.is_near(halfway[1].y, 1e-9)
    and distance(halfway[0], halfway[1]).is_near(2.0, 0.2)
}

test "a pin holds on a corner that the search would have left out" {
  found = plan(polygon(2000), star(5), pins_of([(1001, 0), (1002, 7)]), morph.Options { detail: 8 })
  expect found.matches.has(Match { from: :corner(1001), to: :corner(0) })
  expect found.matches.has(Match { from: :corner(1002), to: :corner(7) })
}

test "a refusal names the pins at fault" {
  expect refusal([(0, 0), (7, 1)]) == "the pin 7->1 names a corner that doesn't exist"
  expect refusal([(0, -1)]) == "the pin 0->-1 names a corner that doesn't exist"
  expect refusal([(1, 2), (3, 2)]) == "the pins 1->2 and 3->2 share a corner"
  expect refusal([(0, 0), (1, 1), (5, 2), (3, 3)]) == "the pins 0->0, 3->3 and 5->2 would cross"
}

fn refusal(pairs: [(Int, Int)]) -> Text? {
  _ = plan(arrow(), rectangle(1, 1), pins_of(pairs)) catch problem { return "{problem}" }
  none
}

// The model goes by the shapes as drawn. Pins can be kept if each two are apart, and each three
// make a triangle that runs the same way in both shapes, which are convex.
fn can_keep(from: [morph.Point], to: [morph.Point], pins: [Pin]) -> Bool {
  pins.all(
    a => pins.all(
      b => (a.from == b.from) == (a.to == b.to) and pins.all(c => {
        before = (from[b.from] - from[a.from]).cross(from[c.from] - from[a.from])
        after = (to[b.to] - to[a.to]).cross(to[c.to] - to[a.to])
        before * after >= 0.0
      })
    )
  )
}

type Corner = Int where 0 <= it < 8

test "pins are all kept, or are refused if they can't be" (
  drawn: [(Corner, Corner); 4],
  count: Corner,
  reverse_from: Bool,
  reverse_to: Bool,
) {
  from = if reverse_from { polygon(8).reversed() } else { polygon(8) }
  to = if reverse_to { polygon(9).reversed() } else { polygon(9) }
  pins = drawn[..1 + count / 2].map(((a, b)) => Pin { from: a, to: b })
  found = plan(from, to, pins) catch problem {
    expect problem is :pins_cross(_, _, _) | :pins_share_corner(_, _)
    expect not can_keep(from, to, pins)
    return
  }

  expect can_keep(from, to, pins)
  (start, finish) = (found.at(0.0), found.at(1.0))
  for pin in pins {
    expect start.find(from[pin.from]) is some(vertex) and finish[vertex] == to[pin.to]
  }
}

test "shuffling or repeating the pins never changes a morph" (
  from_sketch: Sketch,
  to_sketch: Sketch,
  options: morph.Options?,
  seed: u64,
) {
  set_time_limit(120s)
  (from, to) = (outline_of(from_sketch), outline_of(to_sketch))
  var rng = random.new(seed), pins = List<Pin>()
  for _ in 0..6 {
    pin = Pin { from: rng.below(from.size), to: rng.below(to.size) }
    _ = plan(from, to, pins + [pin]) catch _ { continue }
    pins.push(pin)
  }

  var shuffled = pins + pins[..rng.below(2)]
  rng.shuffle(edit shuffled)
  plans = [pins, shuffled].map(listed => plan(from, to, listed, options else morph.Options {}))
  expect plans[0].matches == plans[1].matches and plans[0].at(0.4) == plans[1].at(0.4)
}
