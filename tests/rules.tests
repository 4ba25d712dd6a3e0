// Tries the rules in NOTES.md on all sorts of outlines, through the calls that a user has.
import math { pi, tau }
import morph { Options, Pin, Plan, Point, plan }
import ./helpers/checks { expect_no_jump, expect_rules }
import ./helpers/frames { follow_edges }
import ./helpers/measures { difference, distance, perimeter, plumpness, wire_center }
import ./helpers/outlines {
  Sketch, arrow, horseshoe, outline_of, polygon, rectangle, relisted, star, turned,
}
import ./helpers/pins { good_pins }

// Checks how the shape moves as a whole. Flaws may shift its center, so it mustn't have any.
fn expect_even_motion(from: [Point], to: [Point], found: Plan) {
  for step in 0..=20 {
    fraction = F64(step) / 20.0
    even = wire_center(from).mix(wire_center(to), fraction)
    expect distance(wire_center(found.at(fraction)), even) <= 1e-12
  }

  expect_short_turn(found)
  expect_no_jump(found)
}

// The shape's turn is the mean of its edges' turns, by length.
fn expect_short_turn(found: Plan) {
  edges = follow_edges(found, 100)
  turn = edges.sum(edge => edge.weight * edge.turn())

  // Closing a tangle can shrink an edge until its ends pass each other, which looks like a turn.
  // morph.tests checks the turn that's planned for those edges too.
  var doubt = 0.0
  for edge in edges {
    lengths = edge.sides.map(side => side.length())
    blended =
      List.filled_by(101, step => lengths[0] + (lengths[100] - lengths[0]) * F64(step) / 100.0)
    if any step in 1..100 { lengths[step] < blended[step] / 2.0 } { doubt += edge.weight * tau }
  }

  expect turn.abs() <= pi + doubt + 1e-6
}

test "the rules hold for any two sketches" (from_sketch: Sketch, to_sketch: Sketch) {
  (from, to) = (outline_of(from_sketch), outline_of(to_sketch))
  found = plan(from, to)
  expect_rules(from, to, found)
  expect_even_motion(from, to, found)
}

test "vertices keep their order round a repeated closing corner" {
  (from, to) =
    (outline_of([(0, 0), each((0, -1), (1, 0))]), outline_of([(1, 1), (0, 2), (2, 2), (1, 1)]))
  expect_rules(from, to, plan(from, to))
}

test "vertices keep their order where the lap begins partway along an edge" {
  (from, to) = (outline_of([(0, 0), (-1, 0), (0, 0)]), outline_of([(0, 0)]))
  options = Options { stretch_cost: 0.0, crease_cost: 0.000002, turn_cost: 1.0, detail: 1 }
  expect_rules(from, to, plan(from, to, [], options))
}

test "a figure of eight that's pinned to its other lobe doesn't collapse or jump halfway" {
  eight = outline_of([(3, 1), (2, 0), (3, 0), (2, 1)])
  found = plan(eight, eight, [Pin { from: 0, to: 2 }], Options {
    stretch_cost: 30.0,
    crease_cost: 0.0,
    detail: 0,
  })

  expect_rules(eight, eight, found)
  expect difference(found.at(0.499), found.at(0.501)) < 0.05
}

test "a bow tie moves evenly into a line, though one edge's ends pass each other" {
  (from, to) = (outline_of([(1, -1), (1, 1), (-1, 0), (-1, 1)]), outline_of([(0, -1), (-1, -1)]))
  options = Options { stretch_cost: 0.0, crease_cost: 0.0, turn_cost: 0.0, detail: 0 }
  expect_even_motion(from, to, plan(from, to, good_pins([(1, 0), (2, 1)], from, to), options))
}

test "the rules hold with pins, and with any options" (
  from_sketch: Sketch,
  to_sketch: Sketch,
  drawn: [(u8, u8); 2],
  options: Options,
) {
  (from, to) = (outline_of(from_sketch), outline_of(to_sketch))
  pins = good_pins(drawn, from, to)
  found = plan(from, to, pins, options)
  expect_rules(from, to, found)
  expect_even_motion(from, to, found)
  for pin in pins {
    expect found.matches.has(morph.Match { from: :corner(pin.from), to: :corner(pin.to) })
  }
}

type Scatter = List<Point> where it.size <= 6

test "any floats are either refused or morphed" (from: Scatter, to: Scatter, options: Options) {
  is_usable = not from.is_empty()
    and not to.is_empty()
    and (from + to).all(corner => corner.x.abs() <= 1e280 and corner.y.abs() <= 1e280)
  found = plan(from, to, [], options) catch _ {
    expect not is_usable
    return
  }

  expect is_usable
  expect_rules(from, to, found)
}

test "the rules hold at extreme sizes, and far from the origin" {
  (scale, shift) = (each(1e-315, 1e-200, 1.0, 9e278), each(0.0, 1e12))
  from = arrow().map(corner => corner * scale)
  to = star(5).map(corner => corner + Point { x: shift, y: -shift })
  expect_rules(from, to, plan(from, to))
}

type Halvings = Int where 0 <= it <= 12

test "every frame is finite, however near its size comes to the least float" (
  from_sketch: Sketch,
  to_sketch: Sketch,
  size: Halvings,
  early: Halvings,
) {
  (from, to) = (outline_of(from_sketch), outline_of(to_sketch))
  (least, scale, fraction) = (F64.from_bits(1), F64(0.5).powi(size), F64(0.5).powi(early))
  growing = plan(from[..1], to.map(corner => corner * scale))
  expect growing.at(least / fraction).all(vertex => vertex.is_finite())

  specks = [from, to].map(corners => corners.map(corner => corner * (least / scale)))
  found = plan(specks[0], specks[1])
  expect (found.at(fraction) + found.at(1.0 - fraction)).all(vertex => vertex.is_finite())
}

fn simple_icons() -> List<List<Point>> {
  [arrow(), star(5), star(3), polygon(3), polygon(24), rectangle(8, 1), horseshoe(4.6)]
}

test "no icon shrivels or jumps on the way to another" {
  from = simple_icons()[each(0..7)]
  upright = simple_icons()[each(0..7)].map(corner => corner / 2.0)
  to = turned(upright, 2.5).reversed()
  found = plan(from, to)
  expect_rules(from, to, found)
  var previous = found.at(0.0)
  for step in 1..=50 {
    frame = found.at(F64(step) / 50.0)

    // A bar gets 18% slimmer as it bends into a much smaller horseshoe, since its inner side
    // shortens later than it bends. No other pair loses 1%.
    expect plumpness(frame) >= 0.8 * min(plumpness(from), plumpness(upright))
    expect difference(frame, previous) <= 0.02 * max(perimeter(from), perimeter(to))
    previous = frame
  }
}

test "a gear with more corners than the detail doesn't spin on the way to a copy of itself" {
  gear = star(70)
  found = plan(gear, relisted(gear, each(1, 37, 90)).map(corner => corner * 3.0), [], Options {
    detail: 20,
  })

  expect difference(found.at(0.5), found.at(0.0).map(corner => corner * 2.0)) < 1e-9
}

type Radius = Int where 1 <= it <= 9
type Radii = List<Radius> where 3 <= it.size <= 20

test "if turning is free, any copy is reached without bending" (
  radii: Radii,
  angle: u8,
  first: u8,
  is_reversed: Bool,
) {
  from = List.filled_by(radii.size, k => polygon(radii.size)[k] * F64(radii[k]))
  moved =
    turned(relisted(from, Int(first) % from.size), F64(angle)).map(corner => corner * 3.0 + 5.0)
  found =
    plan(from, if is_reversed { moved.reversed() } else { moved }, [], Options { turn_cost: 0.0 })
  (start, halfway) = (found.at(0.0), found.at(0.5))
  for j in 0..found.size() {
    for k in 0..j {
      expect distance(halfway[j], halfway[k]).is_near(2.0 * distance(start[j], start[k]), 1e-6)
    }
  }
}

test "a corner that's added on an edge is matched with that very place" (
  radii: Radii,
  cuts: [Radius; 3],
  is_pinned: Bool,
) {
  plain = List.filled_by(radii.size, k => polygon(radii.size)[k] * F64(radii[k]))

  // The corners are spread along the longest edge, since close ones would be flaws.
  next = relisted(plain, 1)
  before = List.filled_by(plain.size, k => k).max_by(k => distance(plain[k], next[k]))
    else panic("there's an edge")
  shares = List.filled_by(3, k => (F64(k + 1) + F64(cuts[k]) / 20.0) / 5.0)
  added = shares.map(share => plain[before].mix(next[before], share))
  pins: List<Pin> = if is_pinned { [Pin { from: 0, to: 0 }] } else { [] }
  found = plan(plain, plain[..=before] + added + plain[before + 1..], pins)
  expect difference(found.at(0.0), found.at(1.0)) <= 1e-9
}
