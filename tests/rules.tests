// Tries the rules in NOTES.md on all sorts of outlines, through the calls that a user has.
import math { pi, tau }
import morph { Options, Pin, Place, Plan, Point, plan }
import ./helpers/measures { area, difference, distance, perimeter, plumpness, reach_of, wire_center }
import ./helpers/outlines { Sketch, arrow, horseshoe, outline_of, polygon, rectangle, relisted, star, turned }

// Checks one side of a plan against the frame at that end.
pub fn expect_one_lap(corners: [Point], places: [Place], frame: [Point], is_reversed: Bool) {
  step = if is_reversed { corners.size - 1 } else { 1 }
  expect places.count(place => place is :corner(_)) == corners.size
  for k, place in places {
    (last_corner, along) = progress(place)
    match places[(k + 1) % places.size] {
      :corner(next) => expect next == (last_corner + step) % corners.size
      :between(before, after, next_along) => {
        expect before == last_corner and after == (before + step) % corners.size
        expect along <= next_along <= 1.0
      }
    }

    match place {
      :corner(index) => expect frame[k] == corners[index]
      :between(before, after, _) => expect_on_edge(frame[k], corners[before], corners[after], along)
    }
  }
}

fn expect_on_edge(vertex: Point, start: Point, end: Point, along: F64) {
  length = distance(start, end)
  rounding = 1e-14 * (length + distance(start, Point.zero())) + 1e-320
  expect distance(start, vertex).is_near(along * length, rounding)
  expect distance(vertex, end).is_near((1.0 - along) * length, rounding)
}

fn progress(place: Place) -> (Int, F64) {
  match place {
    :corner(index) => (index, 0.0)
    :between(before, _, along) => (before, along)
  }
}

// How far a frame reaches beyond 1.1 times the farther-reaching end, and how much more area it has
// than the smaller end. The unit is the ends' perimeters together, so that nothing overflows.
data Excess { reach: F64, area: F64 }

fn excess_of(frame: [Point], start: [Point], finish: [Point]) -> Excess {
  unit = perimeter(start) + perimeter(finish)
  (own, first, last) = (in_units(frame, unit), in_units(start, unit), in_units(finish, unit))

  // Ends with no area on balance don't show which side is the inside.
  both = area(first) + area(last)
  sign = if (if both.abs() > 1e-9 { both } else { area(own) }) < 0.0 { -1.0 } else { 1.0 }
  Excess {
    reach: reach_of(own) - 1.1 * max(reach_of(first), reach_of(last)),
    area: sign * area(own) - min(sign * area(first), sign * area(last)),
  }
}

fn in_units(corners: [Point], unit: F64) -> List<Point> {
  corners.map(corner => (corner - corners[0]) / unit)
}

pub fn expect_rules(from: [Point], to: [Point], found: Plan) {
  (start, finish) = (found.at(0.0), found.at(1.0))
  expect_one_lap(from, found.matches.map(each => each.from), start, false)
  expect_one_lap(to, found.matches.map(each => each.to), finish, found.is_reversed)
  expect found.size() <= from.size + to.size

  // Rounding grows with the size of the shapes, and with their distance from the origin.
  size = perimeter(from) + perimeter(to)
  rounding =
    1e-12 * (size + distance(from[0], Point.zero()) + distance(to[0], Point.zero())) + 1e-320
  for fraction in [0.0, 0.1, 0.5, 0.9, 1.0] {
    frame = found.at(fraction)
    expect frame.size == found.size()
    blended = (1.0 - fraction) * perimeter(from) + fraction * perimeter(to)
    expect perimeter(frame) <= blended + rounding
    if size == 0.0 { continue }

    (excess, slack) = (excess_of(frame, start, finish), 1e-9 + rounding / size)
    expect excess.reach <= slack or excess.area <= slack

    // A frame is only made smaller to keep it from swelling, and no further than that takes.
    if perimeter(frame) < blended - rounding {
      expect excess.reach >= -slack and excess.area >= -slack
    }
  }

  // The exact frames at the ends are where the blended ones lead.
  travel = size + distance(from[0], to[0])
  expect difference(found.at(1e-9), start) <= 1e-6 * travel + rounding
  expect difference(found.at(1.0 - 1e-9), finish) <= 1e-6 * travel + rounding
}

// Checks how the shape moves as a whole. Flaws may shift its center, so it mustn't have any.
fn expect_even_motion(from: [Point], to: [Point], found: Plan) {
  for step in 0..=20 {
    fraction = F64(step) / 20.0
    even = wire_center(from).mix(wire_center(to), fraction)
    expect distance(wire_center(found.at(fraction)), even) <= 1e-12
  }

  expect_short_turn(found)
  expect_no_jump(found)
}

// Follows each edge from frame to frame. The shape's turn is the mean of theirs, by length.
fn expect_short_turn(found: Plan) {
  frames = List.filled_by(101, step => found.at(F64(step) / 100.0))
  (first, last) = (perimeter(frames[0]), perimeter(frames[100]))
  var turn = 0.0, doubt = 0.0
  for k in 0..found.size() {
    sides = frames.map(frame => frame[(k + 1) % frame.size] - frame[k])
    (start, finish) = (sides[0].length(), sides[100].length())
    weight = (share(start, first) + share(finish, last)) / 2.0
    seen = sides.filter(side => side.length() > 1e-9)
    for j in 1..seen.size {
      turn += weight * seen[j - 1].cross(seen[j]).atan2(seen[j - 1].dot(seen[j]))
    }

    // Closing a tangle can shrink an edge until its ends pass each other, which looks like a turn.
    // morph.tests checks the turn that's planned for those edges too.
    blended = List.filled_by(101, step => start + (finish - start) * F64(step) / 100.0)
    if any step in 1..100 { sides[step].length() < blended[step] / 2.0 } { doubt += weight * tau }
  }

  expect turn.abs() <= pi + doubt + 1e-6
}

fn share(part: F64, whole: F64) -> F64 {
  if whole > 0.0 { part / whole } else { 0.0 }
}

pub fn expect_no_jump(found: Plan) {
  size = perimeter(found.at(0.0)) + perimeter(found.at(1.0))
  expect_no_jump_in(size, fraction => found.at(fraction))
}

// Closes in on the fastest moment of each tenth of the morph, where a jump would be.
pub fn expect_no_jump_in(size: F64, frame_at: fn(F64) -> List<Point>) {
  for tenth in 0..10 {
    var early = F64(tenth) / 10.0, late = F64(tenth + 1) / 10.0
    var before = frame_at(early), after = frame_at(late)
    stride = difference(before, after)
    for _ in 0..24 {
      middle = (early + late) / 2.0
      frame = frame_at(middle)
      if difference(before, frame) > difference(frame, after) {
        (late, after) = (middle, frame)
      } else {
        (early, before) = (middle, frame)
      }
    }

    expect difference(before, after) <= 1e-5 * (size + stride)
  }
}

test "the rules hold for any two sketches" (from_sketch: Sketch, to_sketch: Sketch) {
  (from, to) = (outline_of(from_sketch), outline_of(to_sketch))
  found = plan(from, to)
  expect_rules(from, to, found)
  expect_even_motion(from, to, found)
}

test "vertices keep their order round a repeated closing corner" {
  (from, to) =
    (outline_of([(0, 0), each((0, -1), (1, 0))]), outline_of([(1, 1), (0, 2), (2, 2), (1, 1)]))
  expect_rules(from, to, plan(from, to))
}

test "vertices keep their order where the lap begins partway along an edge" {
  (from, to) = (outline_of([(0, 0), (-1, 0), (0, 0)]), outline_of([(0, 0)]))
  options = Options { stretch_cost: 0.0, crease_cost: 0.000002, turn_cost: 1.0, detail: 1 }
  expect_rules(from, to, plan(from, to, [], options))
}

test "a figure of eight that's pinned to its other lobe doesn't collapse or jump halfway" {
  eight = outline_of([(3, 1), (2, 0), (3, 0), (2, 1)])
  found = plan(eight, eight, [Pin { from: 0, to: 2 }], Options {
    stretch_cost: 30.0,
    crease_cost: 0.0,
    detail: 0,
  })

  expect_rules(eight, eight, found)
  expect difference(found.at(0.499), found.at(0.501)) < 0.05
}

// Two pins can't cross, so they're good unless they share a corner.
pub fn good_pins(drawn: [(u8, u8); 2], from: [Point], to: [Point]) -> List<Pin> {
  pins = drawn.map(((a, b)) => Pin { from: Int(a) % from.size, to: Int(b) % to.size })
  if pins[0].from == pins[1].from or pins[0].to == pins[1].to { pins[..1] } else { pins }
}

test "a bow tie moves evenly into a line, though one edge's ends pass each other" {
  (from, to) = (outline_of([(1, -1), (1, 1), (-1, 0), (-1, 1)]), outline_of([(0, -1), (-1, -1)]))
  options = Options { stretch_cost: 0.0, crease_cost: 0.0, turn_cost: 0.0, detail: 0 }
  expect_even_motion(from, to, plan(from, to, good_pins([(1, 0), (2, 1)], from, to), options))
}

test "the rules hold with pins, and with any options" (
  from_sketch: Sketch,
  to_sketch: Sketch,
  drawn: [(u8, u8); 2],
  options: Options,
) {
  (from, to) = (outline_of(from_sketch), outline_of(to_sketch))
  pins = good_pins(drawn, from, to)
  found = plan(from, to, pins, options)
  expect_rules(from, to, found)
  expect_even_motion(from, to, found)
  for pin in pins {
    expect found.matches.has(morph.Match { from: :corner(pin.from), to: :corner(pin.to) })
  }
}

type Scatter = List<Point> where it.size <= 6

test "any floats are either refused or morphed" (from: Scatter, to: Scatter, options: Options) {
  is_usable = not from.is_empty()
    and not to.is_empty()
    and (from + to).all(corner => corner.x.abs() <= 1e280 and corner.y.abs() <= 1e280)
  found = plan(from, to, [], options) catch _ {
    expect not is_usable
    return
  }

  expect is_usable
  expect_rules(from, to, found)
}

test "the rules hold at extreme sizes, and far from the origin" {
  (scale, shift) = (each(1e-315, 1e-200, 1.0, 9e278), each(0.0, 1e12))
  from = arrow().map(corner => corner * scale)
  to = star(5).map(corner => corner + Point { x: shift, y: -shift })
  expect_rules(from, to, plan(from, to))
}

type Halvings = Int where 0 <= it <= 12

test "every frame is finite, however near its size comes to the least float" (
  from_sketch: Sketch,
  to_sketch: Sketch,
  size: Halvings,
  early: Halvings,
) {
  (from, to) = (outline_of(from_sketch), outline_of(to_sketch))
  (least, scale, fraction) = (F64.from_bits(1), F64(0.5).powi(size), F64(0.5).powi(early))
  growing = plan(from[..1], to.map(corner => corner * scale))
  expect growing.at(least / fraction).all(vertex => vertex.is_finite())

  specks = [from, to].map(corners => corners.map(corner => corner * (least / scale)))
  found = plan(specks[0], specks[1])
  expect (found.at(fraction) + found.at(1.0 - fraction)).all(vertex => vertex.is_finite())
}

fn icons() -> List<List<Point>> {
  [arrow(), star(5), star(3), polygon(3), polygon(24), rectangle(8, 1), horseshoe(4.6)]
}

test "no icon shrivels or jumps on the way to another" {
  from = icons()[each(0..7)]
  upright = icons()[each(0..7)].map(corner => corner / 2.0)
  to = turned(upright, 2.5).reversed()
  found = plan(from, to)
  expect_rules(from, to, found)
  var previous = found.at(0.0)
  for step in 1..=50 {
    frame = found.at(F64(step) / 50.0)

    // A bar gets 18% slimmer as it bends into a much smaller horseshoe, since its inner side
    // shortens later than it bends. No other pair loses 1%.
    expect plumpness(frame) >= 0.8 * min(plumpness(from), plumpness(upright))
    expect difference(frame, previous) <= 0.02 * max(perimeter(from), perimeter(to))
    previous = frame
  }
}

test "a gear with more corners than the detail doesn't spin on the way to a copy of itself" {
  gear = star(70)
  found = plan(gear, relisted(gear, each(1, 37, 90)).map(corner => corner * 3.0), [], Options {
    detail: 20,
  })

  expect difference(found.at(0.5), found.at(0.0).map(corner => corner * 2.0)) < 1e-9
}

type Radius = Int where 1 <= it <= 9
type Radii = List<Radius> where 3 <= it.size <= 20

test "if turning is free, any copy is reached without bending" (
  radii: Radii,
  angle: u8,
  first: u8,
  is_reversed: Bool,
) {
  from = List.filled_by(radii.size, k => polygon(radii.size)[k] * F64(radii[k]))
  moved =
    turned(relisted(from, Int(first) % from.size), F64(angle)).map(corner => corner * 3.0 + 5.0)
  found =
    plan(from, if is_reversed { moved.reversed() } else { moved }, [], Options { turn_cost: 0.0 })
  (start, halfway) = (found.at(0.0), found.at(0.5))
  for j in 0..found.size() {
    for k in 0..j {
      expect distance(halfway[j], halfway[k]).is_near(2.0 * distance(start[j], start[k]), 1e-6)
    }
  }
}

test "a corner that's added on an edge is matched with that very place" (
  radii: Radii,
  cuts: [Radius; 3],
  is_pinned: Bool,
) {
  plain = List.filled_by(radii.size, k => polygon(radii.size)[k] * F64(radii[k]))

  // The corners are spread along the longest edge, since close ones would be flaws.
  next = relisted(plain, 1)
  before = List.filled_by(plain.size, k => k).max_by(k => distance(plain[k], next[k]))
    else panic("there's an edge")
  shares = List.filled_by(3, k => (F64(k + 1) + F64(cuts[k]) / 20.0) / 5.0)
  added = shares.map(share => plain[before].mix(next[before], share))
  pins: List<Pin> = if is_pinned { [Pin { from: 0, to: 0 }] } else { [] }
  found = plan(plain, plain[..=before] + added + plain[before + 1..], pins)
  expect difference(found.at(0.0), found.at(1.0)) <= 1e-9
}
