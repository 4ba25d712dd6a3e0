// Checks that held outlines stay inside and apart, through the calls that a user has.
import morph { Point, ShapePin, ShapePlan, plan, plan_shapes }
import random { Rng }
import vectors { vec2 }
import ./helpers/checks { expect_no_jump_in, expect_one_lap }
import ./helpers/damage { Damage, damaged }
import ./helpers/measures {
  area, depth_in, depths_in, difference, first_crossing, perimeter, wire_center,
}
import ./helpers/outlines { blob, box, points, polygon, star, turned }
import ./helpers/pins { pin }
import ./holding { drilled_bar, drilled_horseshoe }
import ./whole { Shape, hundredths }
import ./whole_pins { eight, relisted_eight }

const rounding = 1e-7

fn are_apart(a: [Point], b: [Point]) -> Bool {
  (depths_in(a, b) + depths_in(b, a)).all(depth => depth <= rounding)
    and min(depth_in(a, wire_center(a)), depth_in(b, wire_center(a))) <= rounding
}

pub fn expect_inside_and_apart(found: ShapePlan, shape: Shape) {
  for k, each in found.outlines {
    holder = each.holder else continue
    if perimeter(shape[k]) <= rounding { continue }
    expect depths_in(shape[holder], shape[k]).all(depth => depth >= -rounding)
      or first_crossing(shape[holder]) is not none
    for other in 0..k {
      if found.outlines[other].holder == holder and perimeter(shape[other]) > rounding {
        expect are_apart(shape[other], shape[k])
      }
    }
  }
}

// Checks the rules that hold for every shape, however its outlines wind.
pub fn expect_each_outline(from: Shape, to: Shape, found: ShapePlan) {
  (start, finish) = (found.at(0.0), found.at(1.0))
  expect found.outlines.filter_map(each => each.from).sorted() == List.filled_by(from.size, k => k)
  expect found.outlines.filter_map(each => each.to).sorted() == List.filled_by(to.size, k => k)
  for k, each in found.outlines {
    if each.from is some(index) {
      expect_one_lap(
        from[index],
        each.matches.map(pair => pair.from),
        start[k],
        each.is_from_reversed,
      )
    }

    if each.to is some(index) {
      expect_one_lap(to[index], each.matches.map(pair => pair.to), finish[k], each.is_to_reversed)
    }
  }

  expect_no_jump_in(
    (from + to).sum(corners => perimeter(corners)),
    fraction => found.at(fraction).flat_map(each => each),
  )
}

pub fn checked_plan(from: Shape, to: Shape, pins: [ShapePin] = [], steps: Int = 100) -> ShapePlan {
  found = plan_shapes(from, to, pins)
  expect_shape_rules(from, to, found, steps)
  found
}

pub fn expect_shape_rules(from: Shape, to: Shape, found: ShapePlan, steps: Int) {
  expect_each_outline(from, to, found)
  for step in 0..=steps {
    shape = found.at(F64(step) / F64(steps))
    expect_inside_and_apart(found, shape)
    for k, each in found.outlines {
      expect (if each.is_hole { -area(shape[k]) } else { area(shape[k]) }) >= -rounding
    }
  }
}

pub fn zero() -> Shape { [box(5, 0, 19, 24), box(8, 3, 16, 21)] }

pub fn six() -> Shape {
  [
    points([(5, 0), (19, 0), (19, 3), (8, 3), (8, 10), (19, 10), (19, 24), (5, 24)]),
    box(8, 13, 16, 21),
  ]
}

test "the hole of a 0 stays inside on the way to a 6, and back" {
  for found in [checked_plan(zero(), six()), checked_plan(six(), zero())] {
    expect hundredths(found).all(shape => -area(shape[1]) >= 24.0)
  }
}

test "an 8's holes change places without overlapping" {
  found = checked_plan(eight(), relisted_eight(), [pin(0, 0, 0, 0), pin(1, 0, 1, 0)])
  expect found.outlines.all(each => each.from == each.to)
  expect hundredths(found).all(shape => difference(shape[0], found.at(0.0)[0]) < 1e-9)
  expect longest_step(found) < 1.0
}

// Returns the farthest that a vertex moves in a hundredth of the morph.
fn longest_step(found: ShapePlan) -> F64 {
  frames = hundredths(found).map(shape => shape.flat_map(each => each))
  List.filled_by(100, k => difference(frames[k], frames[k + 1])).max() else panic("there are steps")
}

fn thick_u() -> List<Point> {
  points([(0, 0), (7, 0), (7, 17), (17, 17), (17, 0), (24, 0), (24, 24), (0, 24)])
}

test "a hole goes round the bend from one arm of a U to the other" {
  found = checked_plan([thick_u(), box(2, 2, 5, 5)], [thick_u(), box(19, 2, 22, 5)])
  expect hundredths(found).all(shape => -area(shape[1]) >= 8.0) and longest_step(found) < 1.0
}

test "a hole that's left over closes at its own pace, where its part is solid" {
  from = each(zero(), eight())
  to: Shape = if from.size == 2 { [thick_u()] } else { zero() }
  (found, last) = (checked_plan(from, to), from.size - 1)
  (start, halfway, finish) = (found.at(0.0), found.at(0.5), found.at(1.0))
  expect area(halfway[last]).is_near(area(start[last]) / 4.0, 1e-9)
  expect depth_in(to[0], finish[last][0]) > 0.5
    and to[1..].all(hole => depth_in(hole, finish[last][0]) < -0.5)
}

test "the holes of a part that flattens into a line end up on that line" {
  line = points([(0, 12), (24, 12)])
  ends = checked_plan(eight(), [line]).at(1.0) + checked_plan([line], six()).at(0.0)
  expect ends.all(vertices => depth_in(line, vertices[0]).abs() < rounding)
}

test "a hole that has room is neither moved aside nor made smaller" {
  (from, to) = (box(1, 1, 9, 5), star(5).map(p => p * 4.0 + vec2(4.5, 30.0)))
  (found, alone) =
    (checked_plan([box(0, 0, 20, 24), from], [box(0, 0, 12, 40), to]), plan(from, to))
  for step, shape in hundredths(found) {
    expect difference(shape[1].reversed(), alone.at(F64(step) / 100.0)) < 1e-9
  }
}

test "holes keep their size as a bar bends into a horseshoe" {
  for shape in hundredths(checked_plan(drilled_bar(), drilled_horseshoe())) {
    expect shape[1..].all(hole => -area(hole) > 0.99 * area(polygon(8)))
  }
}

test "a flawed hole stays inside too" {
  var rng = random.new(1)
  damage = each(Damage.missed_closing, :knots, :scribble)
  flawed = [zero(), six()].map(shape => [shape[0], damaged(shape[1], damage, edit rng)])
  _ = checked_plan(flawed[0], flawed[1], [], 20)
}

// Adds outlines that can be seen whole from their centers, inside a holder and often all but
// touching something.
fn add_held(edit shape: Shape, holder: [Point], tries: Int, edit rng: Rng) {
  var held: Shape = []
  for _ in 0..tries {
    center = holder[rng.below(holder.size)].mix(wire_center(holder), rng.float())
    gap = ([depth_in(holder, center)] + held.map(other => -depth_in(other, center))).min()
      else panic("there's a holder")
    if gap < 0.05 { continue }
    kind = [polygon(3), polygon(8), star(4), box(-4, -1, 4, 1).map(p => p / 4.2)][rng.below(4)]
    size = gap * [0.5, 0.999][rng.below(2)]
    held.push(turned(kind, 7.0 * rng.float()).map(p => center + p * size))
  }

  shape += held
}

pub fn drawn_shape(edit rng: Rng) -> Shape {
  var shape: Shape = []
  for k in 0..1 + rng.below(2) {
    part = blob(3 + rng.below(8), u64(rng.below(1 << 40))).map(p => (p + vec2(F64(k), 0.0)) * 24.0)
    first_hole = shape.size
    add_held(edit shape, part, rng.below(8), edit rng)
    for hole in copy shape[first_hole..] { add_held(edit shape, hole, rng.below(3), edit rng) }
    shape.push(if rng.below(2) == 0 { part.reversed() } else { part })
  }

  rng.shuffle(edit shape)
  shape
}

test "the rules hold between any two drawn shapes" (seed: u64) {
  var rng = random.new(seed)
  (from, to) = (drawn_shape(edit rng), drawn_shape(edit rng))
  _ = checked_plan(from, to, [], 20)
}
