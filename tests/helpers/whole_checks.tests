// Checks the rules in NOTES.md that hold for whole shapes.
import morph { Point, ShapePin, ShapePlan, plan_shapes }
import ./checks { expect_no_jump_in, expect_one_lap }
import ./frames { hundredths }
import ./measures { area, depth_in, depths_in, distance, first_crossing, perimeter, wire_center }
import ./shapes { Shape }

pub const rounding_error = 1e-7

pub fn checked_plan(from: Shape, to: Shape, pins: [ShapePin] = [], steps: Int = 100) -> ShapePlan {
  found = plan_shapes(from, to, pins)
  expect_shape_rules(from, to, found, steps)
  found
}

pub fn checked_redirect(
  first: ShapePlan,
  fraction: F64,
  to: Shape,
  pins: [ShapePin] = [],
  steps: Int = 100,
) -> ShapePlan {
  frame = first.at(fraction)
  found = first.redirected(fraction, to, pins)
  expect first.at(fraction) == frame
  expect_shape_rules(frame, to, found, steps)
  for each in found.outlines {
    before = first.outlines[each.from else continue]
    expect each.is_hole == before.is_hole
    if each.holder is some(holder) { expect found.outlines[holder].from == before.holder }
  }

  found
}

fn expect_shape_rules(from: Shape, to: Shape, found: ShapePlan, steps: Int) {
  expect_each_outline(from, to, found)
  for step in 0..=steps {
    shape = found.at(F64(step) / F64(steps))
    expect_inside_and_apart(found, shape)
    for k, each in found.outlines {
      expect (if each.is_hole { -area(shape[k]) } else { area(shape[k]) }) >= -rounding_error
    }
  }
}

// Checks the rules that hold for every shape, however its outlines wind.
pub fn expect_each_outline(from: Shape, to: Shape, found: ShapePlan) {
  (start, finish) = (found.at(0.0), found.at(1.0))
  expect found.outlines.filter_map(each => each.from).sorted() == List.filled_by(from.size, k => k)
  expect found.outlines.filter_map(each => each.to).sorted() == List.filled_by(to.size, k => k)
  for k, each in found.outlines {
    if each.from is some(index) {
      expect_one_lap(
        from[index],
        each.matches.map(pair => pair.from),
        start[k],
        each.is_from_reversed,
      )
    }

    if each.to is some(index) {
      expect_one_lap(to[index], each.matches.map(pair => pair.to), finish[k], each.is_to_reversed)
    }
  }

  expect_no_jump_in(
    (from + to).sum(corners => perimeter(corners)),
    fraction => found.at(fraction).flat_map(each => each),
  )
}

pub fn expect_inside_and_apart(found: ShapePlan, shape: Shape) {
  for k, each in found.outlines {
    holder = each.holder else continue
    if perimeter(shape[k]) <= rounding_error { continue }
    expect depths_in(shape[holder], shape[k]).all(depth => depth >= -rounding_error)
      or first_crossing(shape[holder]) is not none
    for other in 0..k {
      if found.outlines[other].holder == holder and perimeter(shape[other]) > rounding_error {
        expect are_apart(shape[other], shape[k])
      }
    }
  }
}

fn are_apart(a: [Point], b: [Point]) -> Bool {
  (depths_in(a, b) + depths_in(b, a)).all(depth => depth <= rounding_error)
    and min(depth_in(a, wire_center(a)), depth_in(b, wire_center(a))) <= rounding_error
}

// Checks that all the distances between vertices grow alike, until they're `growth` times as long.
pub fn expect_one_piece(found: ShapePlan, growth: F64) {
  start = found.at(0.0).flat_map(vertices => vertices)
  for step, shape in hundredths(found) {
    (now, scale) = (shape.flat_map(vertices => vertices), 1.0 + (growth - 1.0) * F64(step) / 100.0)
    for j in 0..shape[0].size {
      for k in 0..now.size {
        expect distance(now[j], now[k]).is_near(scale * distance(start[j], start[k]), 1e-9)
      }
    }
  }
}
