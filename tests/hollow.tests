// Checks that a hollow icon keeps its stroke, through the calls that a user has.
import morph { Point, ShapePin, plan_shapes }
import ../shapes { area, box, perimeter, points }
import ./room { checked_plan, depth_in, depths_in }
import ./symmetry { tenths }
import ./whole { Shape, hundredths }
import ./whole_pins { pin }

// Returns the least distance between a hole and its part's side. It's negative if the hole is out.
fn stroke(part: [Point], hole: [Point]) -> F64 {
  gaps = depths_in(part, hole) + part.map(vertex => -depth_in(hole, vertex))
  gaps.min() else panic("an outline has a vertex")
}

// Checks the stroke, and that the hole's perimeter changes at an even rate.
fn checked_frames(from: Shape, to: Shape, least_stroke: F64, pins: [ShapePin] = []) -> List<Shape> {
  frames = hundredths(checked_plan(from, to, pins))
  for step, shape in frames {
    even = (perimeter(from[1]) * F64(100 - step) + perimeter(to[1]) * F64(step)) / 100.0
    expect stroke(shape[0], shape[1]) >= least_stroke
    expect perimeter(shape[1]).is_near(even, 1e-9)
  }

  frames
}

fn hollow_arrow() -> Shape {
  [
    points([(-9, -2), (2, -2), (2, -6), (9, 0), (2, 6), (2, 2), (-9, 2)]),
    tenths([(-78, -8), (32, -8), (32, -34), (72, 0), (32, 34), (32, 8), (-78, 8)]),
  ]
}

fn hollow_check() -> Shape {
  [
    points([(-9, 1), (-6, -2), (-3, 1), (6, -8), (9, -5), (-3, 7)]),
    tenths([(-73, 10), (-60, -3), (-30, 27), (60, -63), (73, -50), (-30, 53)]),
  ]
}

fn hollow_triangle() -> Shape {
  [points([(12, 2), (22, 22), (2, 22)]), tenths([(120, 54), (196, 205), (44, 205)])]
}

fn hollow_square() -> Shape { [box(2, 2, 22, 22), box(7, 7, 41, 41).map(p => p / 2.0)] }

fn hollow_l(w: Int, h: Int) -> Shape {
  [
    points([(0, 0), (w, 0), (w, 4), (4, 4), (4, h), (0, h)]),
    points([(1, 1), (w - 1, 1), (w - 1, 3), (3, 3), (3, h - 1), (1, h - 1)]),
  ]
}

test "an outlined arrow keeps its stroke on the way to a check mark, and back" {
  _ = checked_frames(hollow_arrow(), hollow_check(), 0.5)
  _ = checked_frames(hollow_check(), hollow_arrow(), 0.5)
}

test "an outlined triangle keeps its stroke on the way to a square, and back" {
  _ = checked_frames(hollow_triangle(), hollow_square(), 1.0)
  _ = checked_frames(hollow_square(), hollow_triangle(), 1.0)
}

test "a hollow L that's pinned at every corner trades the lengths of its arms" {
  (short, hole_area) = each((6, 48.0), (7, 50.0))
  pins = List.filled_by(12, k => pin(k / 6, k % 6, k / 6, k % 6))
  for shape in checked_frames(hollow_l(24, short), hollow_l(short, 24), 0.5, pins) {
    expect area(shape[1]).is_near(-hole_area, 1e-9)
  }
}

test "a hollow L with no pins keeps its hole at full size" {
  _ = checked_frames(hollow_l(23, 9), hollow_l(9, 13), 0.5)
}
