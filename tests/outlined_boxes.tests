// Checks that an outlined box keeps its stroke as it's resized, through the calls that a user has.
import morph { Options, Point, ShapePlan, plan, plan_shapes }
import random
import vectors { vec2 }
import ./helpers/boxes { centered_box, drawn_size, even_sizes, listed_anyhow }
import ./helpers/frames { hundredths, mean_turn }
import ./helpers/measures { is_like, stroke }
import ./helpers/outlines { arrow, box }
import ./helpers/pins { pin }
import ./helpers/shapes { Shape }

fn outlined_box(size: Point, width: F64) -> Shape {
  [centered_box(size), centered_box(size - vec2(2.0, 2.0) * width)]
}

fn expect_stroke(found: ShapePlan, least: F64) {
  for shape in hundredths(found) {
    for k in 1..shape.size { expect stroke(shape[k - 1], shape[k]) >= least }
  }
}

test "a tall outlined box keeps its stroke on the way to a wide one, and back" {
  tall: Shape = [box(5, 2, 19, 22), box(6, 3, 18, 21)]
  wide: Shape = [box(4, 5, 20, 19), box(5, 6, 19, 18)]
  expect_stroke(plan_shapes(tall, wide), 0.5)
  expect_stroke(plan_shapes(wide, tall), 0.5)
}

test "half the stroke is kept between outlined boxes that are 12 to 24 each way" {
  set_time_limit(120s)
  width = each(1.0, 2.0)
  from = outlined_box(even_sizes(12)[each(0..49)], width)
  for size in even_sizes(12) {
    expect_stroke(plan_shapes(from, outlined_box(size, width)), width / 2.0)
  }
}

// A window has a thicker bar along one side, and a double frame has another in its hole.
type StrokeStyle = even | window | double

// `size` is that of the innermost box.
fn StrokeStyle.round(self, size: Point, width: F64) -> Shape {
  match self {
    :even => outlined_box(size + vec2(2.0, 2.0) * width, width)
    :window => [
      centered_box(size + vec2(2.0, 4.0) * width),
      centered_box(size).map(p => p + vec2(0.0, width)),
    ]
    :double => outlined_box(size + vec2(6.0, 6.0) * width, width)
      + outlined_box(size + vec2(2.0, 2.0) * width, width)
  }
}

fn expect_half_kept(style: StrokeStyle, is_about_square: Bool, seed: u64) {
  var rng = random.new(seed), drawn = List<Shape>()
  width = [0.02, 0.5, 1.0, 2.0, 5.0][rng.below(5)]
  for _ in 0..3 {
    var shape = style.round(drawn_size(is_about_square, edit rng), width)
    for edit corners in shape { corners = listed_anyhow(corners, edit rng) }
    drawn.push(shape)
  }

  found = plan_shapes(drawn[0], drawn[1])
  expect_stroke(found, width / 2.0)
  expect_stroke(found.redirected(rng.float(), drawn[2]), width / 2.0)
}

test "any outlined box keeps half its stroke as it's resized, and after a change of course" (
  style: StrokeStyle,
  is_about_square: Bool,
  seed: u64,
) {
  set_time_limit(120s)
  expect_half_kept(style, is_about_square, seed)
}

test "a window doesn't lose some of its stroke before a change of course, and more after" {
  expect_half_kept(:window, false, 15)
}

// Returns how far each edge's end is from being level with its start, or straight above it.
fn tilts(vertices: [Point]) -> List<F64> {
  edges = List.filled_by(vertices.size, k => vertices[(k + 1) % vertices.size] - vertices[k])
  edges.map(edge => min(edge.x.abs(), edge.y.abs()))
}

fn is_upright(vertices: [Point]) -> Bool { tilts(vertices).all(tilt => tilt < 1e-9) }

fn is_hole_tilted(found: ShapePlan) -> Bool { tilts(found.at(0.25)[1]).all(tilt => tilt > 1e-3) }

test "a pin, or no cost of turning, still spins an outlined box's hole" {
  (from, to) = (outlined_box(vec2(14.0, 20.0), 1.0), outlined_box(vec2(16.0, 14.0), 1.0))
  upright = [pin(0, 0, 0, 0), pin(0, 1, 0, 1)]
  expect not is_hole_tilted(plan_shapes(from, to, upright))
  expect is_hole_tilted(plan_shapes(from, to, upright, Options { turn_cost: 0.0 }))
  expect is_hole_tilted(plan_shapes(from, to, [pin(1, 0, 1, 1)]))
}

test "a hole still turns in a box if it has room, or would otherwise melt" {
  part = box(-10, -7, 10, 7)
  pointer = arrow().map(p => (p - vec2(5.0, 3.0)) * 1.2)
  (from, to) = each((box(-7, -1, 7, 1), box(-1, -5, 1, 5)), (pointer, pointer.map(p => -p)))
  expect is_hole_tilted(plan_shapes([part, from], [part, to]))
}

test "a hole stays upright with its part, though alone it would turn into its copy" {
  from: Shape = [box(-10, -12, 10, 12), box(-2, -4, 2, 4)]
  to: Shape = [box(-14, -11, 14, 11), box(-6, -3, 6, 3)]
  expect mean_turn(plan(from[1], to[1])).abs().is_near(90.0, 1e-9)

  found = plan_shapes(from, to)
  for shape in hundredths(found) {
    expect shape.all(vertices => is_upright(vertices))
    expect stroke(shape[0], shape[1]).is_near(8.0, 1e-9)
  }

  expect is_like(found.at(0.5)[0], centered_box(vec2(24.0, 23.0)))
  expect is_like(found.at(0.5)[1], centered_box(vec2(8.0, 7.0)))
}
