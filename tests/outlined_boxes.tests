// Checks that an outlined box keeps its stroke as it's resized, through the calls that a user has.
import morph { Point, ShapePlan, plan_shapes }
import vectors { vec2 }
import ../shapes { box }
import ./boxes { centered_box, even_sizes }
import ./hollow { stroke }
import ./whole { Shape, hundredths }

fn outlined_box(size: Point, width: F64) -> Shape {
  [centered_box(size), centered_box(size - vec2(2.0, 2.0) * width)]
}

fn expect_stroke(found: ShapePlan, least: F64) {
  for shape in hundredths(found) { expect stroke(shape[0], shape[1]) >= least }
}

test "a tall outlined box keeps its stroke on the way to a wide one, and back" {
  tall: Shape = [box(5, 2, 19, 22), box(6, 3, 18, 21)]
  wide: Shape = [box(4, 5, 20, 19), box(5, 6, 19, 18)]
  expect_stroke(plan_shapes(tall, wide), 0.5)
  expect_stroke(plan_shapes(wide, tall), 0.5)
}

test "half the stroke is kept between outlined boxes that are 12 to 24 each way" {
  set_time_limit(120s)
  width = each(1.0, 2.0)
  from = outlined_box(even_sizes(12)[each(0..49)], width)
  for size in even_sizes(12) {
    expect_stroke(plan_shapes(from, outlined_box(size, width)), width / 2.0)
  }
}
