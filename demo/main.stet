// Prints an SVG picture of some morphs, with a row of frames for each.
import markup
import morph { Pin, Plan, Point, ShapePin, ShapePlan }
import ./icons

const frames = 9
const cell = 100

fn plans() -> List<Plan> {
  [
    morph.plan(icons.arrow(), icons.arrow().map(corner => -corner)),
    morph.plan(icons.bar(), icons.horseshoe()),
    morph.plan(icons.circle(), icons.star()),
    morph.plan(icons.plus(), icons.check()),
    morph.plan(icons.house(), icons.arrow()),
    morph.plan(icons.heart(), icons.star()),
    // The same again, but the heart's point has to become the top of the star.
    morph.plan(icons.heart(), icons.star(), [Pin { from: 30, to: 0 }]),
  ]
}

fn shape_plans() -> List<ShapePlan> {
  [
    morph.plan_shapes(icons.eight(), icons.upside_down(icons.six())),
    morph.plan_shapes(icons.zero(), icons.six()),
    morph.plan_shapes(icons.letter_b(), icons.upside_down(icons.letter_b())),
    morph.plan_shapes(icons.menu(), icons.cross(), [
      ShapePin { from_outline: 0, from_corner: 0, to_outline: 0, to_corner: 0 },
      ShapePin { from_outline: 2, from_corner: 0, to_outline: 1, to_corner: 2 },
    ]),
    morph.plan_shapes(icons.target(), icons.ring()),
    morph.plan_shapes(icons.ring(), [icons.horseshoe()]),
  ]
}

fn points_in_cell(vertices: [Point], row: Int, column: Int) -> Text {
  center = Point { x: F64(column) + 0.5, y: F64(row) + 0.5 }
  pixels = vertices.map(vertex => (center + vertex * 0.37) * F64(cell))
  pixels.map(pixel => "{pixel.x.to_fixed(1)},{pixel.y.to_fixed(1)}").join(" ")
}

fn color(column: Int) -> Text { "hsl({200 + 15 * column} 65% 50%)" }

fn polygon(vertices: [Point], row: Int, column: Int) -> Html {
  "<polygon fill='{color(column)}' points='{points_in_cell(vertices, row, column)}'/>\n"
}

// SVG fills a path by the nonzero rule.
fn path(shape: [List<Point>], row: Int, column: Int) -> Html {
  steps = shape.map(vertices => "M {points_in_cell(vertices, row, column)} Z").join(" ")
  "<path fill='{color(column)}' d='{steps}'/>\n"
}

fn main() {
  (rows, shape_rows) = (plans(), shape_plans())
  var drawings = List<Html>()
  for row, plan in rows {
    for column in 0..frames {
      drawings.push(polygon(plan.at(F64(column) / F64(frames - 1)), row, column))
    }
  }

  for row, plan in shape_rows {
    for column in 0..frames {
      drawings.push(path(plan.at(F64(column) / F64(frames - 1)), rows.size + row, column))
    }
  }

  box = "0 0 {frames * cell} {(rows.size + shape_rows.size) * cell}"
  picture: Html = "<svg xmlns='http://www.w3.org/2000/svg' viewBox='{box}'>\n{drawings}</svg>"
  Console.print(picture.text())
}
