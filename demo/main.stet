// Prints an SVG picture of some morphs, with a row of frames for each.
import markup
import morph { Pin, Plan, Point }
import ./icons

const frames = 9
const cell = 100

fn plans() -> List<Plan> {
  [
    morph.plan(icons.arrow(), icons.arrow().map(corner => -corner)),
    morph.plan(icons.bar(), icons.horseshoe()),
    morph.plan(icons.circle(), icons.star()),
    morph.plan(icons.plus(), icons.check()),
    morph.plan(icons.house(), icons.arrow()),
    morph.plan(icons.heart(), icons.star()),
    // The same again, but the heart's point has to become the top of the star.
    morph.plan(icons.heart(), icons.star(), [Pin { from: 30, to: 0 }]),
  ]
}

fn polygon(vertices: [Point], row: Int, column: Int) -> Html {
  center = Point { x: F64(column) + 0.5, y: F64(row) + 0.5 }
  pixels = vertices.map(vertex => (center + vertex * 0.37) * F64(cell))
  points = pixels.map(pixel => "{pixel.x.to_fixed(1)},{pixel.y.to_fixed(1)}").join(" ")
  color = "hsl({200 + 15 * column} 65% 50%)"
  "<polygon fill='{color}' points='{points}'/>\n"
}

fn main() {
  rows = plans()
  var polygons = List<Html>()
  for row, plan in rows {
    for column in 0..frames {
      polygons.push(polygon(plan.at(F64(column) / F64(frames - 1)), row, column))
    }
  }

  box = "0 0 {frames * cell} {rows.size * cell}"
  picture: Html = "<svg xmlns='http://www.w3.org/2000/svg' viewBox='{box}'>\n{polygons}</svg>"
  Console.print(picture.text())
}
