// Measures an outline's *ink*, which is what the nonzero rule fills.
//
// A flaw can have any amount of area, by coiling, but has next to no ink. And nothing has to be
// mended for this, which would wipe out the paths of a fine maze along with its flaws.
import ./flaws { flaw_share }
import ./geometry { Bounds, Point, cos_sin, mix, perimeter_of }

// The ink is measured along lines, which slant so that they don't follow a grid's rows.
const slant = 0.3

// The lines are this share of the perimeter apart, so that several cross anything that can be seen.
const spacing = flaw_share / 4.0
const least_lines = 24

// `turns` is what an edge adds to the outline's turns round the places beyond it.
data Crossing { along: F64, turns: Int }

// How much ink an outline runs round each way. Only the ratio means anything.
pub data Ink { counterclockwise: F64, clockwise: F64 }

// The outline mustn't be a point.
pub fn ink_of(corners: [Point]) -> Ink {
  var counterclockwise = 0.0, clockwise = 0.0
  for line in crossings_of(corners) {
    var turns = 0
    for k in 1..line.size {
      turns += line[k - 1].turns
      if turns > 0 { counterclockwise += line[k].along - line[k - 1].along }
      if turns < 0 { clockwise += line[k].along - line[k - 1].along }
    }
  }

  Ink { counterclockwise, clockwise }
}

// Returns each line's crossings, in order.
fn crossings_of(corners: [Point]) -> List<List<Crossing>> {
  (unit, by_slant) = (Bounds.new(corners).extent(), cos_sin(slant))
  slanted = corners.map(corner => ((corner - corners[0]) / unit).rotate(by_slant))
  Bounds { low, high } = Bounds.new(slanted)
  needed = ((high.y - low.y) / (spacing * perimeter_of(slanted))).ceil()
  line_count = max(needed.to_int() else panic("a point has no ink to measure"), least_lines)
  heights = List.filled_by(line_count, k => mix(low.y, high.y, (F64(k) + 0.5) / F64(line_count)))
  lines_below = slanted.map(corner => heights.partition_point(height => height < corner.y))

  var lines = List.filled(line_count, List<Crossing>())
  for k, start in slanted {
    next = (k + 1) % slanted.size
    side = slanted[next] - start
    for line in min(lines_below[k], lines_below[next])..max(lines_below[k], lines_below[next]) {
      along = start.x + side.x * ((heights[line] - start.y) / side.y)
      lines[line].push(Crossing { along, turns: if side.y < 0.0 { 1 } else { -1 } })
    }
  }

  for edit line in lines { line.sort_by(crossing => crossing.along) }
  lines
}
