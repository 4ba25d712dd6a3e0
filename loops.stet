// Finds where an outline loops, so that a morph can unwind it there.
//
// A loop adds a whole turn to the headings that follow it. If that turn comes off anywhere else,
// every edge in between has to make a whole turn on the way, and the shape twists.
import math { pi }
import ./geometry { Point, nearest_on, negligible, separates }
import ./outline { Loop, Outline }

// Corners within this share of the perimeter are skipped, which bounds the work. It's under half
// the size of a flaw.
const stride = 0.001

// A loop with more than this share of the perimeter is the shape itself.
const longest_loop = 0.75

// Returns each way to take at most one loop off each outline, so that they make as many turns as
// each other. Leaving both alone comes first. There are none if neither seems to have a loop.
pub fn ways_to_unwind(from: Outline, to: Outline) -> List<(Int, Int)> {
  excess = from.whole_turns() - to.whole_turns()
  if from.is_point() or to.is_point() or (excess == 0 and from.whole_turns().abs() == 1) {
    return []
  }

  [0, 1, -1].map(turns => (turns, turns - excess)).filter(((_, turns)) => turns.abs() <= 1)
}

// Returns the outline with the turn of its shortest loop taken off at that loop's tip, or none if
// it has no loop. `turns` is 1 for a counterclockwise loop, and -1 for a clockwise one.
pub fn unwound(outline: Outline, turns: Int) -> Outline? {
  claim if result is some(changed) { changed.size() == outline.size() }

  if turns == 0 { return outline }
  (first, last) = try shortest_loop(outline, F64(turns))

  // The tip is where the loop has made half of its turn, so that its two sides open alike.
  halfway = (outline.heading(first) + outline.heading(last)) / 2.0
  var tip = first + 1
  while F64(turns) * (outline.heading(tip) - halfway) < 0.0 { tip += 1 }
  outline.unwinding(Loop { first, tip, last, turns })
}

// Returns the positions of the two edges that meet to close the shortest loop that turns this way.
fn shortest_loop(outline: Outline, sign: F64) -> (Int, Int)? {
  // A loop may lie across the start, so these go round twice.
  positions = outline.two_laps(stride)
  lap_steps = positions.size / 2
  corners = positions.map(each => (outline.corner(each) - outline.corner(0)) / outline.perimeter)
  distances = positions.map(each => outline.distance(each))

  // A step may begin with repeated corners, so it takes the heading of the edge at its middle.
  edges = List.filled_by(
    positions.size - 1,
    k => outline.position_at((distances[k] + distances[k + 1]) / 2.0) - 1,
  )
  headings = edges.map(edge => sign * outline.heading(edge))

  var shortest: (Int, Int)? = none, least_length = longest_loop
  for i in 0..lap_steps {
    for j in i + 2..i + lap_steps - 1 {
      length = distances[j] - distances[i + 1]
      if length >= least_length { break }
      is_loop = headings[j] - headings[i] > pi
        and closes_loop(corners[i], corners[i + 1], corners[j], corners[j + 1])
      if is_loop { (shortest, least_length) = ((edges[i], edges[j]), length) }
    }
  }

  shortest
}

// Returns whether the edge from a to b meets the later one from c to d. If they meet at a or d, the
// loop has a corner there too, and it's the edge beyond that closes it.
fn closes_loop(a: Point, b: Point, c: Point, d: Point) -> Bool {
  meets = (separates(a, b, c, d) and separates(c, d, a, b)) or lies_on(c, d, b) or lies_on(a, b, c)
  meets and not lies_on(c, d, a) and not lies_on(a, b, d)
}

fn lies_on(start: Point, end: Point, point: Point) -> Bool {
  (point - nearest_on(start, end, point)).length() <= negligible
}
