// Finds out whether an outline crosses or touches itself, by Shamos and Hoey's method. A line
// sweeps across it from left to right, and each edge is tried against its neighbors on that line.
import ./geometry { Point, perimeter_of }

// Returns whether any two edges meet, other than at the corner that joins them. A corner that's
// listed twice in a row counts once. This takes seconds if the line is on 100,000 edges at once, so
// ask it last.
pub fn touches_itself(outline: [Point]) -> Bool {
  corners = tidied(outline)
  count = corners.size
  if count < 3 { return true }

  order = List.filled_by(count, k => k).sorted_by(k => (corners[k].x, corners[k].y))

  // These are the edges that the line is on, from the bottom up.
  var edges = List<Edge>()
  for rank, k in order {
    corner = corners[k]
    if rank > 0 and corners[order[rank - 1]] == corner { return true }

    at = edges.partition_point(edge => edge.side_of(corner) > 0.0)
    while edges.get(at)?.right == corner { edges.remove(at) }

    var end = at
    for neighbor in [corners[(k + count - 1) % count], corners[(k + 1) % count]] {
      if (neighbor.x, neighbor.y) < (corner.x, corner.y) { continue }
      is_upper = end > at and edges[at].side_of(neighbor) > 0.0
      edges.insert(at + Int(is_upper), Edge { left: corner, right: neighbor })
      end += 1
    }

    for upper in max(at, 1)..min(end + 1, edges.size) {
      if edges[upper - 1].meets(edges[upper]) { return true }
    }
  }

  false
}

// Drops repeated corners, and brings the outline to a size whose products can't overflow or vanish.
// Dividing by a power of two is exact, so a corner that was on an edge still is.
fn tidied(outline: [Point]) -> List<Point> {
  perimeter = perimeter_of(outline)
  if perimeter == 0.0 { return [] }

  unit = F64(2.0).pow(perimeter.log2().floor())
  var corners = outline.map(corner => corner / unit)
  corners.dedup()
  if corners.last() == corners.first() { _ = corners.pop() }
  corners
}

data Edge { left: Point, right: Point }

// The result is positive for a point above the edge's line, and negative for one below it.
fn Edge.side_of(self, point: Point) -> F64 { (@right - @left).cross(point - @left) }

fn Edge.meets(self, other: Edge) -> Bool {
  // Edges that share an end can only meet again by lying along each other.
  if @left == other.left { return @side_of(other.right) == 0.0 }
  if @right == other.right { return @side_of(other.left) == 0.0 }
  @is_straddled_by(other) and other.is_straddled_by(self)
}

fn Edge.is_straddled_by(self, other: Edge) -> Bool {
  (a, b) = (@side_of(other.left), @side_of(other.right))
  min(a, b) <= 0.0 <= max(a, b)
}
