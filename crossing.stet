// Finds out whether an outline crosses or touches itself, by Shamos and Hoey's method. A line
// sweeps across it from left to right, and each edge is tried against its neighbors on that line.
import ./geometry { Point, perimeter_of, side_of_line, straddle_each_other }

// Adding an edge moves the others on its shelf, so a shelf is split before that gets slow.
const edges_per_shelf = 256

// Returns whether any two edges meet, other than at the corner that joins them. A corner that's
// listed twice in a row counts once.
pub fn touches_itself(outline: [Point]) -> Bool {
  sweep_finds_touch(tidied(outline), edges_per_shelf)
}

fn sweep_finds_touch(corners: [Point], shelf_limit: Size) -> Bool {
  count = corners.size
  if count < 3 { return true }

  order = List.filled_by(count, k => k).sorted_by(k => (corners[k].x, corners[k].y))
  var line = Line { shelf_limit }
  for rank, k in order {
    corner = corners[k]
    if rank > 0 and corners[order[rank - 1]] == corner { return true }

    var starting = [corners[(k + count - 1) % count], corners[(k + 1) % count]]
      .filter(neighbor => (neighbor.x, neighbor.y) > (corner.x, corner.y))
      .map(neighbor => Edge { left: corner, right: neighbor })
    if starting.size == 2 and starting[0].side_of(starting[1].right) <= 0.0 { starting.reverse() }

    line.remove_ending(corner)
    nearby = line.insert(corner, starting)
    for upper in 1..nearby.size {
      if nearby[upper - 1].meets(nearby[upper]) { return true }
    }
  }

  false
}

// Has the edges that the line is on, from the bottom up, on shelves that are never empty.
type Line { shelf_limit: Size, shelves: List<List<Edge>> = [] }

// Returns the shelf and the index of the lowest edge that isn't below a corner. If they all are,
// it's the place after the last.
fn Line.place_of(self, corner: Point) -> (Size, Size) {
  lower = @shelves[..@shelves.size - 1]
  shelf = lower.partition_point(edges => edges[edges.size - 1].side_of(corner) > 0.0)
  (shelf, @shelves[shelf].partition_point(edge => edge.side_of(corner) > 0.0))
}

fn Line.remove_ending(edit self, corner: Point) {
  while not @shelves.is_empty() {
    (shelf, at) = @place_of(corner)
    if @shelves[shelf].get(at)?.right != corner { return }
    @shelves[shelf].remove(at)
    if @shelves[shelf].is_empty() { @shelves.remove(shelf) }
  }
}

// Adds the edges that start at a corner, and returns them between their neighbors on the line.
fn Line.insert(edit self, corner: Point, starting: [Edge]) -> List<Edge> {
  if @shelves.is_empty() {
    if not starting.is_empty() { @shelves.push(copy starting) }
    return starting
  }

  (shelf, at) = @place_of(corner)
  lower = if at == 0 and shelf > 0 { @shelves[shelf - 1][..] } else { @shelves[shelf][..at] }
  nearby = lower.last_items(1) + starting + @shelves[shelf][at..].first_items(1)
  @shelves[shelf].replace_range(at, at, starting)
  if @shelves[shelf].size > @shelf_limit {
    upper = @shelves[shelf].split_off(@shelves[shelf].size / 2)
    @shelves.insert(shelf + 1, upper)
  }

  nearby
}

// Drops repeated corners, and brings the outline to a size whose products can't overflow or vanish.
// Dividing by a power of two is exact, so a corner that was on an edge still is.
fn tidied(outline: [Point]) -> List<Point> {
  perimeter = perimeter_of(outline)
  if perimeter == 0.0 { return [] }

  unit = F64(2.0).pow(perimeter.log2().floor())
  var corners = outline.map(corner => corner / unit)
  corners.dedup()
  if corners.last() == corners.first() { _ = corners.pop() }
  corners
}

data Edge { left: Point, right: Point }

// The result is positive for a point above the edge's line, and negative for one below it.
fn Edge.side_of(self, point: Point) -> F64 { side_of_line(@left, @right, point) }

fn Edge.meets(self, other: Edge) -> Bool {
  // Edges that share an end can only meet again by lying along each other.
  if @left == other.left { return @side_of(other.right) == 0.0 }
  if @right == other.right { return @side_of(other.left) == 0.0 }
  straddle_each_other(@left, @right, other.left, other.right)
}
