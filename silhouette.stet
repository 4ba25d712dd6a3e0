// Finds how large an outline can be, scaled about its center, before it runs into a wall.
//
// An outline's silhouette is all that it sweeps over as it grows from its center. That's just the
// outline, if all of it can be seen from there. A wall that slid across one of the silhouette's
// sides that point at the center would take much of its room at once. So each vertex also has a
// *spoke*, which widens toward the center, and meets such a wall gradually.
import ./geometry { Bounds, Point, nearest_on, ray_to, reach_of, wrap_angle }
import ./wall { Wall }

data Polar { point: Point, radius: F64, angle: F64 }

fn Polar.new(point: Point) -> Polar {
  Polar { point, radius: point.length(), angle: point.y.atan2(point.x) }
}

// Covers the angles within `spread` of `middle`.
data Sector { middle: F64, spread: F64, radius: F64 }

fn Sector.across(a: Polar, b: Polar, radius: F64) -> Sector {
  half = wrap_angle(b.angle - a.angle) / 2.0
  Sector { middle: a.angle + half, spread: half.abs(), radius }
}

fn Sector.joined(self, other: Sector) -> Sector {
  apart = wrap_angle(other.middle - @middle)
  (low, high) = (min(-@spread, apart - other.spread), max(@spread, apart + other.spread))
  Sector {
    middle: @middle + (low + high) / 2.0,
    spread: (high - low) / 2.0,
    radius: max(@radius, other.radius),
  }
}

// Returns the scale at which a spoke of this length gets to a place that's an angle to one side.
fn spoke_scale(length: F64, distance: F64, angle: F64, taper: F64) -> F64 {
  distance / length * (1.0 + angle / taper)
}

// The vertices are in units of `reach`. `sectors` is a tree, in which item k covers the items 2k
// and 2k + 1, and the second half covers an edge each.
pub type Silhouette { pub readonly reach: F64, vertices: List<Polar>, sectors: List<Sector> }

// `offsets` has the way from the center to each vertex.
pub fn Silhouette.new(offsets: [Point]) -> Silhouette {
  reach = reach_of(offsets, Point.zero())
  if reach == 0.0 { return Silhouette { reach, vertices: [], sectors: [] } }

  vertices = offsets.map(offset => Polar.new(offset / reach))
  var sectors = List.filled(vertices.size, Sector { middle: 0.0, spread: 0.0, radius: 0.0 })
  for k, a in vertices {
    b = vertices[(k + 1) % vertices.size]
    sectors.push(Sector.across(a, b, max(a.radius, b.radius)))
  }

  for k in reverse 1..vertices.size { sectors[k] = sectors[2 * k].joined(sectors[2 * k + 1]) }
  Silhouette { reach, vertices, sectors }
}

// Returns the scale at which the silhouette first touches a wall, or `limit` if that's less.
// `taper` is half the angle at the tip of a spoke.
pub fn Silhouette.scale_to_touch(self, center: Point, wall: Wall, taper: F64, limit: F64) -> F64 {
  range = @reach * limit
  if range == 0.0 { return limit }
  edges = wall.edges_near(Bounds.around(center, range))
  if edges.is_empty() { return limit }

  // The wall has a unit of its own, since it may be larger by more than a square can hold.
  unit = max(wall.bounds.extent(), range)
  var least = range / unit
  for edge in edges {
    (start, end) = ((edge.start - center) / unit, (edge.end - center) / unit)
    nearest = nearest_on(start, end, Point.zero())
    if nearest.length() >= least { continue }
    side = WallSide { start: Polar.new(start), nearest: Polar.new(nearest), end: Polar.new(end) }
    least = @scale_to_side(
      side,
      Sector.across(side.start, side.end, side.nearest.radius),
      1,
      taper,
      least,
    )
  }

  if least < range / unit { least * unit / @reach } else { limit }
}

// One of a wall's edges, as it's seen from the center.
data WallSide { start: Polar, nearest: Polar, end: Polar }

// Searches the edges under one item of the tree. The side lies across `span`, and beyond its
// radius.
fn Silhouette.scale_to_side(
  self,
  side: WallSide,
  span: Sector,
  item: Int,
  taper: F64,
  limit: F64,
) -> F64 {
  own = @sectors[item]
  gap = max(wrap_angle(span.middle - own.middle).abs() - span.spread - own.spread, 0.0)
  if spoke_scale(own.radius, span.radius, gap, taper) >= limit { return limit }

  count = @vertices.size
  if item >= count {
    return side.scale_for_edge(@vertices[item - count], @vertices[(item + 1) % count], taper, limit)
  }

  // allow(may-not-terminate): The item doubles at each level, until it's an edge.
  least = @scale_to_side(side, span, 2 * item, taper, limit)
  @scale_to_side(side, span, 2 * item + 1, taper, least)
}

// Two edges first touch where an end of one lies on the other. Where such a touch slips off the end
// of an edge, a spoke gives the same scale, so the least of them all never jumps.
fn WallSide.scale_for_edge(self, a: Polar, b: Polar, taper: F64, limit: F64) -> F64 {
  var least = limit
  if ray_to(a.point, @start.point, @end.point) is some(scale) { least = min(least, scale) }
  for place in [@start, @nearest, @end] {
    if ray_to(place.point, a.point, b.point) is some(scale) { least = min(least, 1.0 / scale) }
    if a.radius > 0.0 {
      least = min(
        least,
        spoke_scale(a.radius, place.radius, wrap_angle(place.angle - a.angle).abs(), taper),
      )
    }
  }

  least
}
