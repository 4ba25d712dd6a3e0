// Says how much room a held outline has. Its walls are its holder, which comes first and which it
// has to stay inside, and then those that were placed there before it, which it has to stay out of.
import ./geometry { Bounds, Point }
import ./silhouette { Silhouette }
import ./wall { Wall }

// Wider spokes make an outline's size change more gently, but take up more room.
const widest_taper = 0.1
const narrowest_taper = 1e-5

// An outline among its walls, at an end where they're all as they were given. `clashes` has the
// indexes of those that it isn't clear of (grace.stet).
pub data Scene { own: Silhouette, center: Point, walls: [Wall], clashes: Set<Int> = Set() }

// `passing` is for a clash, and wears off with the outline's grace.
data Leeway { lasting: F64 = 0.0, passing: F64 = 0.0 }

// An outline has to come to its full size at the ends, or it would jump there. So its spokes are
// made narrow enough for that. A wall that's within its silhouette even so, as one can be if it
// winds like a C, has a *leeway*, which is added to the scale that the wall allows.
pub type Fit { taper: F64, leeways: Map<Int, Leeway> }

pub fn Fit.new(ends: [Scene]) -> Fit {
  var taper = widest_taper, leeways = Map<Int, Leeway>()
  for k in 0..ends[0].walls.size {
    least = shortfall(ends, k, narrowest_taper)
    while taper > narrowest_taper and shortfall(ends, k, taper) > 2.0 * least { taper /= 2.0 }
  }

  for k in 0..ends[0].walls.size {
    // Only a start can have clashes, and that comes first.
    clashing = Int(ends[0].clashes.has(k))
    passing = shortfall(ends[..clashing], k, taper)
    lasting = shortfall(ends[clashing..], k, taper)
    if max(lasting, passing) > 0.0 { leeways[k] = Leeway { lasting, passing } }
  }

  Fit { taper, leeways }
}

fn shortfall(ends: [Scene], wall: Int, taper: F64) -> F64 {
  var scale = 1.0
  for end in ends {
    scale = scale_for(end.own, end.center, end.walls, wall, taper, scale)
  }

  1.0 - scale
}

// Returns whether the outline's center should keep from crossing a wall. It needn't if the outline
// winds round that wall, since its center may then be on either side.
pub fn Fit.heeds(self, wall: Int) -> Bool { (@leeways.get(wall)?.lasting else 0.0) < 0.5 }

// Returns the largest scale, up to `limit`, at which an outline has room round a center.
pub fn Fit.scale(
  self,
  own: Silhouette,
  center: Point,
  walls: [Wall],
  limit: F64 = 1.0,
  grace: F64 = 0.0,
) -> F64 {
  var scale = limit
  for k, each in walls {
    if k > 0 and not each.bounds.meets(Bounds.around(center, own.reach * scale)) { continue }
    allowed = scale_for(own, center, walls, k, @taper, scale)
    leeway = @leeways.get(k) else Leeway {}
    scale = min(scale, allowed + max(leeway.lasting, leeway.passing * grace) * limit)
  }

  scale
}

// The scale comes down to 0 as the center comes up to the wall, and stays there on the far side.
fn scale_for(
  own: Silhouette,
  center: Point,
  walls: [Wall],
  wall: Int,
  taper: F64,
  limit: F64,
) -> F64 {
  if walls[wall].surrounds(center) != (wall == 0) { return 0.0 }
  own.scale_to_touch(center, walls[wall], taper, limit)
}
