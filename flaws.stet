// Mends the flaws in an outline, which are the stray corners, back-steps and knots that are too
// small to see. A flaw can turn as far as a whole shape does, and can be as long as a real edge, so
// the outlines are matched and blended as mended.
//
// The corners are gathered into *spots*. Each has the corners that stay within the limit of its
// first. A spot is a flaw, unless it's part of a curve that goes on without doubling back.
import math { pi }
import ./geometry { Balance, Point, balance, length_of, perimeter_of, sides_of }
import ./outline { hairpin, negligible }

// A flaw stays within a thousandth of the perimeter of one place, so it's up to two across. The
// rest is slack, which also keeps the edges of any regular polygon from tying with the limit.
pub const share_of_perimeter = 0.0021

// Jitter or fine teeth can make a perimeter so long that its share would be easy to see.
const share_of_width = 0.05

// Returns the distance within which detail is too small to see.
fn flaw_limit(corners: [Point]) -> F64 {
  Balance { center, perimeter } = balance(corners)
  var radius = 0.0
  for corner in corners { radius = max(radius, length_of(corner - center)) }
  min(share_of_perimeter * perimeter, share_of_width * 2.0 * radius)
}

pub data Mended {
  corners: List<Point>,
  // The distance within which detail was too small to see.
  limit: F64,
  // How far the flaws may have thrown off the outline's measurements, as a share of its perimeter.
  // It's 0 if nothing had to move.
  blur: F64,
}

// Moves the corners of each flaw onto the straight line that bridges it. Every other corner stays
// exactly where it is.
pub fn mend(corners: [Point]) -> Mended {
  claim result.corners.size == corners.size

  limit = flaw_limit(corners)
  var mended = copy corners
  spots = spots_in(corners, limit)
  for k, spot in spots {
    (before, after) = (spots[(k + spots.size - 1) % spots.size], spots[(k + 1) % spots.size])
    is_alone = not before.runs_on and not spot.runs_on
    if is_alone or doubles_back(before, spot) or doubles_back(spot, after) {
      straighten(edit mended, spot)
    }
  }

  if mended == corners { return Mended { corners: mended, limit, blur: 0.0 } }

  // A measurement has two ends, and each may be out by the size of a flaw.
  var largest = 0.0
  for k, corner in corners { largest = max(largest, length_of(corner - mended[k])) }
  blur = min(2.0 * largest, limit) / perimeter_of(mended)
  Mended { corners: mended, limit, blur }
}

// Has the corners at the positions from `first` up to `end`, which wrap round the outline.
// `turning` adds up their turns, left and right alike. `runs_on` says that the edge to the next
// spot is within the limit too.
data Spot { first: Int, end: Int, turning: F64, runs_on: Bool }

// A knot can lie across two spots, but no more.
fn doubles_back(spot: Spot, next: Spot) -> Bool {
  spot.runs_on and spot.turning + next.turning > pi + 1e-6
}

fn spots_in(corners: [Point], limit: F64) -> List<Spot> {
  count = corners.size
  sides = sides_of(corners)
  lengths = sides.map(length_of)
  perimeter = lengths.sum()
  if perimeter == 0.0 { return [] }

  // Beginning after the longest edge gives a copy the same spots, wherever its list begins.
  longest = lengths.find_max_by(length => (length / perimeter / negligible).round())
    else panic("an outline has an edge")
  (start, lap_end) = (longest + 1, longest + 1 + count)

  // The last spot also takes any corners that are back within the limit of the first, so that the
  // seam doesn't leave a short step.
  var last_start = lap_end - 1
  while last_start > start
      and length_of(corners[last_start % count] - corners[start % count]) <= limit {
    last_start -= 1
  }

  var spots = List<Spot>(), first = start, turning = 0.0
  var direction = sides[longest] / lengths[longest]
  for position in start..lap_end {
    k = position % count
    if lengths[k] / perimeter > negligible {
      // A hairpin doesn't count in full, so that a curve with a cusp is still a curve.
      next = sides[k] / lengths[k]
      turning += min(direction.cross(next).atan2(direction.dot(next)).abs(), hairpin)
      direction = next
    }

    end = position + 1
    leaves = end <= last_start and length_of(corners[end % count] - corners[first % count]) > limit
    if leaves or end == lap_end {
      spots.push(Spot { first, end, turning, runs_on: lengths[k] <= limit })
      (first, turning) = (end, 0.0)
    }
  }

  spots
}

// Moves a spot's corners onto the line from its first corner to the next spot's. Where a long edge
// follows, they all become that first corner. On a curve, each stays as near as their order allows.
fn straighten(edit corners: [Point], spot: Spot) {
  count = corners.size
  origin = corners[spot.first % count]
  chord = corners[spot.end % count] - origin
  length = length_of(chord)
  var along = 0.0
  for position in spot.first + 1..spot.end {
    edit corner = corners[position % count]
    if spot.runs_on {
      along = ((corner - origin).dot(chord / length) / length).clamp(along, 1.0)
    }

    corner = origin + chord * along
  }
}
