// Mends the flaws in an outline, which are the stray corners, back-steps and knots that are too
// small to see. A flaw can turn as far as a whole shape does, and can be as long as a real edge, so
// the outlines are matched and blended as mended.
//
// The corners are gathered into *spots*. Each has the corners that stay within the limit of its
// first. A spot is a flaw, unless it's part of a curve that goes on without doubling back.
//
// Mending a narrow part can make its sides cross, so it may be tried again with a finer limit.
import math { pi, tau }
import ./crossing { touches_itself }
import ./geometry {
  Balance, Point, balance, length_of, negligible, perimeter_of, reach_of, sides_of,
}
import ./hairpins { hairpin }
import ./outline { Outline }
import ./winding { Winding }

// A flaw stays within a thousandth of the perimeter of one place, so it's up to two across. The
// rest is slack, which also keeps the edges of any regular polygon from tying with the limit.
pub const flaw_share = 0.0021

// Jitter or fine teeth can make a perimeter so long that its share would be easy to see.
const share_of_width = 0.05

// Each has a quarter of the limit before it, so the last has a four-thousandth of the first.
const finer_mendings = 6

// Returns an outline with its flaws mended, and the blur that they leave. If it would have a loop,
// it's mended more finely or not at all, where that leaves it clear of itself.
pub fn mended_outline(take corners: List<Point>, winding: Winding) -> (Outline, F64) {
  claim result.0.size() == corners.size

  mended = mend(corners)
  var outline = Outline.new(mended.corners, winding, mended.limit)
  if mended.blur > 0.0 { outline = outline.mended_from(corners) }
  if outline.total_turn == winding.sign() * tau { return (outline, mended.blur) }
  if untangled(corners, winding) is some(as_drawn) { return (as_drawn, 0.0) }

  var limit = mended.limit, blur = mended.blur
  for _ in 0..finer_mendings {
    if blur == 0.0 { break }
    finer = mend(corners, limit / 4.0)
    if untangled(finer.corners, winding) is some(clear) {
      return (clear.mended_from(corners), finer.blur)
    }

    (limit, blur) = (finer.limit, finer.blur)
  }

  (outline, mended.blur)
}

// Returns the outline with these corners, or none unless it's clear of itself.
fn untangled(corners: [Point], winding: Winding) -> Outline? {
  claim if result is some(outline) { outline.size() == corners.size }

  // A real loop shows in the turns, which spares a sweep.
  outline = Outline.new(corners, winding)
  if outline.total_turn == winding.sign() * tau and not touches_itself(corners) {
    outline
  } else {
    none
  }
}

// Returns the distance within which detail is too small to see.
fn flaw_limit(corners: [Point]) -> F64 {
  Balance { center, perimeter } = balance(corners)
  min(flaw_share * perimeter, share_of_width * 2.0 * reach_of(corners, center))
}

pub data Mended {
  corners: List<Point>,
  // The distance within which detail was too small to see.
  limit: F64,
  // How far the flaws may have thrown off the outline's measurements, as a share of its perimeter.
  // It's 0 if nothing had to move.
  blur: F64,
}

// Moves the corners of each flaw onto the straight line that bridges it. Every other corner stays
// exactly where it is. `most` lowers the limit.
pub fn mend(corners: [Point], most: F64 = F64.infinity()) -> Mended {
  // No corner moves beyond the limit, which is at most the README's. It's NaN if a corner is.
  claim stay_within(result.corners, corners, result.limit)
  claim not (result.limit > 0.0021 * balance(corners).perimeter)

  limit = min(flaw_limit(corners), most)
  var mended = copy corners
  spots = spots_in(corners, limit)
  for k, spot in spots {
    (before, after) = (spots[(k + spots.size - 1) % spots.size], spots[(k + 1) % spots.size])
    is_alone = not before.runs_on and not spot.runs_on
    if is_alone or doubles_back(before, spot) or doubles_back(spot, after) {
      straighten(edit mended, corners, spot, limit)
    }
  }

  if mended == corners { return Mended { corners: mended, limit, blur: 0.0 } }

  // A measurement has two ends, and each may be out by the size of a flaw.
  var largest = 0.0
  for k, corner in corners { largest = max(largest, length_of(corner - mended[k])) }
  blur = min(2.0 * largest, limit) / perimeter_of(mended)
  Mended { corners: mended, limit, blur }
}

// Has the corners at the positions from `first` up to `end`, which wrap round the outline.
// `turning` adds up their turns, left and right alike. `runs_on` says that the edge to the next
// spot is within the limit too. Any corners from `tail` on are near the next spot's first instead.
data Spot { first: Int, tail: Int, end: Int, turning: F64, runs_on: Bool }

// Returns the position of the corner that one of the spot's corners is within the limit of.
fn Spot.anchor(self, position: Int) -> Int {
  if position < @tail { @first } else { @end }
}

fn are_near(a: Point, b: Point, limit: F64) -> Bool { length_of(a - b) <= limit }

// A knot can lie across two spots, but no more.
fn doubles_back(spot: Spot, next: Spot) -> Bool {
  spot.runs_on and spot.turning + next.turning > pi + 1e-6
}

fn spots_in(corners: [Point], limit: F64) -> List<Spot> {
  claim every spot in result { is_anchored(spot, corners, limit) }

  count = corners.size
  sides = sides_of(corners)
  lengths = sides.map(length_of)
  perimeter = lengths.sum()
  if perimeter == 0.0 { return [] }

  // Beginning after the longest edge gives a copy the same spots, wherever its list begins.
  longest = lengths.find_max_by(length => (length / perimeter / negligible).round())
    else panic("an outline has an edge")
  (start, lap_end) = (longest + 1, longest + 1 + count)

  // The last spot also takes any corners that are back within the limit of the first, so that the
  // seam doesn't leave a short step.
  var last_start = lap_end - 1
  while last_start > start
      and are_near(corners[last_start % count], corners[lap_end % count], limit) {
    invariant every position in last_start + 1..lap_end {
      is_within(corners[position % count], corners[lap_end % count], limit)
    }

    last_start -= 1
  }

  var spots = List<Spot>(), first = start, turning = 0.0
  var direction = sides[longest] / lengths[longest]
  for position in start..lap_end {
    invariant 0 <= first <= position and every spot in spots { is_anchored(spot, corners, limit) }
    invariant every passed in first + 1..=min(position, last_start) {
      is_within(corners[passed % count], corners[first % count], limit)
    }

    k = position % count
    if lengths[k] / perimeter > negligible {
      // A hairpin doesn't count in full, so that a curve with a cusp is still a curve.
      next = sides[k] / lengths[k]
      turning += min(direction.cross(next).atan2(direction.dot(next)).abs(), hairpin)
      direction = next
    }

    end = position + 1
    leaves = end <= last_start and not are_near(corners[end % count], corners[first % count], limit)
    if leaves or end == lap_end {
      spots.push(Spot { first, tail: last_start + 1, end, turning, runs_on: lengths[k] <= limit })
      (first, turning) = (end, 0.0)
    }
  }

  spots
}

// Moves a spot's corners onto the line from its first corner to the next spot's. On a curve, each
// stays as near as their order allows. They're gathered instead if a long edge follows, or if their
// order would drag a back-step beyond the limit.
fn straighten(edit mended: [Point], corners: [Point], spot: Spot, limit: F64) {
  proved require stay_within(mended, corners, limit) and is_anchored(spot, corners, limit)
  claim stay_within(mended, corners, limit)

  if not spot.runs_on { return gather(edit mended, corners, spot, limit) }
  count = corners.size
  origin = corners[spot.first % count]
  chord = corners[spot.end % count] - origin
  length = length_of(chord)
  var along = 0.0
  for position in spot.first + 1..spot.end {
    corner = corners[position % count]
    along = ((corner - origin).dot(chord / length) / length).clamp(along, 1.0)
    moved = origin + chord * along
    if not are_near(corner, moved, limit) { return gather(edit mended, corners, spot, limit) }
    mended[position % count] = moved
  }
}

// Moves each of a spot's corners to its anchor.
fn gather(edit mended: [Point], corners: [Point], spot: Spot, limit: F64) {
  proved require stay_within(mended, corners, limit) and is_anchored(spot, corners, limit)
  claim stay_within(mended, corners, limit)

  for position in spot.first + 1..spot.end {
    mended[position % corners.size] = corners[spot.anchor(position) % corners.size]
  }
}

// Whether every corner is either untouched, or has moved no further than the limit.
spec fn stay_within(mended: [Point], corners: [Point], limit: F64) -> Bool {
  mended.size == corners.size and every k, corner in corners {
    identical(mended[k], corner) or is_within(corner, mended[k], limit)
  }
}

spec fn is_anchored(spot: Spot, corners: [Point], limit: F64) -> Bool {
  corners.size >= 1 and spot.first >= 0 and every position in spot.first + 1..spot.end {
    is_within(
      corners[position % corners.size],
      corners[spot.anchor(position) % corners.size],
      limit,
    )
  }
}

spec fn is_within(a: Point, b: Point, limit: F64) -> Bool { (a.x - b.x).hypot(a.y - b.y) <= limit }
