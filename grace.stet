// Eases a held outline into a plan that starts from another's frame.
//
// In a listed shape, an outline is clear of all its walls. In a frame it may *clash* with one, by
// touching it or being on its wrong side. It still has to start at its full size, so that wall
// gives way, but only while the outline's *grace* lasts.
import ./geometry { mix }
import ./motion { Motion }
import ./wall { Wall }

// Grace has worn off by this fraction of the change.
const period = 0.25

// Below this share of its holder's reach, an outline can't be seen, and it may be only rounding
// that keeps it clear of a wall.
const speck = 1e-6

pub fn starts_as_speck(own: Motion, holder: Motion) -> Bool {
  own.reaches[0] <= speck * max(holder.reaches[0], holder.reaches[1])
}

// Returns the indexes of the walls that an outline clashes with. The first wall is its holder.
pub fn clashes_of(own: Wall, walls: [Wall], is_speck: Bool) -> Set<Int> {
  var clashes = Set<Int>()
  for k, other in walls {
    is_misplaced = other.surrounds(own.ring[0]) != (k == 0) or own.surrounds(other.ring[0])
    if is_speck or is_misplaced or other.touches(own) { clashes.add(k) }
  }

  clashes
}

// Returns the grace that's left at a fraction, from 1 down to 0. It doesn't cover what the outline
// has grown since the start, so a point that's beyond a wall stays a point until it's through.
pub fn grace_at(own: Motion, fraction: F64) -> F64 {
  max(1.0 - fraction / period, 0.0) * share_from_start(own, fraction)
}

// Returns the largest scale for a speck that's *buried*, which is to start inside an outline that's
// placed after it. It doesn't grow until that one's grace is over, and then grows at an even rate.
pub fn buried_scale(own: Motion, fraction: F64) -> F64 {
  grown = if fraction > period { (fraction - period) / (1.0 - period) / fraction } else { 0.0 }
  mix(grown, 1.0, share_from_start(own, fraction))
}

// Returns how much of an outline's blended size comes from its start.
fn share_from_start(own: Motion, fraction: F64) -> F64 {
  (leaving, coming) = (own.reaches[0] * (1.0 - fraction), own.reaches[1] * fraction)
  if coming == 0.0 { 1.0 } else { leaving / (leaving + coming) }
}
