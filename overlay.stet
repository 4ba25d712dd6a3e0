// Lays one outline over another, to see whether the two are the same shape.
import vectors { vec2 }
import ./geometry { Point, nearest_on }

// A fit seldom takes more than two or three rounds to settle.
const most_rounds = 5

// The indexes of two corners that lie on each other.
pub data Pair { from: Int, to: Int }

// `misfit` is the typical distance between the outlines, once the first has made the turn.
// `unpaired` counts the corners that lie on no corner of the other outline.
pub data Overlay { turn: F64, misfit: F64, pairs: List<Pair>, unpaired: Int }

// Unlike shapes can be within the limit of each other, but few of their corners then coincide.
pub fn Overlay.pairs_most_corners(self) -> Bool { @pairs.size > 2 * @unpaired }

// Moves, scales and turns `from` to fit `to`, and returns none unless that leaves them within
// `limit` of each other all the way round. Both are about the same size, are centered on the
// origin, and end with their first corner again. Those first corners are laid on each other.
pub fn overlay(from: [Point], to: [Point], limit: F64) -> Overlay? {
  // Passing a corner by itself counts as a gap of half the limit, so that closer corners are
  // paired.
  toll = limit * limit / 4.0

  // The first corners only give a rough turn. Each walk leads to a better fit, and so to a better
  // walk.
  var spin = ratio(from[0], to[0]).normalize_or_zero()
  var placed = from.map(corner => corner.rotate(spin))
  for round in 1..=most_rounds {
    // The fit is still rough, so a gap may be twice the limit.
    Walked { links, pairs, .. } = try walk_together(placed, to, 2.0 * limit, toll)
    transform = fit(links)
    spin = spin.rotate(transform.spin)
    if round < most_rounds and placed.any(p => (transform.of(p) - p).length() > limit / 10.0) {
      placed = placed.map(corner => transform.of(corner))
      continue
    }

    squares = links.map(link => (transform.of(link.from) - link.to).length_squared())
    if not squares.all(square => square <= limit * limit) { break }
    unpaired = links.size - pairs.size
    misfit = ((squares.sum() + toll * F64(unpaired)) / F64(links.size)).sqrt()
    return Overlay { turn: spin.y.atan2(spin.x), misfit, pairs, unpaired }
  }

  none
}

// Multiplying by `spin`, as a complex number, both turns and scales.
data Transform { spin: Point, shift: Point }

fn Transform.of(self, point: Point) -> Point { point.rotate(@spin) + @shift }

// Returns a multiple of the spin that takes one point to the other.
fn ratio(from: Point, to: Point) -> Point { vec2(from.dot(to), from.cross(to)) }

// A place on each outline, which the walk is at together, and the last corners that it passed.
pub data Link { from: Point, to: Point, passed: Pair }

// Returns the transform that brings the links' ends closest, by least squares.
fn fit(links: [Link]) -> Transform {
  var from_mean = Point.zero(), to_mean = Point.zero()
  for link in links {
    from_mean += link.from / F64(links.size)
    to_mean += link.to / F64(links.size)
  }

  var spin = Point.zero(), spread = 0.0
  for link in links {
    spin += ratio(link.from - from_mean, link.to - to_mean)
    spread += (link.from - from_mean).length_squared()
  }

  Transform { spin: spin / spread, shift: to_mean - from_mean.rotate(spin / spread) }
}

pub data Walked { links: List<Link>, pairs: List<Pair>, cost: F64 }

// The cheapest way found to have passed a corner of each outline, and the cell before it.
data Cell { at: Pair, cost: F64, previous: Size }

// Walks round both outlines with the least sum of squared gaps, by dynamic programming. Each step
// passes a corner of one or of both. Passing one by itself costs `toll`, and no gap may be over
// `limit`.
pub fn walk_together(from: [Point], to: [Point], limit: F64, toll: F64) -> Walked? {
  var cells: List<Cell> = [Cell { at: Pair { from: 0, to: 0 }, cost: 0.0, previous: 0 }]

  // Only the cells that can be reached are kept, in order. `above` is the first that can still lead
  // anywhere from the row before.
  var above: Size = 0
  for i in 0..from.size - 1 {
    row: Size = if i == 0 { 0 } else { cells.size }
    if i > 0 and above == row { return none }
    for j in max(cells[above].at.to, Int(i == 0))..to.size - 1 {
      at = Pair { from: i, to: j }
      while above < row and cells[above].at.to < j - 1 { above += 1 }
      var best = Cell { at, cost: F64.infinity(), previous: 0 }
      for previous in [above, above + 1, cells.size - 1] {
        before = cells.get(previous) else continue
        if not (0 <= i - before.at.from <= 1 and 0 <= j - before.at.to <= 1) { continue }
        link = link_for(before.at, at, from, to)
        square = (link.to - link.from).length_squared()
        cost = before.cost + square + if is_paired(before.at, at) { 0.0 } else { toll }
        if square <= limit * limit and cost < best.cost { best = Cell { at, cost, previous } }
      }

      if best.cost.is_finite() { cells.push(best) } else if above == row { break }
    }

    above = row
  }

  if cells[cells.size - 1].at != Pair { from: from.size - 2, to: to.size - 2 } { return none }
  trace_back(cells, from, to)
}

fn trace_back(cells: [Cell], from: [Point], to: [Point]) -> Walked {
  var links = List<Link>(), pairs = List<Pair>(), cell = cells[cells.size - 1]
  while cell.at != cells[0].at {
    before = cells[cell.previous]
    links.push(link_for(before.at, cell.at, from, to))
    if is_paired(before.at, cell.at) { pairs.push(cell.at) }
    cell = before
  }

  links.push(Link { from: from[0], to: to[0], passed: cell.at })
  pairs.push(cell.at)
  Walked { links, pairs: pairs.reversed(), cost: cells[cells.size - 1].cost }
}

fn is_paired(before: Pair, at: Pair) -> Bool { before.from < at.from and before.to < at.to }

// A corner that's passed by itself is linked to the edge that the other outline is on.
fn link_for(before: Pair, at: Pair, from: [Point], to: [Point]) -> Link {
  (a, b) = (from[at.from], to[at.to])
  Link {
    from: if before.from < at.from { a } else { nearest_on(a, from[at.from + 1], b) },
    to: if before.to < at.to { b } else { nearest_on(b, to[at.to + 1], a) },
    passed: at,
  }
}
