// Gives outlines flaws that are too small to see.
import math { tau }
import morph { Point }
import random { Rng }
import vectors { vec2 }
import ./measures { perimeter }
import ./outlines { direction, traced }

// `knots` has up to 12 spots with a few corners each, and `scribble` has one spot with so many that
// they're a good part of the perimeter. `jitter` shakes every corner of a close tracing.
pub type Damage = none_at_all | missed_closing | knots | scribble | traced_knots | jitter

pub fn damaged(clean: [Point], damage: Damage, edit rng: Rng) -> List<Point> {
  match damage {
    :none_at_all => clean
    :missed_closing => clean + [clean[0] + shake(edit rng)]
    :knots => knotted(clean, 1 + rng.below(12), 6, edit rng)
    :scribble => knotted(clean, 1, 500, edit rng)
    :traced_knots => knotted(traced(clean, 3000), 1 + rng.below(12), 6, edit rng)
    :jitter => traced(clean, 300 + rng.below(9000)).map(corner => corner + shake(edit rng))
  }
}

// Returns a step of up to 0.01 each way.
pub fn shake(edit rng: Rng) -> Point { vec2(rng.float() - 0.5, rng.float() - 0.5) * 0.02 }

// Puts knots in place of some corners, and on some edges. Each stays within a thousandth of the
// perimeter of its spot.
pub fn knotted(corners: [Point], count: Int, most_corners: Int, edit rng: Rng) -> List<Point> {
  spots = List.filled_by(count, _ => rng.below(2 * corners.size))
  reach = perimeter(corners) / 1000.0
  var outline = List<Point>()
  for k, corner in corners {
    on_edge = corner.mix(corners[(k + 1) % corners.size], rng.float())
    outline += if spots.has(2 * k) { knot(corner, reach, most_corners, edit rng) } else { [corner] }
    if spots.has(2 * k + 1) { outline += knot(on_edge, reach, most_corners, edit rng) }
  }

  outline
}

fn knot(spot: Point, reach: F64, most_corners: Int, edit rng: Rng) -> List<Point> {
  radius = reach * [1.0, 0.1, 1e-4][rng.below(3)]
  List.filled_by(
    1 + rng.below(most_corners),
    _ => spot + direction(tau * rng.float()) * radius * rng.float().sqrt(),
  )
}
