// Boxes of many sizes, listed in many ways.
import morph { Point }
import random { Rng }
import vectors { vec2 }
import ./outlines { points, relisted }

pub fn centered_box(size: Point) -> List<Point> {
  points([(-1, -1), (1, -1), (1, 1), (-1, 1)]).map(corner => corner.times(size / 2.0))
}

// Returns every size whose width and height are even numbers from `least` to 24.
pub fn even_sizes(least: Int) -> List<Point> {
  lengths = List.filled_by((24 - least) / 2 + 1, k => F64(least + 2 * k))
  lengths.flat_map(width => lengths.map(height => vec2(width, height)))
}

// Boxes that are about square often lie almost on each other. The others go down to hairlines.
pub fn drawn_size(is_about_square: Bool, edit rng: Rng) -> Point {
  shares = vec2(rng.float(), rng.float())
  if is_about_square {
    shares * 10.0 + 14.0
  } else {
    shares.map(share => F64(1e4).pow(share) / 10.0)
  }
}

// Lists an outline from any corner and either way round, with some corners repeated and some added
// along its edges.
pub fn listed_anyhow(corners: [Point], edit rng: Rng) -> List<Point> {
  var listed = List<Point>()
  for k, corner in corners {
    listed.push(corner)
    if rng.below(3) == 0 {
      listed.push(
        corner.mix(corners[(k + 1) % corners.size], [0.0, 0.002, 0.1, 0.5, 0.95][rng.below(5)])
      )
    }
  }

  if rng.below(2) == 0 { listed.reverse() }
  relisted(listed, rng.below(listed.size))
}
