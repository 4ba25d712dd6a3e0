import random
import vectors { vec2 }
import ./geometry { relative_area }
import ./tests/helpers/measures { difference, distance, limit_of, perimeter }
import ./tests/helpers/outlines { blob, direction, points, polygon, rectangle, star }
import ./winding { winding_of }

test "a stray corner joins its neighbor, and the other corners stay where they are" {
  stray = vec2(0.01, -0.01)
  expect mend(rectangle(14, 2) + [stray]).corners == [stray] + rectangle(14, 2)[1..] + [stray]
}

test "a knot on a curve is laid along it" {
  var corners = polygon(5000)
  corners.swap(100, 102)
  mended = mend(corners).corners
  expect difference(mended, corners) < 0.005
  expect mended[..80] == corners[..80] and mended[130..] == corners[130..]
  for k in 80..130 { expect mended[k].cross(mended[k + 1]) >= 0.0 }
}

test "a clean outline is left exactly as it is, however fine" {
  corners =
    each(polygon(500), polygon(5000), star(70), points([(0, 0), (0, 0), (1, 0)]), polygon(1))
  mended = mend(corners)
  expect mended.corners == corners and mended.blur == 0.0
}

// The loop has 40 edges, and sits on the bottom of a square whose perimeter is 1000.
fn looped_square(radius: F64) -> List<Point> {
  ring =
    List.filled_by(41, k => vec2(100.0, radius) + direction(tau * (F64(k) / 40.0 - 0.25)) * radius)
  rectangle(250, 250)[..1] + ring + rectangle(250, 250)[1..]
}

test "a loop within a thousandth of the perimeter of one spot is a flaw, and a larger one isn't" {
  expect mend(looped_square(1.0)).corners[1..42]
    .all(corner => distance(corner, vec2(100.0, 0.0)) < 1e-9)
  expect mend(looped_square(2.5)).corners == looped_square(2.5)
}

test "teeth that are easy to see aren't flaws, however long they make the perimeter" {
  expect mend(star(2000)).corners == star(2000)
}

fn expect_within_limit(corners: [Point]) {
  mended = mend(corners)
  expect mended.limit.is_near(limit_of(corners), 1e-9 * mended.limit)
  expect difference(mended.corners, corners) <= mended.limit
}

test "a back-step on a curve isn't dragged forward by more than the limit" {
  // The limit is ten and a half edges, so a spot begins at every eleventh corner.
  arc = polygon(5000)[..4950]
  corners = arc[..=110] + [arc[119], arc[101]] + arc[111..]
  expect_within_limit(corners)
  mended = mend(corners).corners
  for k in 80..140 { expect mended[k].cross(mended[k + 1]) >= 0.0 }
}

test "no corner of a shaky curve is moved beyond the limit" (shake: u8, extra: u8, seed: u64) {
  var rng = random.new(seed)
  reach = F64(shake) / 20_000.0
  expect_within_limit(
    polygon(400 + 8 * Size(extra)).map(p => p + direction(tau * rng.float()) * reach * rng.float())
  )
}

test "neither a knot nor its mending gives a thin outline a loop, or hides its direction" (
  seed: u64,
) {
  set_time_limit(120s)
  var rng = random.new(seed)
  for _ in 0..300 {
    stretch = vec2(10.0 + 90.0 * rng.float(), 1.0)
    clean = blob(4 + rng.below(11), u64(rng.below(1 << 40))).map(corner => corner.times(stretch))

    // The knot is too small to change the area by more than a fifth.
    reach = perimeter(clean) * min(0.001, relative_area(clean) / 5.0)
    var knotted = copy clean[1..]
    for _ in 0..3 {
      knotted.push(clean[0] + direction(tau * rng.float()) * reach * rng.float())
    }

    expect winding_of(knotted) == :counterclockwise
    expect mended_outline(knotted, :counterclockwise).0.total_turn == tau
  }
}
