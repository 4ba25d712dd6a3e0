// Checks the rules in NOTES.md that hold for every single outline.
import morph { Place, Plan, Point }
import ./measures { area, difference, distance, perimeter, reach_of }

pub fn expect_rules(from: [Point], to: [Point], found: Plan) {
  (start, finish) = (found.at(0.0), found.at(1.0))
  expect_one_lap(from, found.matches.map(each => each.from), start, false)
  expect_one_lap(to, found.matches.map(each => each.to), finish, found.is_reversed)
  expect found.size() <= from.size + to.size

  // Rounding grows with the size of the shapes, and with their distance from the origin.
  size = perimeter(from) + perimeter(to)
  rounding =
    1e-12 * (size + distance(from[0], Point.zero()) + distance(to[0], Point.zero())) + 1e-320
  for fraction in [0.0, 0.1, 0.5, 0.9, 1.0] {
    frame = found.at(fraction)
    expect frame.size == found.size()
    blended = (1.0 - fraction) * perimeter(from) + fraction * perimeter(to)
    expect perimeter(frame) <= blended + rounding
    if size == 0.0 { continue }

    (excess, slack) = (excess_of(frame, start, finish), 1e-9 + rounding / size)
    expect excess.reach <= slack or excess.area <= slack

    // A frame is only made smaller to keep it from swelling, and no further than that takes.
    if perimeter(frame) < blended - rounding {
      expect excess.reach >= -slack and excess.area >= -slack
    }
  }

  // The exact frames at the ends are where the blended ones lead.
  travel = size + distance(from[0], to[0])
  expect difference(found.at(1e-9), start) <= 1e-6 * travel + rounding
  expect difference(found.at(1.0 - 1e-9), finish) <= 1e-6 * travel + rounding
}

// Checks one side of a plan against the frame at that end.
pub fn expect_one_lap(corners: [Point], places: [Place], frame: [Point], is_reversed: Bool) {
  step = if is_reversed { corners.size - 1 } else { 1 }
  expect places.count(place => place is :corner(_)) == corners.size
  for k, place in places {
    (last_corner, along) = progress(place)
    match places[(k + 1) % places.size] {
      :corner(next) => expect next == (last_corner + step) % corners.size
      :between(before, after, next_along) => {
        expect before == last_corner and after == (before + step) % corners.size
        expect along <= next_along <= 1.0
      }
    }

    match place {
      :corner(index) => expect frame[k] == corners[index]
      :between(before, after, _) => expect_on_edge(frame[k], corners[before], corners[after], along)
    }
  }
}

fn expect_on_edge(vertex: Point, start: Point, end: Point, along: F64) {
  length = distance(start, end)
  rounding = 1e-14 * (length + distance(start, Point.zero())) + 1e-320
  expect distance(start, vertex).is_near(along * length, rounding)
  expect distance(vertex, end).is_near((1.0 - along) * length, rounding)
}

fn progress(place: Place) -> (Int, F64) {
  match place {
    :corner(index) => (index, 0.0)
    :between(before, _, along) => (before, along)
  }
}

// How far a frame reaches beyond 1.1 times the farther-reaching end, and how much more area it has
// than the smaller end. The unit is the ends' perimeters together, so that nothing overflows.
data Excess { reach: F64, area: F64 }

fn excess_of(frame: [Point], start: [Point], finish: [Point]) -> Excess {
  unit = perimeter(start) + perimeter(finish)
  (own, first, last) = (in_units(frame, unit), in_units(start, unit), in_units(finish, unit))

  // Ends with no area on balance don't show which side is the inside.
  both = area(first) + area(last)
  sign = if (if both.abs() > 1e-9 { both } else { area(own) }) < 0.0 { -1.0 } else { 1.0 }
  Excess {
    reach: reach_of(own) - 1.1 * max(reach_of(first), reach_of(last)),
    area: sign * area(own) - min(sign * area(first), sign * area(last)),
  }
}

fn in_units(corners: [Point], unit: F64) -> List<Point> {
  corners.map(corner => (corner - corners[0]) / unit)
}

pub fn expect_no_jump(found: Plan) {
  size = perimeter(found.at(0.0)) + perimeter(found.at(1.0))
  expect_no_jump_in(size, fraction => found.at(fraction))
}

// Closes in on the fastest moment of each tenth of the morph, where a jump would be.
pub fn expect_no_jump_in(size: F64, frame_at: fn(F64) -> List<Point>) {
  for tenth in 0..10 {
    var early = F64(tenth) / 10.0, late = F64(tenth + 1) / 10.0
    var before = frame_at(early), after = frame_at(late)
    stride = difference(before, after)
    for _ in 0..24 {
      middle = (early + late) / 2.0
      frame = frame_at(middle)
      if difference(before, frame) > difference(frame, after) {
        (late, after) = (middle, frame)
      } else {
        (early, before) = (middle, frame)
      }
    }

    expect difference(before, after) <= 1e-5 * (size + stride)
  }
}
