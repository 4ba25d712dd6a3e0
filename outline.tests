import vectors { vec2 }
import ./tests/helpers/outlines { points, rectangle }

fn degrees(corners: [Point], winding: Winding = :counterclockwise) -> List<F64> {
  outline = Outline.new(corners, winding)
  List.filled_by(corners.size + 1, k => outline.heading(k).to_degrees().round())
}

test "distances and headings carry on past either end of a lap" {
  outline = Outline.new(rectangle(3, 1), :counterclockwise)
  expect outline.perimeter == 8.0
  expect [-1, 0, 1, 2, 5].map(k => outline.distance(k)) == [-0.125, 0.0, 0.375, 0.5, 1.375]
  expect [-1, 0, 3, 5].map(k => outline.heading(k).to_degrees().round())
    == [-90.0, 0.0, 270.0, 450.0]
  expect outline.corner(-1) == vec2(0.0, 1.0)
}

test "a distance leads to the first corner that's as far round, on any lap" {
  outline = Outline.new(points([(0, 0), (1, 0), (1, 0), (1, 1), (0, 1)]), :counterclockwise)
  expect [-0.3, 0.0, 0.25, 0.3, 0.9, 1.25].map(d => outline.position_at(d)) == [-1, 0, 1, 3, 5, 6]
}

test "a repeated corner heads halfway between its neighbors" {
  expect degrees(points([(0, 0), (0, 0), (1, 0), (1, 1), (1, 1), (0, 1)]))
    == [-45.0, 0.0, 90.0, 135.0, 180.0, 270.0, 315.0]
}

test "a closing corner that misses by a rounding error adds no loop" {
  corners = rectangle(1, 1) + [vec2(1e-16, -1e-17)]
  expect degrees(corners) == [0.0, 90.0, 180.0, 270.0, 315.0, 360.0]
}

test "a line turns the way that it's told to" {
  line = points([(0, 0), (1, 0)])
  expect degrees(line) == [0.0, 180.0, 360.0]
  expect degrees(line, :clockwise) == [0.0, -180.0, -360.0]
}

test "a spike turns with the outline, and a slit turns against it" {
  corners =
    points([(0, 0), (2, 0), (2, -1), (2, 0), (4, 0), (4, 4), (2, 4), (2, 3), (2, 4), (0, 4)])
  expect degrees(corners) == [0.0, -90.0, 90.0, 0.0, 90.0, 180.0, 270.0, 90.0, 180.0, 270.0, 360.0]
}

test "a hairpin whose sides cross is a loop only if the loop is wide enough to see" {
  // The slit's sides swap over, so that its mouth is -1 wide.
  corners = points([(0, 0), (100, 0), (100, 100), (50, 100), (50, 50), (51, 100), (0, 100)])
  laps = [0.5, 2.0].map(unseen => Outline.new(corners, :counterclockwise, unseen).total_turn / tau)
  expect laps == [2.0, 1.0]
}
