import math { tau }
import ./tests/helpers/outlines { points, polygon, rectangle }

fn track_of(corners: [Point], fixed: [Int], detail: Size) -> Track {
  Track.new(Outline.new(corners, :counterclockwise), fixed, detail)
}

// Returns the positions of the corners that are stations on the first lap.
fn chosen(corners: [Point], fixed: [Int], detail: Size) -> List<Int> {
  outline = Outline.new(corners, :counterclockwise)
  track = Track.new(outline, fixed, detail)
  track.stations[..track.size]
    .filter(station => station.distance == outline.distance(station.next_corner))
    .map(station => station.next_corner)
}

test "long edges are cut into equal pieces" {
  track = track_of(rectangle(1, 1), [], 100)
  expect track.size == least_pieces and track.stations[0].next_corner == 2
  for k, piece in track.pieces {
    expect piece.length.is_near(1.0 / F64(least_pieces), 1e-12)
    expect piece.heading.is_near(F64(2 + k / 12) * tau / 4.0, 1e-12)
  }
}

test "the sharpest corners are chosen first, and one on a straight edge isn't needed" {
  corners = points([(0, 0), (13, 0), (100, 0), (100, 61), (47, 62), (0, 61)])
  expect chosen(corners, [0], 3) == [0, 2, 3, 5]
  expect chosen(corners, [0], 100) == [0, 2, 3, 4, 5]
}

test "a fixed corner is a station whatever the detail" {
  fixed: List<Int> = [700, 701, 1300]
  track = track_of(polygon(1000), fixed, 0)
  expect track.fixed.map(k => track.stations[k].next_corner) == fixed
}

test "the detail limits the stations, however many corners there are" {
  track = track_of(polygon(5000), [], 100)
  expect 100 < track.size <= 101 + least_pieces
  expect track.pieces[..track.size].sum(piece => piece.length).is_near(1.0, 1e-12)
}

test "a repeated corner that's fixed twice leaves a piece with no length" {
  track = track_of(points([(0, 0), (0, 0), (1, 0), (0, 1)]), [0, 1], 100)
  expect track.fixed == [0, 1] and track.pieces[0].length == 0.0
}
