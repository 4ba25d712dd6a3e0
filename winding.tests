import ./tests/helpers/outlines { blob, points, polygon, turned }

test "the winding is found at any scale" {
  scale = each(1e-300, 1.0, 1e280)
  corners = polygon(5).map(corner => corner * scale)
  expect winding_of(corners) == :counterclockwise
  expect winding_of(corners.reversed()) == :clockwise
}

test "a point, a line and an even figure of eight have no winding" {
  expect winding_of(points([(1, 1)])) is none
  expect winding_of(points([(0, 0), (1, 2), (3, 6)])) is none
  expect winding_of(points([(0, 0), (1, 1), (1, 0), (0, 1)])) is none
}

test "an outline that's clear of itself runs round its ink as it's drawn" (seed: u64, angle: u8) {
  squashed = blob(3 + Size(seed % 12), seed).map(p => Point { ..p, y: p.y / 1000.0 })
  corners = turned(squashed, F64(angle)).map(p => p * [1e-300, 1.0, 1e279][Size(seed % 3)])
  expect winding_of_ink(corners) == :counterclockwise
  expect winding_of_ink(corners.reversed()) == :clockwise
}

test "a coil counts once, however many turns it has" {
  coil = List.filled_by(4000, k => polygon(4)[3 - k % 4])
  expect winding_of_ink(points([(1, 0), (20, 0), (20, 20)]) + coil) == :counterclockwise
}

test "a line and an even figure of eight show no direction" {
  corners = each(points([(0, 0), (1, 2), (3, 6)]), points([(0, 0), (1, 1), (1, 0), (0, 1)]))
  expect winding_of_ink(turned(corners, F64(each(0..7)))) is none
}

test "a small lobe isn't missed beside a long, thin one" {
  // Each lobe has an area of 5,000.
  corners = points([(0, 0), (-10_000, 1), (-10_000, 0), (100, 0), (0, -100)])
  expect winding_of_ink(turned(corners, F64(each(0..60)) / 10.0)) is none
}
