import ./tests/helpers/outlines { points }

test "inserting a vertex doesn't move the center" {
  expect balance(points([(0, 0), (1, 0), (4, 0), (4, 4), (0, 4)])).center == vec2(2.0, 2.0)
}
