import ./tests/helpers/outlines { rectangle }

test "corners are timed in proportion within their steps" {
  // Each side has 12 pieces. The lap begins halfway along the first, and takes two steps.
  outline = Outline.new(rectangle(1, 1), :counterclockwise)
  course = Course.new(outline, Track.new(outline, [0], 100), 6, [12, 36])
  expect course.first == 1
  expect course.times.map(time => time.round_to(3)) == [0.5, 1.167, 1.5, 1.833]
  expect course.along(-1, 0.25).is_near(0.75, 1e-12)
  expect course.along(3, 2.0).is_near(0.5, 1e-12)
}
