// Checks that a shape that changes its proportions keeps its corners, through the calls that a user
// has.
import morph { Point, plan }
import ../shapes { box, distance, points }

test "a square that gets wider and shorter is a box halfway" {
  (square, wide) = (box(4, 4, 20, 20), box(1, 7, 23, 17))
  turned_back = plan(square, box(-2, 10, 26, 14)).redirected(0.5, square)
  for found in [plan(square, wide), plan(wide, square), turned_back] {
    expect found.size() == 4
    for corner in box(5, 11, 43, 37) {
      expect found.at(0.5).any(vertex => distance(vertex, corner / 2.0) < 1e-9)
    }
  }
}

fn tall_t() -> List<Point> {
  points([(5, 2), (19, 2), (19, 6), (14, 6), (14, 22), (10, 22), (10, 6), (5, 6)])
}

test "a T that gets wider and shorter matches each corner with its own" {
  wide = points([(3, 5), (21, 5), (21, 8), (14, 8), (14, 19), (10, 19), (10, 8), (3, 8)])
  for found in [plan(tall_t(), wide), plan(wide, tall_t())] {
    expect found.size() == 8 and found.matches.all(pair => pair.from == pair.to)
  }
}
