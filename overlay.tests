import ./tests/helpers/outlines { points, turned }

fn closed(corners: [Point]) -> List<Point> { corners + [corners[0]] }

fn diamond() -> List<Point> { points([(1, 0), (0, 1), (-1, 0), (0, -1)]) }

test "a copy is moved, scaled and turned to fit, and its corners are paired" {
  copied = turned(diamond(), 2.0).map(corner => corner * 1.02 + 0.03)
  found = overlay(closed(diamond()), closed(copied), 0.05) else panic("it's a copy")
  expect found.turn.is_near(2.0, 1e-12) and found.misfit < 1e-12
  expect found.pairs == List.filled_by(4, k => Pair { from: k, to: k })
}

test "a corner with no partner has to be within the limit of an edge" {
  (bulge, fits) = each((0.0, true), (0.04, true), (0.09, false))
  extra = vec2(1.0, 1.0) * (0.5 + bulge / F64(2.0).sqrt())
  found = overlay(closed(diamond()), closed(diamond()[..1] + [extra] + diamond()[1..]), 0.05)
  expect (found is not none) == fits
  if found is some(fit) { expect fit.pairs.map(pair => pair.to) == [0, 2, 3, 4] }
}

test "outlines that lie on each other must also go round in step" {
  backward = diamond()[..1] + diamond()[1..].reversed()
  expect overlay(closed(diamond()), closed(backward), 0.05) is none
}
