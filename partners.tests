import ./tests/helpers/measures { distance }
import ./tests/helpers/outlines { Coordinate, box, points }

fn profiles(shape: [List<Point>]) -> List<Profile> {
  shape.map(corners => Profile.new(corners, axes_of(shape)))
}

test "a stem pairs with a stem, though a dot is nearer" {
  i = [box(10, 2, 14, 6), box(10, 9, 14, 22)]
  expect partners_for(profiles(i), profiles([box(10, -98, 14, -78)])) == [none, 0]
  expect partners_for(profiles(i), profiles([])) == [none, none]
}

test "a place keeps its share of a box that's stretched" {
  (wide, tall) = (box(0, 0, 40, 10), box(100, 0, 110, 20))
  (start, finish) = (Setting.new(wide, axes_of([wide])), Setting.new(tall, axes_of([tall])))
  spots = points([(4, 3), (101, 6)])
  expect distance(start.carried(start.axes.local(spots[0]), finish), finish.axes.local(spots[1]))
    < 1e-12
}

// The model tries every way to give each of the fewer a partner.
fn least_difference(fewer: [Profile], more: [Profile]) -> F64 {
  first = fewer.first() else return 0.0
  var least = F64.infinity()
  for k, partner in more {
    least = min(
      least,
      first.difference(partner) + least_difference(fewer[1..], more[..k] + more[k + 1..]),
    )
  }

  least
}

type Squares = List<(Coordinate, Coordinate, Coordinate)> where it.size <= 5

test "no other choice of as many pairs differs less" (drawn: [Squares; 2]) {
  sides =
    drawn.map(squares => profiles(squares.map(((x, y, side)) => box(x, y, x + side, y + side))))
  (from, to) = (sides[0], sides[1])
  var taken = Set<Int>(), total = 0.0
  for k, partner in partners_for(from, to) {
    chosen = partner else continue
    expect not taken.has(chosen)
    taken.add(chosen)
    total += from[k].difference(to[chosen])
  }

  expect taken.size == min(from.size, to.size)
  least = if from.size <= to.size { least_difference(from, to) } else { least_difference(to, from) }
  expect total.is_near(least, 1e-7)
}
