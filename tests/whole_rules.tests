// Tries the rules for whole shapes on awkward ones, through the calls that a user has.
import morph { Match, Options, ShapePin, plan_shapes }
import random { Rng }
import ./helpers/measures { difference, wire_center }
import ./helpers/outlines { Sketch, box, outline_of }
import ./helpers/pins { pin }
import ./helpers/shapes { Shape, drawn_shape, eight, scaled, six, tangle_of, zero }
import ./helpers/whole_checks { checked_plan, expect_each_outline }

test "outlines that repeat corners, double back and cross themselves keep their own rules" (
  from_sketches: [Sketch; 2],
  to_sketches: [Sketch; 2],
  is_boxed: [Bool; 2],
  options: Options,
) {
  (from, to) = (tangle_of(from_sketches, is_boxed[0]), tangle_of(to_sketches, is_boxed[1]))
  expect_each_outline(from, to, plan_shapes(from, to, [], options))
}

test "any outline that's left over shrinks to its center without bending" (sketch: Sketch) {
  found = plan_shapes([outline_of(sketch)], [])
  start = found.at(0.0)[0]
  expect difference(found.at(0.3)[0], start.map(p => p.mix(wire_center(start), 0.3))) < 1e-9
}

fn drawn_pin(from: Shape, to: Shape, edit rng: Rng) -> ShapePin {
  (a, b) = (rng.below(from.size), rng.below(to.size))
  pin(a, rng.below(from[a].size), b, rng.below(to[b].size))
}

fn new_index(index: Int, shape: Shape) -> Int { shape.size - 1 - index }

test "pins are kept, and the order of the pins and of the outlines changes nothing" (seed: u64) {
  var rng = random.new(seed)
  (from, to) = (drawn_shape(edit rng), drawn_shape(edit rng))
  (a, b) = (drawn_pin(from, to, edit rng), drawn_pin(from, to, edit rng))
  relisted = [b, a, b].map(each => ShapePin {
    ..each,
    from_outline: new_index(each.from_outline, from),
    to_outline: new_index(each.to_outline, to),
  })

  other = plan_shapes(from.reversed(), to.reversed(), relisted) catch _ {
    expect plan_shapes(from, to, [a, b]) fails _
    return
  }

  found = checked_plan(from, to, [a, b], 10)
  expect found.at(0.4) == other.at(0.4)
  for given in [a, b] {
    expect found.outlines.any(
      each => each.from == given.from_outline
        and each.to == given.to_outline
        and each.matches.has(Match {
          from: :corner(given.from_corner),
          to: :corner(given.to_corner),
        })
    )
  }
}

test "a 0 becomes a 6 in the same way at extreme sizes" {
  scale = F64(2.0).powi(each(-900, 900))
  found = plan_shapes(scaled(zero(), scale), scaled(six(), scale))
  for k, vertices in plan_shapes(zero(), six()).at(0.6) {
    expect difference(scaled(found.at(0.6), 1.0 / scale)[k], vertices) < 1e-6
  }
}

test "every frame is finite, however unlike the sizes and places of the ends are" {
  from = scaled(eight(), each(5e-324, 1e-200, 1.0, 4e278))
  to = each(scaled(six(), 1e-320), scaled(six(), 1.0, 1e15), scaled(six()[..1], 1.0, 1e280), [
    box(-9, -9, 9, 9),
    box(-1, -1, 1, 1).map(p => p * 1e-300),
  ])
  for found in [plan_shapes(from, to), plan_shapes(to, from)] {
    for fraction in [0.0, 5e-324, 1e-200, 0.5, 1.0 - 1e-16, 1.0] {
      expect found.at(fraction).all(vertices => vertices.all(vertex => vertex.is_finite()))
    }
  }
}
