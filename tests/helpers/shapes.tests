// Whole shapes that the tests share.
import morph { Point }
import random { Rng }
import vectors { vec2 }
import ./measures { depth_in, wire_center }
import ./outlines {
  Sketch, blob, box, direction, horseshoe, outline_of, points, polygon, star, turned,
}

pub type Shape = List<List<Point>>

pub fn washer() -> Shape { [box(2, 2, 22, 22), box(8, 8, 16, 16)] }

pub fn zero() -> Shape { [box(5, 0, 19, 24), box(8, 3, 16, 21)] }

pub fn six() -> Shape {
  [
    points([(5, 0), (19, 0), (19, 3), (8, 3), (8, 10), (19, 10), (19, 24), (5, 24)]),
    box(8, 13, 16, 21),
  ]
}

pub fn eight() -> Shape { [box(5, 0, 19, 24), box(8, 3, 16, 10), box(8, 14, 16, 21)] }

pub fn relisted_eight() -> Shape { [0, 2, 1].map(k => eight()[k]) }

pub fn cross_icon() -> Shape {
  [points([(5, 4), (20, 19), (19, 20), (4, 5)]), points([(19, 4), (20, 5), (5, 20), (4, 19)])]
}

// One hole winds round another, and a third has a part in it.
pub fn ornament() -> Shape {
  [
    points([(0, 0), (40, 0), (40, 12), (14, 12), (14, 30), (0, 30)]),
    horseshoe(4.6).map(p => p * 5.0 + vec2(7.0, 22.0)),
    star(5).map(p => p * 2.0 + vec2(7.0, 22.0)),
    box(20, 1, 39, 11),
    box(22, 2, 26, 6),
  ]
}

pub fn drilled_bar() -> Shape {
  [box(0, 0, 50, 5)] + List.filled_by(5, k => polygon(8).map(p => p + vec2(F64(10 * k + 5), 2.5)))
}

pub fn drilled_horseshoe() -> Shape {
  centers = List.filled_by(5, k => direction(0.92 * F64(k - 2) - 1.57) * 9.9)
  [horseshoe(4.6).map(p => p * 12.0)] + centers.map(center => polygon(8).map(p => p + center))
}

pub fn scaled(shape: Shape, scale: F64, shift: F64 = 0.0) -> Shape {
  shape.map(corners => corners.map(corner => corner * scale + vec2(shift, 0.0)))
}

// The first sketch is large enough that it often holds the second, and may be in a box itself.
// The second is clear of every line through two points of the grid.
pub fn tangle_of(sketches: [Sketch; 2], is_boxed: Bool) -> Shape {
  (large, small) = (outline_of(sketches[0]), outline_of(sketches[1]))
  shape: Shape = [large, small.map(p => p * 0.0002 + vec2(0.37, 0.53))]
  if is_boxed { shape + [box(-4, -4, 4, 4)] } else { shape }
}

pub fn drawn_shape(edit rng: Rng) -> Shape {
  var shape: Shape = []
  for k in 0..1 + rng.below(2) {
    part = blob(3 + rng.below(8), u64(rng.below(1 << 40))).map(p => (p + vec2(F64(k), 0.0)) * 24.0)
    first_hole = shape.size
    add_held(edit shape, part, rng.below(8), edit rng)
    for hole in copy shape[first_hole..] { add_held(edit shape, hole, rng.below(3), edit rng) }
    shape.push(if rng.below(2) == 0 { part.reversed() } else { part })
  }

  rng.shuffle(edit shape)
  shape
}

// Adds outlines that can be seen whole from their centers, inside a holder and often all but
// touching something.
fn add_held(edit shape: Shape, holder: [Point], tries: Int, edit rng: Rng) {
  var held: Shape = []
  for _ in 0..tries {
    center = holder[rng.below(holder.size)].mix(wire_center(holder), rng.float())
    gap = ([depth_in(holder, center)] + held.map(other => -depth_in(other, center))).min()
      else panic("there's a holder")
    if gap < 0.05 { continue }
    kind = [polygon(3), polygon(8), star(4), box(-4, -1, 4, 1).map(p => p / 4.2)][rng.below(4)]
    size = gap * [0.5, 0.999][rng.below(2)]
    held.push(turned(kind, 7.0 * rng.float()).map(p => center + p * size))
  }

  shape += held
}
