import vectors { vec2 }
import ./room { Scene }
import ./tests/helpers/outlines { box, polygon, thin_u }

// Returns the scale that a small disk has at each moment of its way through walls that stay still.
fn scales_along(still: [Wall], start: Point, finish: Point, is_finish_free: Bool) -> List<F64> {
  disk = Silhouette.new(polygon(12).map(p => p * 0.05))
  fit = Fit.new([Scene { own: disk, center: start, walls: still }])
  (walls, wanted) = (List.filled(49, copy still), List.filled(49, disk))
  straight = List.filled_by(49, k => start.mix(finish, F64(k) / 48.0))
  way = Journey { walls, wanted, straight, fit, is_start_free: false, is_finish_free }.best_way()
  expect is_blocked(walls, fit, straight) and not is_blocked(walls, fit, way)
  expect way[0] == start and (way[48] == straight[48]) != is_finish_free
  way.map(place => fit.scale(disk, place, still))
}

fn tenth_of(corners: [Point]) -> Wall { Wall.new(corners.map(p => p / 10.0)) }

test "the way from one arm of a U to the other goes round the bend, with room all along" {
  u = tenth_of(if each(false, true) { thin_u().reversed() } else { thin_u() })
  expect scales_along([u], vec2(0.5, 0.6), vec2(1.9, 0.6), false).all(scale => scale > 0.9)
}

test "a way whose finish is free stops short of another outline" {
  walls = [tenth_of(box(0, 0, 20, 10)), tenth_of(box(8, 1, 19, 9))]
  expect scales_along(walls, vec2(0.3, 0.5), vec2(1.3, 0.5), true).all(scale => scale > 0.8)
}
