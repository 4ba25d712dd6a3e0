// Places each held outline in its holder's frames.
import ./geometry { Point }
import ./morph { Plan }
import ./motion { Motion, Setting }
import ./partners { Couple }

// `route` has the way from the holder's center to the outline's own, at evenly spaced fractions and
// with the holder's turn taken off.
data Seat { holder: Size, route: List<Point> }

// Each list has an item for each of a frame's outlines. Only those that are held have seats.
pub type Seating { motions: List<Motion>, seats: List<Seat?> }

// The couples that share a holder have to be together, and after it.
pub fn Seating.new(couples: [Couple], plans: [Plan], take motions: List<Motion>) -> Seating {
  var seats = List<Seat?>()
  for family in couples.chunks_by(couple => couple.holder) {
    holder = family[0].holder else {
      seats.grow_by(family.size, none)
      continue
    }

    start = Setting.new(plans[holder].at(0.0), motions[holder].axes_at(0.0))
    finish = Setting.new(plans[holder].at(1.0), motions[holder].axes_at(1.0))
    for couple in family {
      seats.push(Seat { holder, route: straight_route(couple, motions[seats.size], start, finish) })
    }
  }

  Seating { motions, seats }
}

// An outline that's left over is a point at one end, and that's wherever its holder carries it.
fn straight_route(couple: Couple, own: Motion, start: Setting, finish: Setting) -> List<Point> {
  (first, last) = (start.axes.local(own.centers[0]), finish.axes.local(own.centers[1]))
  [
    (if couple.from is none { finish.carried(last, start) } else { first }) * start.axes.unit,
    (if couple.to is none { start.carried(first, finish) } else { last }) * finish.axes.unit,
  ]
}

fn point_on(route: [Point], fraction: F64) -> Point {
  time = fraction * F64(route.size - 1)
  step = min(time.floor().to_int() else panic("a fraction is finite"), route.size - 2)
  route[step] * (F64(step + 1) - time) + route[step + 1] * (time - F64(step))
}

// Returns a frame, given the one that each outline's own plan makes.
pub fn Seating.placed(self, alone: [List<Point>], fraction: F64) -> List<List<Point>> {
  var frame = List<List<Point>>(), centers = List<Point>()
  for k, vertices in alone {
    own_center = @motions[k].axes_at(fraction).center
    seat = @seats[k] else {
      frame.push(vertices)
      centers.push(own_center)
      continue
    }

    heading = @motions[seat.holder].axes_at(fraction).heading
    center = centers[seat.holder] + point_on(seat.route, fraction).rotate(heading)
    frame.push(vertices.map(vertex => center + (vertex - own_center)))
    centers.push(center)
  }

  frame
}
