// Chooses the route that a held outline's center takes through its holder. It goes straight, unless
// a rehearsal shows that it would be short of room.
//
// Nothing that's promised rests on this, since every frame is fitted exactly. A good route just
// spares an outline from being made smaller. So the rehearsal can use few frames and few vertices.
import ./detour { Journey, is_blocked }
import ./geometry { Point, negligible, reach_of }
import ./grace { grace_at }
import ./morph { Plan }
import ./motion { Axes, Motion, Setting }
import ./outline { Outline }
import ./partners { Couple }
import ./room { Fit, Scene }
import ./silhouette { Silhouette }
import ./track { telling_corners }
import ./wall { Wall }

const steps = 48
const detail = 48

// A scale this near to 1 may only be short of it by rounding.
pub const full_size = 1.0 - 1e-6

// An outline that has to move looks for this many times the room that it needs, so that it doesn't
// hug a wall. A small one looks for this share of its holder's reach, so that it doesn't graze one
// between two steps.
const margin = 1.25
const berth = 0.1

// Has the way from the holder's center to the outline's own, at evenly spaced fractions and with
// the holder's turn taken off.
pub type Route { offsets: List<Point> }

// An outline that's left over is a point at one end, and that's wherever its holder carries it.
pub fn Route.straight(couple: Couple, own: Motion, start: Setting, finish: Setting) -> Route {
  (first, last) = (start.axes.local(own.centers[0]), finish.axes.local(own.centers[1]))
  from = if couple.from is none { finish.carried(last, start) } else { first }
  to = if couple.to is none { start.carried(first, finish) } else { last }
  Route { offsets: [from * start.axes.unit, to * finish.axes.unit] }
}

// Returns the straight route of an outline that has a partner.
pub fn Route.of_pair(own: Motion, holder: Motion) -> Route {
  ends = [holder.axes_at(0.0), holder.axes_at(1.0)]
  Route { offsets: List.filled_by(2, k => ends[k].local(own.centers[k]) * ends[k].unit) }
}

// Makes sure that the point that an outline grows from or shrinks to is in its holder, even if that
// has no area, or more detail than a rehearsal can see.
pub fn Route.with_ends_inside(self, couple: Couple, start: Setting, finish: Setting) -> Route {
  var offsets = copy @offsets
  last = offsets.size - 1
  if couple.from is none { offsets[0] = start.brought_inside(offsets[0]) }
  if couple.to is none { offsets[last] = finish.brought_inside(offsets[last]) }
  Route { offsets }
}

pub fn Route.at(self, fraction: F64) -> Point {
  time = fraction * F64(@offsets.size - 1)
  step = min(time.floor().to_int() else panic("a fraction is finite"), @offsets.size - 2)
  @offsets[step] * (F64(step + 1) - time) + @offsets[step + 1] * (time - F64(step))
}

// For each moment, this has the holder's axes, and in them its wall and those of the outlines so
// far. There are no moments if it only grows or shrinks, since nothing is then short of room, or if
// it's so far from the origin that its shape is lost in rounding.
pub type Rehearsal { axes: List<Axes> = [], walls: List<List<Wall>> = [] }

pub fn Rehearsal.new(holder: Plan, moves: Motion) -> Rehearsal {
  axes = List.filled_by(steps + 1, k => moves.axes_at(fraction_at(k)))
  if axes.any(each => each.is_lost()) { return Rehearsal {} }

  Rehearsal { walls: sketches_of(holder, moves, axes).map(sketch => [Wall.new(sketch)]), axes }
}

fn fraction_at(moment: Int) -> F64 { F64(moment) / F64(steps) }

// Adds the next outline, and returns its route. `clashes` are those that it has at the start.
pub fn Rehearsal.add(
  edit self,
  couple: Couple,
  own: Plan,
  moves: Motion,
  direct: Route,
  clashes: Set<Int>,
) -> Route {
  if @axes.is_empty() { return direct }
  sketches = sketches_of(own, moves, @axes)
  shapes = sketches.map(sketch => Silhouette.new(sketch))
  straight = List.filled_by(steps + 1, k => direct.at(fraction_at(k)) / @axes[k].unit)
  (is_start_free, is_finish_free) = (couple.from is none, couple.to is none)
  given = [0, steps].filter(k => not if k == 0 { is_start_free } else { is_finish_free })
  ends = given.map(k => Scene {
    own: shapes[k],
    center: straight[k],
    walls: @walls[k],
    clashes: if k == 0 { clashes } else { Set() },
  })

  fit = Fit.new(ends)
  graces = List.filled_by(steps + 1, k => grace_at(moves, fraction_at(k)))

  is_short = is_blocked(@walls, fit, straight) or any k in 0..=steps {
    fit.scale(shapes[k], straight[k], @walls[k], grace: graces[k]) < full_size
  }

  var way = copy straight
  if is_short {
    wanted = room_wanted(sketches, ends, fit)
    way = Journey { walls: @walls, wanted, straight, fit, is_start_free, is_finish_free }.best_way()
  }

  for k, sketch in sketches {
    scale = fit.scale(shapes[k], way[k], @walls[k], grace: graces[k])
    @walls[k].push(Wall.new(sketch.map(offset => way[k] + offset * scale)))
  }

  if is_short {
    Route { offsets: List.filled_by(steps + 1, k => way[k] * @axes[k].unit) }
  } else {
    direct
  }
}

// Returns the silhouettes that an outline would like room for. It asks for no more than it has at
// the ends, unless it starts with a clash, where it may have none at all.
fn room_wanted(sketches: [List<Point>], ends: [Scene], fit: Fit) -> List<Silhouette> {
  var scale = margin, least_reach = berth
  for end in ends {
    if not end.clashes.is_empty() { continue }
    scale = fit.scale(end.own, end.center, end.walls, scale)
    reach = max(end.own.reach, negligible)
    least_reach = reach * fit.scale(end.own, end.center, end.walls, least_reach / reach)
  }

  List.filled_by(sketches.size, k => {
    // An end that's a point has no shape of its own.
    sketch = sketches[k.clamp(1, steps - 1)]
    reach = max(reach_of(sketch, Point.zero()), negligible)
    Silhouette.new(sketch.map(offset => offset * max(scale, least_reach / reach)))
  })
}

// Returns an outline's main vertices at each moment, as offsets from its center in the given axes.
fn sketches_of(own: Plan, moves: Motion, axes: [Axes]) -> List<List<Point>> {
  var kept =
    [0.0, 1.0].flat_map(end => telling_corners(Outline.new(own.at(end), :counterclockwise), detail))
  kept.sort()
  kept.dedup()
  List.filled_by(axes.size, k => {
    frame = own.at(fraction_at(k))
    centered = Axes { ..axes[k], center: moves.axes_at(fraction_at(k)).center }
    kept.map(vertex => centered.local(frame[vertex]))
  })
}
