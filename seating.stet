// Places each held outline in its holder's frames. Those that share a holder are placed in turn,
// and each is made as much smaller as it takes to stay inside, and clear of those before it.
import ./geometry { Point }
import ./grace { buried_scale, clashes_of, grace_at, starts_as_speck }
import ./hollow { Passage }
import ./morph { Plan }
import ./motion { Motion, Setting }
import ./partners { Couple }
import ./room { Fit, Scene }
import ./route { Rehearsal, Route }
import ./silhouette { Silhouette }
import ./wall { Wall }

// An outline with no `fit` is known to have room.
data Seat { holder: Size, route: Route, fit: Fit?, is_buried: Bool = false }

// Each list has an item for each of a frame's outlines. Those that morph apart have no seats.
pub type Seating { motions: List<Motion>, seats: List<Seat?> }

// The couples that share a holder have to be together, and after it. `is_from_frame` says that
// they start from another plan's frame. A held outline has to be fitted, unless it's an only one.
pub fn Seating.new(
  couples: [Couple],
  plans: [Plan],
  take motions: List<Motion>,
  passages: [Passage],
  is_from_frame: Bool,
) -> Seating {
  var seats = List<Seat?>()
  for family in couples.chunks_by(couple => couple.holder) {
    if passages[seats.size] is :apart {
      seats.grow_by(family.size, none)
      continue
    }

    holder = family[0].holder else panic("an outline with no holder morphs apart")
    if passages[seats.size] is :carried {
      seats.push(Seat {
        holder,
        route: Route.of_pair(motions[seats.size], motions[holder]),
        fit: none,
      })

      continue
    }

    start = Setting.new(plans[holder].at(0.0), motions[holder].axes_at(0.0))
    finish = Setting.new(plans[holder].at(1.0), motions[holder].axes_at(1.0))
    var first_walls: List<Wall> = [Wall.new(plans[holder].at(0.0))]
    var last_walls: List<Wall> = [Wall.new(plans[holder].at(1.0))]
    var rehearsal = Rehearsal.new(plans[holder], motions[holder])
    for couple in family {
      moves = motions[seats.size]
      (first, last) = (plans[seats.size].at(0.0), plans[seats.size].at(1.0))
      first_wall = Wall.new(first)
      var ends = List<Scene>(), clashes = Set<Int>()
      if couple.from is not none {
        if is_from_frame {
          clashes = clashes_of(first_wall, first_walls, starts_as_speck(moves, motions[holder]))
        }

        ends.push(Scene { ..scene_of(first, moves.centers[0], first_walls), clashes })
      }

      if couple.to is not none { ends.push(scene_of(last, moves.centers[1], last_walls)) }
      straight = Route.straight(couple, moves, start, finish)
      chosen = rehearsal.add(couple, plans[seats.size], moves, straight, clashes)
        .with_ends_inside(couple, start, finish)
      seats.push(Seat { holder, route: chosen, fit: Fit.new(ends) })
      first_walls.push(first_wall)
      last_walls.push(Wall.new(last))
    }

    if is_from_frame {
      eldest = seats.size - family.size
      mark_buried(edit seats[eldest..], first_walls[1..], motions[eldest..], motions[holder])
    }
  }

  Seating { motions, seats }
}

// The lists begin with the first outline in a holder. The walls are those at the start.
fn mark_buried(edit seats: [Seat?], walls: [Wall], motions: [Motion], holder: Motion) {
  for k, own in walls {
    edit seat = seats[k] else panic("a held outline has a seat")
    seat.is_buried = starts_as_speck(motions[k], holder) and any later in k + 1..walls.size {
      not starts_as_speck(motions[later], holder) and walls[later].surrounds(own.ring[0])
    }
  }
}

fn scene_of(vertices: [Point], center: Point, walls: [Wall]) -> Scene {
  Scene { own: Silhouette.new(vertices.map(vertex => vertex - center)), center, walls }
}

fn Seat.scale(
  self,
  offsets: [Point],
  center: Point,
  walls: [Wall],
  moves: Motion,
  fraction: F64,
) -> F64 {
  fit = @fit else return 1.0
  fitted = fit.scale(Silhouette.new(offsets), center, walls, grace: grace_at(moves, fraction))
  if @is_buried { min(fitted, buried_scale(moves, fraction)) } else { fitted }
}

data Placement { center: Point, scale: F64 }

// Returns a frame, given the one that each outline's own plan makes.
pub fn Seating.placed(self, alone: [List<Point>], fraction: F64) -> List<List<Point>> {
  claim result.size == alone.size and every k, vertices in result { vertices.size == alone[k].size }

  var frame = List<List<Point>>(), placements = List<Placement>(), walls = List<Wall>()
  for k, vertices in alone {
    own_center = @motions[k].axes_at(fraction).center
    seat = @seats[k] else {
      frame.push(vertices)
      placements.push(Placement { center: own_center, scale: 1.0 })
      continue
    }

    if @seats[k - 1]?.holder != seat.holder { walls = [Wall.new(frame[seat.holder])] }
    (carrier, around) = (@motions[seat.holder], placements[seat.holder])
    offset = seat.route.at(fraction).rotate(carrier.axes_at(fraction).heading)
    center = around.center + offset * around.scale
    offsets = vertices.map(vertex => vertex - own_center)

    // A holder that only grows or shrinks does so in one piece with all that it holds.
    scale = if carrier.has_point_end() {
      around.scale
    } else {
      seat.scale(offsets, center, walls, @motions[k], fraction)
    }

    frame.push(offsets.map(each => center + each * scale))
    placements.push(Placement { center, scale })
    walls.push(Wall.new(frame[k]))
  }

  frame
}
