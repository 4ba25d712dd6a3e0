// Places each held outline in its holder's frames. Those that share a holder are placed in turn,
// and each is made as much smaller as it takes to stay inside, and clear of those before it.
import ./geometry { Point }
import ./grace { buried_scale, clashes_of, grace_at, starts_as_speck }
import ./morph { Fraction, FrameOutline, Plan }
import ./motion { Motion, Setting }
import ./partners { Couple }
import ./room { Fit, Scene }
import ./route { Rehearsal, Route }
import ./silhouette { Silhouette }
import ./wall { Wall }

// How an outline gets from its start to its finish.
pub type Passage =
  // It takes a route through its holder, and is made smaller wherever it's short of room.
  | fitted
  // It goes straight from one place in its holder to the other, at its full size.
  | carried
  // It morphs just as it would with no holder.
  | apart

// One of a frame's outlines, once it's planned. `plan` and `motion` are its own, before it's placed
// in its holder.
pub data Member {
  couple: Couple,
  outline: FrameOutline,
  plan: Plan,
  motion: Motion,
  passage: Passage,
}

pub fn Member.setting_at(self, end: Fraction) -> Setting {
  Setting.new(@plan.at(end), @motion.axes_at(end))
}

// An outline with no `fit` is known to have room.
data Seat { holder: Size, route: Route, fit: Fit?, is_buried: Bool = false }

// Each list has an item for each of a frame's outlines. Those that morph apart have no seats.
pub type Seating { motions: List<Motion>, seats: List<Seat?> }

// The members that share a holder have to be together, and after it. `is_from_frame` says that they
// start from another plan's frame.
pub fn Seating.new(members: [Member], is_from_frame: Bool) -> Seating {
  var seats = List<Seat?>()
  for family in members.chunks_by(member => member.couple.holder) {
    holder = family[0].couple.holder else {
      seats.grow_by(family.size, none)
      continue
    }

    // A held outline is always fitted, unless it's an only one.
    match family[0].passage {
      :apart => seats.push(none)
      :carried => {
        route = Route.of_pair(family[0].motion, members[holder].motion)
        seats.push(Seat { holder, route, fit: none })
      }
      :fitted => {
        for seat in fitted_seats(family, members[holder], is_from_frame) { seats.push(seat) }
      }
    }
  }

  Seating { motions: members.map(member => member.motion), seats }
}

// Finds a route and a fit for each of the outlines in one holder.
fn fitted_seats(family: [Member], holder: Member, is_from_frame: Bool) -> List<Seat> {
  (start, finish) = (holder.setting_at(0.0), holder.setting_at(1.0))
  var first_walls: List<Wall> = [Wall.new(holder.plan.at(0.0))]
  var last_walls: List<Wall> = [Wall.new(holder.plan.at(1.0))]
  var rehearsal = Rehearsal.new(holder.plan, holder.motion), seats = List<Seat>()
  for member in family {
    Member { couple, plan, motion, .. } = member
    (first, last) = (plan.at(0.0), plan.at(1.0))
    first_wall = Wall.new(first)
    var ends = List<Scene>(), clashes = Set<Int>()
    if couple.from is not none {
      if is_from_frame {
        clashes = clashes_of(first_wall, first_walls, starts_as_speck(motion, holder.motion))
      }

      ends.push(Scene { ..scene_of(first, motion.centers[0], first_walls), clashes })
    }

    if couple.to is not none { ends.push(scene_of(last, motion.centers[1], last_walls)) }
    straight = Route.straight(couple, motion, start, finish)
    route = rehearsal.add(couple, plan, motion, straight, clashes)
    seats.push(Seat {
      holder: couple.holder else panic("a fitted outline has a holder"),
      route: route.with_ends_inside(couple, start, finish),
      fit: Fit.new(ends),
    })

    first_walls.push(first_wall)
    last_walls.push(Wall.new(last))
  }

  if is_from_frame {
    mark_buried(edit seats, family, first_walls[1..], holder.motion)
  }

  seats
}

// Each list has an item for each of the outlines in one holder. The walls are those at the start.
fn mark_buried(edit seats: [Seat], family: [Member], walls: [Wall], holder: Motion) {
  are_specks = family.map(member => starts_as_speck(member.motion, holder))
  for k, own in walls {
    seats[k].is_buried = are_specks[k] and any later in k + 1..walls.size {
      not are_specks[later] and walls[later].surrounds(own.ring[0])
    }
  }
}

fn scene_of(vertices: [Point], center: Point, walls: [Wall]) -> Scene {
  Scene { own: Silhouette.new(vertices.map(vertex => vertex - center)), center, walls }
}

fn Seat.scale(
  self,
  offsets: [Point],
  center: Point,
  walls: [Wall],
  moves: Motion,
  fraction: F64,
) -> F64 {
  fit = @fit else return 1.0
  fitted = fit.scale(Silhouette.new(offsets), center, walls, grace: grace_at(moves, fraction))
  if @is_buried { min(fitted, buried_scale(moves, fraction)) } else { fitted }
}

data Placement { center: Point, scale: F64 }

// Returns a frame, given the one that each outline's own plan makes.
pub fn Seating.placed(self, alone: [List<Point>], fraction: F64) -> List<List<Point>> {
  claim result.size == alone.size and every k, vertices in result { vertices.size == alone[k].size }

  var frame = List<List<Point>>(), placements = List<Placement>(), walls = List<Wall>()
  for k, vertices in alone {
    own_center = @motions[k].axes_at(fraction).center
    seat = @seats[k] else {
      frame.push(vertices)
      placements.push(Placement { center: own_center, scale: 1.0 })
      continue
    }

    if @seats[k - 1]?.holder != seat.holder { walls = [Wall.new(frame[seat.holder])] }
    (carrier, around) = (@motions[seat.holder], placements[seat.holder])
    offset = seat.route.at(fraction).rotate(carrier.axes_at(fraction).heading)
    center = around.center + offset * around.scale
    offsets = vertices.map(vertex => vertex - own_center)

    // A holder that only grows or shrinks does so in one piece with all that it holds.
    scale = if carrier.has_point_end() {
      around.scale
    } else {
      seat.scale(offsets, center, walls, @motions[k], fraction)
    }

    frame.push(offsets.map(each => center + each * scale))
    placements.push(Placement { center, scale })
    walls.push(Wall.new(frame[k]))
  }

  frame
}
