// Searches for a way through a changing holder, along which an outline has room.
//
// A way has a place for each of some evenly spaced moments, in the holder's own axes. Given a few
// choices for each moment, dynamic programming finds the cheapest way among them. The choices begin
// all over the holder, and then close in on the best way so far.
import math { tau }
import ./geometry { Bounds, Point, area_of, cos_sin, negligible, ray_to, sides_of }
import ./room { Fit }
import ./silhouette { Silhouette }
import ./wall { Wall }

// Having no room at all, from start to finish, costs 1. These are for the squares of the
// distance from the straight way, and of the speed. They were tuned by eye, on letters.
const straying_cost = 0.5
const fine_speed_cost = 0.04

// The first choices are far apart, so the ways among them are jerkier than they'll end up.
const rough_speed_cost = 0.004

// Speed costs more in a tight spot, or the way would cut corners and dash through necks.
const hurry_cost = 4.0

// These are for going through the holder's wall, and through another's.
const leaving_cost = 20.0
const trespass_cost = 3.0

// The choices are this far from the best way at first, and each round brings them closer.
const first_stride = 0.3
const closing = 0.75
const rounds = 16

// Long sides of the holder have a choice across from them at least this often.
const spacing = 0.2

// Each list has an item for each moment. `wanted` is the room that the outline would like.
pub data Journey {
  walls: [List<Wall>],
  wanted: [Silhouette],
  straight: [Point],
  fit: read Fit,
  is_start_free: Bool,
  is_finish_free: Bool,
}

pub fn Journey.best_way(self) -> List<Point> {
  var way = copy @straight
  if is_blocked(@walls, @fit, way) {
    way = @cheapest(
      List.filled_by(way.size, k => [way[k]] + open_places(@walls[k])),
      rough_speed_cost,
    )
  }

  for round in 0..rounds {
    way = @cheapest(List.filled_by(way.size, k => places_near(way, k, round)), fine_speed_cost)
  }

  way
}

// Returns whether a way goes through any of the walls.
pub fn is_blocked(walls: [List<Wall>], fit: Fit, way: [Point]) -> Bool {
  any k in 1..way.size {
    crossing_cost(walls[k - 1], walls[k], fit, way[k - 1], way[k]) > 0.0
  }
}

fn crossing_cost(before: [Wall], after: [Wall], fit: Fit, start: Point, end: Point) -> F64 {
  for k, each in before {
    if each.is_crossed(after[k], start, end) and fit.heeds(k) {
      return if k == 0 { leaving_cost } else { trespass_cost }
    }
  }

  0.0
}

// Returns places that are halfway across from the holder's corners and sides to the next wall.
// Unlike a grid, they don't miss its thin strokes.
fn open_places(walls: [Wall]) -> List<Point> {
  corners = walls[0].ring[1..]
  sides = sides_of(corners)
  sign = if area_of(corners) < 0.0 { -1.0 } else { 1.0 }
  inward = sides.map(side => side.normalize_or_zero().perpendicular() * sign)
  var places = List<Point>()
  for k, side in sides {
    places.push(
      halfway_across(walls, corners[k], inward[k] + inward[(k + sides.size - 1) % sides.size])
    )
    count = (side.length() / spacing).ceil().to_int() else panic("a side is finite")
    for step in 1..count {
      places.push(halfway_across(walls, corners[k] + side * (F64(step) / F64(count)), inward[k]))
    }
  }

  places
}

fn halfway_across(walls: [Wall], start: Point, toward: Point) -> Point {
  heading = toward.normalize_or_zero()
  var width = 2.0 * walls[0].bounds.extent()
  for each in walls {
    for edge in each.edges_near(Bounds.new([start, start + heading * width])) {
      distance = ray_to(heading, edge.start - start, edge.end - start) else continue
      if distance > negligible { width = min(width, distance) }
    }
  }

  start + heading * (width / 2.0)
}

// Returns a way's own place, those that would delay, hasten or smooth it, and a ring that turns
// with each round.
fn places_near(way: [Point], moment: Int, round: Int) -> List<Point> {
  stride = first_stride * F64(closing).powi(round)
  (before, after) = (way[max(moment - 1, 0)], way[min(moment + 1, way.size - 1)])
  here = way[moment]
  ring = List.filled_by(6, k => here + cos_sin(tau * F64(2 * k + round) / 12.0) * stride)
  [here, before, after, (before + here) / 2.0, (here + after) / 2.0, (before + here + after) / 3.0]
    + ring
}

// `scale` says how much room the outline has at the place. `cost` is that of the cheapest way
// there, which comes from the waypoint `previous` of the moment before.
data Waypoint { place: Point, scale: F64, cost: F64, previous: Size = 0 }

fn Journey.cheapest(self, choices: [List<Point>], speed_cost: F64) -> List<Point> {
  last = choices.size - 1
  var waypoints = List<List<Waypoint>>()
  for moment, places in choices {
    is_fixed = (moment == 0 and not @is_start_free) or (moment == last and not @is_finish_free)
    allowed = if is_fixed { @straight[moment..=moment] } else { places[..] }
    here = allowed.map(place => @waypoint_at(moment, place))
    waypoints.push(
      if moment == 0 {
        here
      } else {
        here.map(waypoint => @reached(waypoint, moment, waypoints[moment - 1], speed_cost))
      }
    )
  }

  var way = List<Point>()
  var at = waypoints[last].find_min_by(waypoint => waypoint.cost) else panic("there's a choice")
  for row in reverse waypoints {
    way.push(row[at].place)
    at = row[at].previous
  }

  way.reversed()
}

fn Journey.waypoint_at(self, moment: Int, place: Point) -> Waypoint {
  scale = @fit.scale(@wanted[moment], place, @walls[moment])
  rate = (1.0 - scale).powi(2) + straying_cost * (place - @straight[moment]).length_squared()
  Waypoint { place, scale, cost: rate / F64(@straight.size - 1) }
}

// Adds the cheapest way to get to a waypoint.
fn Journey.reached(
  self,
  waypoint: Waypoint,
  moment: Int,
  earlier: [Waypoint],
  speed_cost: F64,
) -> Waypoint {
  var floors =
    earlier.map(before => before.cost + speed_cost * @haste(moment, before, waypoint, 1.0))

  // Walls are slow to try, so that's only done for the steps that could still be the cheapest.
  var least = F64.infinity(), previous: Size = 0
  while floors.find_min_by(floor => floor) is some(k) and floors[k] < least {
    before = earlier[k]
    crossing = crossing_cost(@walls[moment - 1], @walls[moment], @fit, before.place, waypoint.place)
    if replace(edit floors[k], F64.infinity()) + crossing >= least { continue }
    midway = @scale_midway(moment, before.place, waypoint.place)
    cost = before.cost + crossing + speed_cost * @haste(moment, before, waypoint, midway)
    if cost < least { (least, previous) = (cost, k) }
  }

  Waypoint { ..waypoint, cost: waypoint.cost + least, previous }
}

// Returns a step's share of the mean square of the speed. A sudden loss of room counts as speed
// too.
fn Journey.haste(self, moment: Int, before: Waypoint, after: Waypoint, scale_midway: F64) -> F64 {
  drift = @straight[moment] - @straight[moment - 1]
  tightest = min(min(before.scale, after.scale), scale_midway)
  resized = (before.scale + after.scale - 2.0 * tightest) * @wanted[moment].reach
  change = (after.place - before.place - drift).length_squared() + resized.powi(2)
  (1.0 + hurry_cost * (1.0 - tightest)) * change * F64(@straight.size - 1)
}

// Only a long step can have much less room in its middle than at its ends.
fn Journey.scale_midway(self, moment: Int, start: Point, end: Point) -> F64 {
  if (end - start).length() < @wanted[moment].reach / 4.0 { return 1.0 }
  @fit.scale(@wanted[moment], (start + end) / 2.0, @walls[moment])
}
