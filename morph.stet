// Morphs one closed outline into another, so that the shape turns and unbends without shriveling.
//
//     plan = morph.plan(square, star)
//     halfway = plan.at(0.5)
//
// This file has the calls for one outline, and their claims. planning.stet does their work, and
// whole.stet does the same for whole shapes, with holes and several parts.

pub module

part planning, whole

import vectors { Vec2 }
import ./blend { Pose }
import ./crossing { touches_itself }
import ./geometry { perimeter_of }
import ./walk { Progress, Walk }
import ./winding { Ends, run_opposite_ways }

// Within this, no perimeter and no frame can overflow.
pub const max_coordinate = 1e280

pub type Point = Vec2<F64>
pub type Fraction = F64 where 0.0 <= it <= 1.0
pub type Weight = F64 where 0.0 <= it <= 1e6

// The costs were tuned by eye, on icons. Bending has a weight of 1.
pub data Options {
  // What it costs to change the lengths of edges. Raise it to spread corners more evenly.
  stretch_cost: Weight = 10.0,
  // What it costs to flatten a corner or to make one. Raise it to match corners with corners.
  crease_cost: Weight = 10.0,
  // How much a match is marked down for turning the whole shape. At 0, any turn is free.
  turn_cost: Weight = 0.25,
  // How many of each outline's corners the search places. It takes those that matter most to the
  // shape, and the rest follow in proportion. The search's time can grow as the fourth power of
  // this.
  detail: Size = 128,
}

pub type Side = from | to

// The indexes of two corners, one on each outline, that have to be matched with each other.
pub data Pin { from: Int, to: Int }

pub type Problem =
  | no_corners(Side)
  | bad_corner(Side, Size)
  | pin_out_of_range(Pin)
  | pins_share_corner(Pin, Pin)
  // These three come in one order round `from`, and in the other round `to`.
  | pins_cross(Pin, Pin, Pin)

Problem is Shown {
  fn text(self) -> Text {
    match self {
      :no_corners(side) => "the `{side.name}` outline has no corners"
      :bad_corner(side, index) =>
        "corner {index} of the `{side.name}` outline isn't a number within {max_coordinate} of 0"
      :pin_out_of_range(pin) => "the pin {pin.label()} names a corner that doesn't exist"
      :pins_share_corner(a, b) => "the pins {a.label()} and {b.label()} share a corner"
      :pins_cross(a, b, c) => "the pins {a.label()}, {b.label()} and {c.label()} would cross"
    }
  }
}

fn Pin.label(self) -> Text { "{@from}->{@to}" }

// Where a vertex is on one of the outlines. It's either one of the corners, or was inserted the
// given share of the way from one corner to its neighbor.
pub type Place = corner(Size) | between(Size, Size, F64)

pub data Match { from: Place, to: Place }

pub type Plan {
  // Where each vertex begins and ends.
  pub readonly matches: List<Match>,
  // Whether the outlines run in opposite directions, so that the vertices go backward through `to`.
  pub readonly is_reversed: Bool,
  start: Pose,
  finish: Pose,
}
  claim @start.vertices.size == @matches.size and @finish.vertices.size == @matches.size

// Matches two closed outlines. Each is a list of corners, whose last joins up with its first.
pub fn plan(from: [Point], to: [Point], pins: [Pin] = [], options: Options = Options {}) -> Plan
    fails Problem {
  // Nothing is refused but bad outlines and bad pins.
  spec is_in_range = is_usable(from)
    and is_usable(to)
    and every pin in pins { 0 <= pin.from < from.size and 0 <= pin.to < to.size }

  claim succeeds == (is_in_range and can_all_be_kept(pins, run_opposite_ways(from, to)))

  // A refusal names an outline, a corner or pins that are at fault.
  claim if fails :no_corners(side) {
    (if side is :from { from } else { to }).is_empty()
  }

  claim if fails :bad_corner(side, index) {
    is_bad_corner(if side is :from { from } else { to }, index)
  }

  claim if fails :pin_out_of_range(pin) {
    pins.has(pin) and not (0 <= pin.from < from.size and 0 <= pin.to < to.size)
  }

  claim if fails :pins_share_corner(a, b) { share_a_corner(a, b, pins) }
  claim if fails :pins_cross(a, b, c) { would_cross(a, b, c, pins, run_opposite_ways(from, to)) }

  // Every corner appears exactly, at the vertex that's matched with it.
  claim if succeeds {
    shows_every_corner(result.start.vertices, result.from_places(), from)
  }

  claim if succeeds {
    shows_every_corner(result.finish.vertices, result.to_places(), to)
  }

  claim if succeeds { result.size() <= from.size + to.size }

  // Matches keep their order.
  claim if succeeds { result.is_reversed == run_opposite_ways(from, to) }
  claim if succeeds { goes_round_once(result.from_places(), from.size, false) }
  claim if succeeds {
    goes_round_once(result.to_places(), to.size, result.is_reversed)
  }

  // Each inserted vertex is on its edge, and those that share an edge are in order along it.
  claim if succeeds {
    advances_along_edges(result.from_places())
      and shows_every_insertion(result.start.vertices, result.from_places(), from)
  }

  claim if succeeds {
    advances_along_edges(result.to_places())
      and shows_every_insertion(result.finish.vertices, result.to_places(), to)
  }

  // Order and crossing go by the shapes as drawn, whatever `run_opposite_ways` may come to say.
  spec is_plain = shows_its_direction(from) and shows_its_direction(to)
  spec is_drawn_reversed = runs_clockwise(from) != runs_clockwise(to)

  claim if is_plain and succeeds { result.is_reversed == is_drawn_reversed }
  claim if is_plain {
    succeeds == (is_in_range and can_all_be_kept(pins, is_drawn_reversed))
  }

  // Pinned pairs are matched.
  claim if succeeds {
    every pin in pins { is_matched(pin, result.matches) }
  }

  check_corners(from, :from)
  check_corners(to, :to)
  plan_between(Ends.new(from, to), pins, options)
}

// Returns the number of vertices in each frame.
pub fn Plan.size(self) -> Size { @matches.size }

// Returns the outline at a fraction of the change. Its last vertex joins up with its first.
pub fn Plan.at(self, fraction: Fraction) -> List<Point> {
  claim result.size == @size()
  claim if fraction == 0.0 { identical(result, @start.vertices) }
  claim if fraction == 1.0 { identical(result, @finish.vertices) }

  if fraction == 0.0 { return @start.vertices }
  if fraction == 1.0 { return @finish.vertices }
  blend.between(@start, @finish, fraction)
}

// Changes course: returns a new plan, from this one's frame at a fraction to a new target. That
// frame's vertices are the corners of `from` in its pins, matches and refusals.
pub fn Plan.redirected(
  self,
  fraction: Fraction,
  to: [Point],
  pins: [Pin] = [],
  options: Options = Options {},
) -> Plan fails Problem {
  spec frame = @at(fraction)

  // It starts exactly on every vertex of the frame, and finishes on every corner of the target.
  claim if succeeds { traces(result.at(0.0), result.from_places(), frame, false) }
  claim if succeeds {
    traces(result.at(1.0), result.to_places(), to, result.is_reversed)
  }

  claim if succeeds { result.size() <= @size() + to.size }
  claim if succeeds {
    every pin in pins { is_matched(pin, result.matches) }
  }

  // Nothing is refused but a bad target and bad pins.
  spec is_in_range = is_usable(to)
    and every pin in pins { 0 <= pin.from < @size() and 0 <= pin.to < to.size }

  claim succeeds == (is_in_range and can_all_be_kept(pins, run_opposite_ways(frame, to)))

  // The frame isn't checked, since a good one may have swung beyond `max_coordinate`.
  check_corners(to, :to)
  from = @at(fraction)
  plan_between(Ends.from_frame(from, to), pins, options)
}

fn check_corners(corners: [Point], side: Side) fails Problem {
  claim succeeds == is_usable(corners)
  claim if fails :no_corners(named) { named == side and corners.is_empty() }
  claim if fails :bad_corner(named, index) { named == side and is_bad_corner(corners, index) }

  if corners.is_empty() { fail :no_corners(side) }
  for index, corner in corners {
    is_in_range = corner.x.abs() <= max_coordinate and corner.y.abs() <= max_coordinate
    if not is_in_range { fail :bad_corner(side, index) }
  }
}

// The claims above are written in terms of these definitions, which are never compiled.

pub spec fn is_usable(corners: [Point]) -> Bool {
  corners.size >= 1 and every corner in corners {
    corner.x.abs() <= max_coordinate and corner.y.abs() <= max_coordinate
  }
}

pub spec fn is_bad_corner(corners: [Point], index: Size) -> Bool {
  index < corners.size
    and not (corners[index].x.abs() <= max_coordinate and corners[index].y.abs() <= max_coordinate)
}

// Whether an outline has too much area for slips or flaws to account for, or else has some area and
// is clear of itself.
pub spec fn shows_its_direction(corners: [Point]) -> Bool {
  share = area_share(corners).abs()
  share > 0.0021 or (share >= 1e-9 and not touches_itself(corners))
}

pub spec fn runs_clockwise(corners: [Point]) -> Bool { area_share(corners) < 0.0 }

// The signed area, as a share of the square of the perimeter.
pub spec fn area_share(corners: [Point]) -> F64 {
  perimeter = perimeter_of(corners)
  if perimeter == 0.0 { 0.0 } else { fan_area(corners, corners.size, perimeter) }
}

// The area of the first few corners, in square units, as a fan of triangles from corner 0.
pub spec fn fan_area(corners: [Point], count: Int, unit: F64) -> F64 {
  if not (2 <= count <= corners.size) { return 0.0 }
  (a, b) = ((corners[count - 2] - corners[0]) / unit, (corners[count - 1] - corners[0]) / unit)
  fan_area(corners, count - 1, unit) + a.cross(b) / 2.0
}

pub spec fn Plan.from_places(self) -> [Place] { @matches.map(each => each.from) }

pub spec fn Plan.to_places(self) -> [Place] { @matches.map(each => each.to) }

pub spec fn Place.is_corner(self, index: Int) -> Bool { self is :corner(own) and own == index }

pub spec fn is_matched(pin: Pin, matches: [Match]) -> Bool {
  any each in matches { each.from.is_corner(pin.from) and each.to.is_corner(pin.to) }
}

pub spec fn shows_every_corner(frame: [Point], places: [Place], corners: [Point]) -> Bool {
  frame.size == places.size and every index, corner in corners {
    any k in 0..places.size { places[k].is_corner(index) and identical(frame[k], corner) }
  }
}

// Whether each inserted vertex is its share of the way from one of its corners to the other.
pub spec fn shows_every_insertion(frame: [Point], places: [Place], corners: [Point]) -> Bool {
  frame.size == places.size and every k, place in places {
    if place is :between(before, after, along) {
      before < corners.size
        and after < corners.size
        and identical(frame[k], corners[before] + (corners[after] - corners[before]) * along)
    }
  }
}

// Whether no inserted vertex is beyond the ends of its edge, or behind the vertex before it.
pub spec fn advances_along_edges(places: [Place]) -> Bool {
  places.size >= 1
    and places[0].is_not_behind(places[places.size - 1])
    and (every k in 1..places.size { places[k].is_not_behind(places[k - 1]) })
    and every place in places { place.is_within_edge() }
}

pub spec fn Place.is_within_edge(self) -> Bool {
  if self is :between(_, _, along) { 0.0 <= along <= 1.0 } else { true }
}

pub spec fn Place.is_not_behind(self, previous: Place) -> Bool {
  match (previous, self) {
    (:between(_, _, earlier), :between(_, _, later)) => earlier <= later
    else => true
  }
}

// Whether each place follows the one before, all the way round, and no corner comes twice.
pub spec fn goes_round_once(places: [Place], size: Int, is_reversed: Bool) -> Bool {
  places.size >= 1
    and follows(places[places.size - 1], places[0], size, is_reversed)
    and (every k in 1..places.size { follows(places[k - 1], places[k], size, is_reversed) })
    and every later, place in places {
      every k in 0..later {
        if place is :corner(index) { not places[k].is_corner(index) }
      }
    }
}

// Whether `next` is the corner that comes after `place`, or is on the edge that leads to it.
pub spec fn follows(place: Place, next: Place, size: Int, is_reversed: Bool) -> Bool {
  behind: Int = match place {
    :corner(index) => index
    :between(index, _, _) => index
  }

  ahead = if is_reversed {
    if behind == 0 { size - 1 } else { behind - 1 }
  } else {
    if behind == size - 1 { 0 } else { behind + 1 }
  }

  match next {
    :corner(index) => index == ahead
    :between(before, after, _) => before == behind and after == ahead
  }
}

spec fn is_place_for(place: Place, mark: Progress, lap: Walk) -> Bool {
  -1 <= mark.offset < lap.size and match place {
    :corner(index) => mark.is_corner and index == lap.corner(mark.offset)
    :between(before, after, _) => not mark.is_corner
      and before == lap.corner(mark.offset)
      and after == lap.corner(mark.offset + 1)
  }
}

// Whether no two pins share a corner, and every three come in the same order round both outlines.
pub spec fn can_all_be_kept(pins: [Pin], is_reversed: Bool) -> Bool {
  (every a in pins {
    every b in pins { (a.from == b.from) == (a.to == b.to) }
  })
    and every a in pins {
      every b in pins {
        every c in pins {
          if are_in_order(a.from, b.from, c.from) {
            if is_reversed {
              are_in_order(c.to, b.to, a.to)
            } else {
              are_in_order(a.to, b.to, c.to)
            }
          }
        }
      }
    }
}

pub spec fn share_a_corner(a: Pin, b: Pin, pins: [Pin]) -> Bool {
  pins.has(a) and pins.has(b) and (a.from == b.from) != (a.to == b.to)
}

pub spec fn would_cross(a: Pin, b: Pin, c: Pin, pins: [Pin], is_reversed: Bool) -> Bool {
  pins.has(a)
    and pins.has(b)
    and pins.has(c)
    and are_in_order(a.from, b.from, c.from)
    and if is_reversed { are_in_order(a.to, b.to, c.to) } else { are_in_order(c.to, b.to, a.to) }
}

// Whether going forward round an outline from corner a reaches b before c.
pub spec fn are_in_order(a: Int, b: Int, c: Int) -> Bool { a < b < c or b < c < a or c < a < b }
