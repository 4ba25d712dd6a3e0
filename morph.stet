// Morphs one closed outline into another, so that the shape turns and unbends without shriveling.
//
//     plan = morph.plan(square, star)
//     halfway = plan.at(0.5)

pub module

import math { tau }
import vectors { Vec2 }
import ./alignment { Weights, align }
import ./blend { Pose }
import ./course { Course }
import ./outline { Outline, winding_of }
import ./pins { stops_for }
import ./track { Track }
import ./walk { Progress, Vertex, Walk, interleave }

// Within this, no perimeter and no frame can overflow.
pub const max_coordinate = 1e280

pub type Point = Vec2<F64>
pub type Fraction = F64 where 0.0 <= it <= 1.0
pub type Weight = F64 where 0.0 <= it <= 1e6

// The costs were tuned by eye, on icons. Bending has a weight of 1.
pub data Options {
  // What it costs to change the lengths of edges. Raise it to spread corners more evenly.
  stretch_cost: Weight = 10.0,
  // What it costs to flatten a corner or to make one. Raise it to match corners with corners.
  crease_cost: Weight = 10.0,
  // How much a match is marked down for turning the whole shape. At 0, any turn is free.
  turn_cost: Weight = 0.25,
  // How many of each outline's corners the search places. It takes those that matter most to the
  // shape, and the rest follow in proportion. The search's time can grow as the fourth power of
  // this.
  detail: Size = 128,
}

pub type Side = from | to

// A corner of each outline, by its index, that have to be matched with each other.
pub data Pin { from: Int, to: Int }

pub type Problem =
  | no_corners(Side)
  | bad_corner(Side, Size)
  | pin_out_of_range(Pin)
  | pins_share_corner(Pin, Pin)
  // These three come in one order round `from`, and in the other round `to`.
  | pins_cross(Pin, Pin, Pin)

Problem is Shown {
  fn text(self) -> Text {
    match self {
      :no_corners(side) => "the `{side.name}` outline has no corners"
      :bad_corner(side, index) =>
        "corner {index} of the `{side.name}` outline isn't a number within {max_coordinate} of 0"
      :pin_out_of_range(pin) => "the pin {pin.label()} names a corner that doesn't exist"
      :pins_share_corner(a, b) => "the pins {a.label()} and {b.label()} share a corner"
      :pins_cross(a, b, c) => "the pins {a.label()}, {b.label()} and {c.label()} would cross"
    }
  }
}

fn Pin.label(self) -> Text { "{@from}->{@to}" }

// Where a vertex is on one of the outlines. It's either one of the corners, or was inserted the
// given share of the way from one corner to its neighbor.
pub type Place = corner(Size) | between(Size, Size, F64)

pub data Match { from: Place, to: Place }

pub type Plan {
  // Where each vertex begins and ends.
  pub readonly matches: List<Match>,
  // Whether the outlines run in opposite directions, so that the vertices go backward through `to`.
  pub readonly is_reversed: Bool,
  start: Pose,
  finish: Pose,
}

// Matches two closed outlines. Each is a list of corners, whose last joins up with its first.
pub fn plan(from: [Point], to: [Point], pins: [Pin] = [], options: Options = Options {}) -> Plan
    fails Problem {
  check_corners(from, :from)
  check_corners(to, :to)
  for pin in pins {
    if not (0 <= pin.from < from.size and 0 <= pin.to < to.size) { fail :pin_out_of_range(pin) }
  }

  // Going round the two in opposite directions would turn the shape inside out.
  (from_winding, to_winding) = (winding_of(from), winding_of(to))
  is_reversed = from_winding is not none and to_winding is not none and from_winding != to_winding
  winding = from_winding else to_winding else :counterclockwise
  first = pins.first() else Pin { from: 0, to: 0 }
  from_walk = Walk { size: from.size, first: first.from, is_reversed: false }
  to_walk = Walk { size: to.size, first: first.to, is_reversed }
  stops = stops_for(pins, from_walk, to_walk)

  from_outline = Outline.new(from_walk.arrange(from), winding)
  to_outline = Outline.new(to_walk.arrange(to), winding)

  from_track = Track.new(from_outline, stops.map(stop => stop.from), options.detail)
  to_track = Track.new(to_outline, stops.map(stop => stop.to), options.detail)
  weights = Weights {
    stretch_cost: options.stretch_cost,
    crease_cost: options.crease_cost,
    turn_cost: options.turn_cost,
  }

  found = align(from_track, to_track, weights)
  from_course =
    Course.new(from_outline, from_track, found.from_start, found.steps.map(step => step.from))
  to_course = Course.new(to_outline, to_track, found.to_start, found.steps.map(step => step.to))

  vertices = interleave(from_course.times, to_course.times, stops)
  from_lap = from_walk.advanced(from_course.first)
  to_lap = to_walk.advanced(to_course.first)
  matches = vertices.map(vertex => Match {
    from: place_of(
      from_lap,
      vertex.from,
      from_course.along(from_outline, vertex.from.offset, vertex.time),
    ),
    to: place_of(to_lap, vertex.to, to_course.along(to_outline, vertex.to.offset, vertex.time)),
  })

  // Whole turns are taken off, so that the shape goes the short way round.
  whole_turns = tau * (found.mean_turn(from_track, to_track) / tau).round()
  from_headings =
    vertices.map(vertex => from_outline.heading(from_course.first + vertex.from.offset))
  to_headings =
    vertices.map(vertex => to_outline.heading(to_course.first + vertex.to.offset) - whole_turns)

  // An outline that's all in one place has no headings of its own, so the other just grows from it.
  start = Pose.new(
    matches.map(each => point_at(from, each.from)),
    if from_outline.perimeter == 0.0 { to_headings } else { from_headings },
  )

  finish = Pose.new(
    matches.map(each => point_at(to, each.to)),
    if to_outline.perimeter == 0.0 { from_headings } else { to_headings },
  )

  Plan { matches, is_reversed, start, finish }
}

// Returns the number of vertices in each frame.
pub fn Plan.size(self) -> Size { @matches.size }

// Returns the outline at a fraction of the change. Its last vertex joins up with its first.
pub fn Plan.at(self, fraction: Fraction) -> List<Point> {
  if fraction == 0.0 { return @start.vertices }
  if fraction == 1.0 { return @finish.vertices }
  blend.between(@start, @finish, fraction)
}

fn check_corners(corners: [Point], side: Side) fails Problem {
  if corners.is_empty() { fail :no_corners(side) }
  for index, corner in corners {
    is_usable = corner.x.abs() <= max_coordinate and corner.y.abs() <= max_coordinate
    if not is_usable { fail :bad_corner(side, index) }
  }
}

fn place_of(lap: Walk, progress: Progress, along: F64) -> Place {
  corner = lap.corner(progress.offset)
  if progress.is_corner {
    :corner(corner)
  } else {
    :between(corner, lap.corner(progress.offset + 1), along)
  }
}

fn point_at(corners: [Point], place: Place) -> Point {
  match place {
    :corner(index) => corners[index]
    :between(before, after, along) => corners[before] + (corners[after] - corners[before]) * along
  }
}
