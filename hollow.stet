// Measures how far an only hole stays from the side of its holder, which is called the part here.
// The *stroke* is the least distance between the two. The *clearance* is the stroke as a share of
// the part's reach.
//
// A hole that's found to stay clear isn't fitted into each frame. So unlike a route's rehearsal,
// this looks at every vertex, and at frames so close together that the hole can't get to the side
// between them.
import ./geometry { Point }
import ./morph { Plan }
import ./motion { Axes, Motion }
import ./route { Route }
import ./sleeve { Drift, Sleeves }

// README.md promises that a clearance of a hundredth is enough. This allows for a frame that
// reaches less far than its axes do.
pub const thinnest = 0.0025

// A clearance that's thinner than this is taken for a hole that touches the side.
const hairline = 1e-6

pub const least_steps = 24
pub const longest_step = 1.0 / F64(least_steps)

// Most holes take a few dozen frames. Only those that are lost in rounding take this
// many, since their vertices never stop shaking.
const most_frames = 4000

// `route` is none if the hole is morphed apart.
pub type Hollow {
  part: read Plan,
  part_moves: Motion,
  hole: read Plan,
  hole_moves: Motion,
  route: Route? = none,
}

pub fn Hollow.apart(part: Plan, hole: Plan) -> Hollow {
  Hollow { part, part_moves: part.motion(), hole, hole_moves: hole.motion() }
}

// The hole's plan has to count its turn from the part's. This is none if the part has no axes to
// carry it in.
pub fn Hollow.carried(part: Plan, hole: Plan) -> Hollow? {
  hollow = Hollow.apart(part, hole)
  if hollow.part_moves.is_ever_lost() { return none }
  Hollow { ..hollow, route: Route.of_pair(hollow.hole_moves, hollow.part_moves) }
}

pub fn Hollow.stroke_at(self, fraction: F64) -> F64 {
  @frame(fraction, floor: hairline).clearance * @part_moves.axes_at(fraction).unit
}

// This is 0 if it may be under the thinnest.
pub fn Hollow.clearance_at(self, fraction: F64) -> F64 { @frame(fraction).clearance }

// Returns the least clearance that's seen on the way, or 0 if it may be under the thinnest.
pub fn Hollow.least_clearance(self) -> F64 {
  // A target's hole is inside its part, so one that never meets the side is always inside.
  var here = @frame(0.0), least = here.clearance, step = longest_step
  for _ in 0..most_frames {
    if least == 0.0 or here.fraction == 1.0 { return least }
    next = @frame(min(here.fraction + step, 1.0))
    least = min(least, next.clearance)
    if here.stays_clear_until(next) {
      (here, step) = (next, min(1.2 * step, longest_step))
    } else {
      step /= 2.0
    }
  }

  0.0
}

// One of a frame's outlines, in the part's own axes.
data Sleeved { vertices: List<Point>, sleeves: Sleeves }

fn Sleeved.new(take vertices: List<Point>) -> Sleeved {
  Sleeved { sleeves: Sleeves.new(vertices), vertices }
}

fn Sleeved.moves_to(self, later: Sleeved) -> List<Point> {
  List.filled_by(@vertices.size, k => later.vertices[k] - @vertices[k])
}

data Frame { fraction: F64, part: Sleeved, hole: Sleeved, clearance: F64 }

// A clearance that may be under `floor` is given as 0.
fn Hollow.frame(self, fraction: F64, floor: F64 = thinnest) -> Frame {
  axes = @part_moves.axes_at(fraction)
  centered = Axes { ..axes, center: @hole_moves.axes_at(fraction).center }
  place = if @route is some(route) {
    route.at(fraction) / axes.unit
  } else {
    axes.local(centered.center)
  }

  part = Sleeved.new(@part.at(fraction).map(vertex => axes.local(vertex)))
  hole = Sleeved.new(@hole.at(fraction).map(vertex => place + centered.local(vertex)))
  Frame { fraction, clearance: part.sleeves.gap_to(hole.sleeves, floor), part, hole }
}

// The frames are close enough together for each vertex to go about straight from one to the next.
fn Frame.stays_clear_until(self, next: Frame) -> Bool {
  (part_moves, hole_moves) = (@part.moves_to(next.part), @hole.moves_to(next.hole))

  // To get to the side and back, the vertices would have to cover both clearances.
  longest(part_moves) + longest(hole_moves) <= 0.9 * (@clearance + next.clearance)
    or Drift.new(@part.sleeves, part_moves).stays_clear_of(Drift.new(@hole.sleeves, hole_moves))
}

fn longest(moves: [Point]) -> F64 {
  var square = 0.0
  for each in moves { square = max(square, each.length_squared()) }
  square.sqrt()
}
