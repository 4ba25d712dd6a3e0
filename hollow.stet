// Finds out whether a hollow part's hole can be left alone. A *hollow* part has no holder, and has
// just one hole at each end. Its *stroke* is the least distance between the hole and its side, as a
// share of its reach.
//
// A hole that's left alone isn't fitted into each frame. So unlike a route's rehearsal, this looks
// at every vertex, and at frames so close together that the hole can't get to the side between
// them.
import ./geometry { Point, mix, perimeter_of }
import ./morph { Plan }
import ./motion { Axes, Motion }
import ./route { Route, full_size }
import ./sleeve { Drift, Sleeves }

// README.md promises a hundredth. This allows for a frame that reaches less far than its axes do.
const thinnest = 0.0025

// A hole goes along with its part, unless it would keep this many times the stroke apart.
const worthwhile = 1.5

const least_steps = 24
const longest_step = 1.0 / F64(least_steps)

// Most holes take a few dozen frames. Only those that are lost in rounding take this
// many, since their vertices never stop shaking.
const most_frames = 4000

// How an outline gets from its start to its finish.
pub type Passage =
  // It takes a route through its holder, and is made smaller wherever it's short of room.
  | fitted
  // It goes straight from one place in its holder to the other, at its full size.
  | carried
  // It morphs just as it would with no holder.
  | apart

// `route` is none if the hole is morphed apart.
type Hollow {
  part: read Plan,
  part_moves: Motion,
  hole: read Plan,
  hole_moves: Motion,
  route: Route? = none,
}

fn Hollow.apart(part: Plan, hole: Plan) -> Hollow {
  Hollow { part, part_moves: part.motion(), hole, hole_moves: hole.motion() }
}

// `passage` is that of a hole that goes along with its part. It should go apart instead if it would
// keep a thicker stroke than `to_beat`, which is none if the ends rule that out.
pub data Verdict { passage: Passage, to_beat: F64? = none }

// The hole's plan has to count its turn from the part's.
pub fn try_carrying(part: Plan, hole: Plan) -> Verdict {
  var hollow = Hollow.apart(part, hole)
  if hollow.part_moves.is_ever_lost() { return Verdict { passage: :fitted } }
  hollow.route = Route.of_pair(hollow.hole_moves, hollow.part_moves)

  stroke = hollow.least_stroke()
  to_beat = worthwhile * if stroke > 0.0 and keeps_its_size(hole) { stroke } else { thinnest }
  Verdict {
    passage: if stroke > 0.0 { :carried } else { :fitted },
    to_beat: if [0.0, 1.0].all(end => hollow.frame(end).stroke > to_beat) { to_beat } else { none },
  }
}

pub fn stroke_apart(part: Plan, hole: Plan) -> F64 { Hollow.apart(part, hole).least_stroke() }

// A plan makes its own frames smaller where they'd reach too far.
fn keeps_its_size(hole: Plan) -> Bool {
  (first, last) = (perimeter_of(hole.at(0.0)), perimeter_of(hole.at(1.0)))
  every step in 1..least_steps {
    fraction = F64(step) / F64(least_steps)
    perimeter_of(hole.at(fraction)) >= full_size * mix(first, last, fraction)
  }
}

// Returns the least stroke that's seen on the way, or 0 if it may be under the thinnest.
fn Hollow.least_stroke(self) -> F64 {
  // A target's hole is inside its part, so one that never meets the side is always inside.
  var here = @frame(0.0), least = here.stroke, step = longest_step
  for _ in 0..most_frames {
    if least == 0.0 or here.fraction == 1.0 { return least }
    next = @frame(min(here.fraction + step, 1.0))
    least = min(least, next.stroke)
    if here.stays_clear_until(next) {
      (here, step) = (next, min(1.2 * step, longest_step))
    } else {
      step /= 2.0
    }
  }

  0.0
}

// One of a frame's outlines, in the part's own axes.
data Figure { vertices: List<Point>, sleeves: Sleeves }

fn Figure.new(take vertices: List<Point>) -> Figure {
  Figure { sleeves: Sleeves.new(vertices), vertices }
}

fn Figure.moves_to(self, later: Figure) -> List<Point> {
  List.filled_by(@vertices.size, k => later.vertices[k] - @vertices[k])
}

data Frame { fraction: F64, part: Figure, hole: Figure, stroke: F64 }

fn Hollow.frame(self, fraction: F64) -> Frame {
  axes = @part_moves.axes_at(fraction)
  centered = Axes { ..axes, center: @hole_moves.axes_at(fraction).center }
  place = if @route is some(route) {
    route.at(fraction) / axes.unit
  } else {
    axes.local(centered.center)
  }

  part = Figure.new(@part.at(fraction).map(vertex => axes.local(vertex)))
  hole = Figure.new(@hole.at(fraction).map(vertex => place + centered.local(vertex)))
  Frame { fraction, stroke: part.sleeves.gap_to(hole.sleeves, thinnest), part, hole }
}

// The frames are close enough together for each vertex to go about straight from one to the next.
fn Frame.stays_clear_until(self, next: Frame) -> Bool {
  (part_moves, hole_moves) = (@part.moves_to(next.part), @hole.moves_to(next.hole))

  // To get to the side and back, the vertices would have to cover both strokes.
  longest(part_moves) + longest(hole_moves) <= 0.9 * (@stroke + next.stroke)
    or Drift.new(@part.sleeves, part_moves).stays_clear_of(Drift.new(@hole.sleeves, hole_moves))
}

fn longest(moves: [Point]) -> F64 {
  var square = 0.0
  for each in moves { square = max(square, each.length_squared()) }
  square.sqrt()
}
