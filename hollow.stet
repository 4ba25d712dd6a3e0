// Finds out whether a hollow part's hole can be left alone. A *hollow* part has no holder, and has
// just one hole at each end. Its *stroke* is the least distance between the hole and its side, as a
// share of its reach.
//
// A hole that's left alone isn't fitted into each frame. So unlike a route's rehearsal, this looks
// at every vertex, and at frames so close together that the hole can't get to the side between
// them.
import ./geometry { Point, mix, perimeter_of }
import ./morph { Plan }
import ./motion { Axes, Motion }
import ./route { Route, full_size }
import ./sleeve { Sleeves }

// README.md promises a hundredth. This allows for a frame that reaches less far than its axes do.
const thinnest = 0.0025

// A hole goes along with its part, unless it would keep this many times the stroke apart.
const worthwhile = 1.5

const least_steps = 24
const longest_step = 1.0 / F64(least_steps)

// The thinnest stroke takes a few hundred frames. Only those that are lost in rounding take this
// many, since their vertices never stop shaking.
const most_frames = 4000

// How an outline gets from its start to its finish.
pub type Passage =
  // It takes a route through its holder, and is made smaller wherever it's short of room.
  | fitted
  // It goes straight from one place in its holder to the other, at its full size.
  | carried
  // It morphs just as it would with no holder.
  | apart

// `route` is none if the hole is morphed apart.
type Hollow {
  part: read Plan,
  part_moves: Motion,
  hole: read Plan,
  hole_moves: Motion,
  route: Route? = none,
}

fn Hollow.apart(part: Plan, hole: Plan) -> Hollow {
  Hollow { part, part_moves: part.motion(), hole, hole_moves: hole.motion() }
}

// `passage` is that of a hole that goes along with its part. It should go apart instead if it would
// keep a thicker stroke than `to_beat`, which is none if the ends rule that out.
pub data Verdict { passage: Passage, to_beat: F64? = none }

// The hole's plan has to count its turn from the part's.
pub fn try_carrying(part: Plan, hole: Plan) -> Verdict {
  var hollow = Hollow.apart(part, hole)
  if hollow.part_moves.is_ever_lost() { return Verdict { passage: :fitted } }
  hollow.route = Route.of_pair(hollow.hole_moves, hollow.part_moves)

  stroke = hollow.least_stroke()
  to_beat = worthwhile * if stroke > 0.0 and keeps_its_size(hole) { stroke } else { thinnest }
  Verdict {
    passage: if stroke > 0.0 { :carried } else { :fitted },
    to_beat: if [0.0, 1.0].all(end => hollow.frame(end).stroke > to_beat) { to_beat } else { none },
  }
}

pub fn stroke_apart(part: Plan, hole: Plan) -> F64 { Hollow.apart(part, hole).least_stroke() }

// A plan makes its own frames smaller where they'd reach too far.
fn keeps_its_size(hole: Plan) -> Bool {
  (first, last) = (perimeter_of(hole.at(0.0)), perimeter_of(hole.at(1.0)))
  every step in 1..least_steps {
    fraction = F64(step) / F64(least_steps)
    perimeter_of(hole.at(fraction)) >= full_size * mix(first, last, fraction)
  }
}

// Returns the least stroke that's seen on the way, or 0 if it may be under the thinnest.
fn Hollow.least_stroke(self) -> F64 {
  // A target's hole is inside its part, so one that never meets the side is always inside.
  var here = @frame(0.0), least = here.stroke, step = longest_step
  for _ in 0..most_frames {
    if least == 0.0 or here.fraction == 1.0 { return least }
    next = @frame(min(here.fraction + step, 1.0))
    least = min(least, next.stroke)

    // To get to the side and back, the vertices would have to cover both strokes.
    share = next.distance_from(here) / (here.stroke + next.stroke)
    step = min(step * 0.7 / max(share, 0.35), longest_step)
    if share <= 0.9 { here = next }
  }

  0.0
}

// The vertices are in the part's own axes.
data Frame { fraction: F64, part: List<Point>, hole: List<Point>, stroke: F64 }

fn Hollow.frame(self, fraction: F64) -> Frame {
  axes = @part_moves.axes_at(fraction)
  centered = Axes { ..axes, center: @hole_moves.axes_at(fraction).center }
  place = if @route is some(route) {
    route.at(fraction) / axes.unit
  } else {
    axes.local(centered.center)
  }

  part = @part.at(fraction).map(vertex => axes.local(vertex))
  hole = @hole.at(fraction).map(vertex => place + centered.local(vertex))
  Frame { fraction, stroke: Sleeves.new(part).gap_to(Sleeves.new(hole), thinnest), part, hole }
}

// Returns the most that the hole and the side can have closed in on each other between two frames.
fn Frame.distance_from(self, other: Frame) -> F64 {
  farthest_move(other.part, @part) + farthest_move(other.hole, @hole)
}

fn farthest_move(before: [Point], after: [Point]) -> F64 {
  var square = 0.0
  for k, vertex in before { square = max(square, (after[k] - vertex).length_squared()) }
  square.sqrt()
}
