// Finds out whether a hollow part's hole can be left alone. A *hollow* part has no holder, and has
// just one hole at each end. Its *stroke* is the least distance between the hole and its side, as a
// share of its reach.
//
// A hole that's left alone isn't fitted into each frame. So unlike a route's rehearsal, this looks
// at every vertex, and at frames so close together that the hole can't get to the side between
// them.
import ./boxes { has_even_stroke, have_same_strokes, is_box }
import ./geometry { Point, mix, perimeter_of }
import ./matching { is_spin }
import ./morph { Plan }
import ./motion { Axes, Motion }
import ./route { Route, full_size }
import ./sleeve { Drift, Sleeves }

// README.md promises a hundredth. This allows for a frame that reaches less far than its axes do.
const thinnest = 0.0025

// A hole goes along with its part, unless it would keep this many times the stroke apart.
const worthwhile = 1.5

// README.md promises half. This allows for a stroke that's thinnest between two frames.
const kept_stroke = 2.0 / 3.0

// A stroke that's thinner than this is taken for a hole that touches the side.
const hairline = 1e-6

const least_steps = 24
const longest_step = 1.0 / F64(least_steps)

// Most holes take a few dozen frames. Only those that are lost in rounding take this
// many, since their vertices never stop shaking.
const most_frames = 4000

// How an outline gets from its start to its finish.
pub type Passage =
  // It takes a route through its holder, and is made smaller wherever it's short of room.
  | fitted
  // It goes straight from one place in its holder to the other, at its full size.
  | carried
  // It morphs just as it would with no holder.
  | apart

// `route` is none if the hole is morphed apart.
type Hollow {
  part: read Plan,
  part_moves: Motion,
  hole: read Plan,
  hole_moves: Motion,
  route: Route? = none,
}

fn Hollow.apart(part: Plan, hole: Plan) -> Hollow {
  Hollow { part, part_moves: part.motion(), hole, hole_moves: hole.motion() }
}

// The hole's plan has to count its turn from the part's. This is none if the part has no axes to
// carry it in.
fn Hollow.carried(part: Plan, hole: Plan) -> Hollow? {
  hollow = Hollow.apart(part, hole)
  if hollow.part_moves.is_ever_lost() { return none }
  Hollow { ..hollow, route: Route.of_pair(hollow.hole_moves, hollow.part_moves) }
}

// Returns whether a hole spins in a part that hardly bends, and so spoils the stroke. Any spin
// spoils a box's, if it's even all the way round or the same at both ends. Here, the part can be
// any holder.
pub fn spins_into_side(part: Plan, hole: Plan) -> Bool {
  turn = hole.motion().turn
  if not is_spin(turn - part.motion().turn) or not part.hardly_bends() { return false }
  (from, to) = ([part.at(0.0), hole.at(0.0)], [part.at(1.0), hole.at(1.0)])
  is_even = has_even_stroke(from[0], from[1]) and has_even_stroke(to[0], to[1])
  if is_even or have_same_strokes(from, to) { return true }

  // A hole that stays upright in a part that turns may lie almost on its target, and mustn't be
  // made to spin. But an outlined box has to keep its stroke.
  are_boxes = from.all(each => is_box(each)) and to.all(each => is_box(each))
  (is_spin(turn) or are_boxes) and not keeps_its_stroke(part, hole)
}

// Returns whether a hole that goes along with its part keeps most of the thinner end's stroke, as
// it's drawn and not as a share.
pub fn keeps_its_stroke(part: Plan, hole: Plan) -> Bool {
  hollow = Hollow.carried(part, hole) else return false
  least = kept_stroke * min(hollow.width_at(0.0), hollow.width_at(1.0))
  every step in 1..least_steps { hollow.width_at(F64(step) * longest_step) > least }
}

fn Hollow.width_at(self, fraction: F64) -> F64 {
  @frame(fraction, floor: hairline).stroke * @part_moves.axes_at(fraction).unit
}

// `passage` is that of a hole that goes along with its part. It should go apart instead if it would
// keep a thicker stroke than `to_beat`, which is none if the ends rule that out.
pub data Verdict { passage: Passage, to_beat: F64? = none }

pub fn try_carrying(part: Plan, hole: Plan) -> Verdict {
  hollow = Hollow.carried(part, hole) else return Verdict { passage: :fitted }
  stroke = hollow.least_stroke()
  to_beat = worthwhile * if stroke > 0.0 and keeps_its_size(hole) { stroke } else { thinnest }
  Verdict {
    passage: if stroke > 0.0 { :carried } else { :fitted },
    to_beat: if [0.0, 1.0].all(end => hollow.frame(end).stroke > to_beat) { to_beat } else { none },
  }
}

pub fn stroke_apart(part: Plan, hole: Plan) -> F64 { Hollow.apart(part, hole).least_stroke() }

// A plan makes its own frames smaller where they'd reach too far.
fn keeps_its_size(hole: Plan) -> Bool {
  (first, last) = (perimeter_of(hole.at(0.0)), perimeter_of(hole.at(1.0)))
  every step in 1..least_steps {
    fraction = F64(step) / F64(least_steps)
    perimeter_of(hole.at(fraction)) >= full_size * mix(first, last, fraction)
  }
}

// Returns the least stroke that's seen on the way, or 0 if it may be under the thinnest.
fn Hollow.least_stroke(self) -> F64 {
  // A target's hole is inside its part, so one that never meets the side is always inside.
  var here = @frame(0.0), least = here.stroke, step = longest_step
  for _ in 0..most_frames {
    if least == 0.0 or here.fraction == 1.0 { return least }
    next = @frame(min(here.fraction + step, 1.0))
    least = min(least, next.stroke)
    if here.stays_clear_until(next) {
      (here, step) = (next, min(1.2 * step, longest_step))
    } else {
      step /= 2.0
    }
  }

  0.0
}

// One of a frame's outlines, in the part's own axes.
data Sleeved { vertices: List<Point>, sleeves: Sleeves }

fn Sleeved.new(take vertices: List<Point>) -> Sleeved {
  Sleeved { sleeves: Sleeves.new(vertices), vertices }
}

fn Sleeved.moves_to(self, later: Sleeved) -> List<Point> {
  List.filled_by(@vertices.size, k => later.vertices[k] - @vertices[k])
}

data Frame { fraction: F64, part: Sleeved, hole: Sleeved, stroke: F64 }

// A stroke that may be under `floor` is given as 0.
fn Hollow.frame(self, fraction: F64, floor: F64 = thinnest) -> Frame {
  axes = @part_moves.axes_at(fraction)
  centered = Axes { ..axes, center: @hole_moves.axes_at(fraction).center }
  place = if @route is some(route) {
    route.at(fraction) / axes.unit
  } else {
    axes.local(centered.center)
  }

  part = Sleeved.new(@part.at(fraction).map(vertex => axes.local(vertex)))
  hole = Sleeved.new(@hole.at(fraction).map(vertex => place + centered.local(vertex)))
  Frame { fraction, stroke: part.sleeves.gap_to(hole.sleeves, floor), part, hole }
}

// The frames are close enough together for each vertex to go about straight from one to the next.
fn Frame.stays_clear_until(self, next: Frame) -> Bool {
  (part_moves, hole_moves) = (@part.moves_to(next.part), @hole.moves_to(next.hole))

  // To get to the side and back, the vertices would have to cover both strokes.
  longest(part_moves) + longest(hole_moves) <= 0.9 * (@stroke + next.stroke)
    or Drift.new(@part.sleeves, part_moves).stays_clear_of(Drift.new(@hole.sleeves, hole_moves))
}

fn longest(moves: [Point]) -> F64 {
  var square = 0.0
  for each in moves { square = max(square, each.length_squared()) }
  square.sqrt()
}
