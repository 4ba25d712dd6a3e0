// Draws the outlines between two that have the same number of edges, by blending each edge's length
// and heading. Headings don't wrap, so blending them blends the turns between the edges too.
import math { pi, tau }
import vectors { vec2 }
import ./flaws { flaw_share }
import ./geometry {
  Balance, Point, area_of, balance, cos_sin, length_of, mix, negligible, perimeter_of, reach_of,
  relative_area, sides_of,
}
import ./winding { Winding }

// How much of the gap in a blended outline is closed by swinging its edges, beside changing their
// lengths. Lengths alone would keep every angle, but can't close a gap across a thin shape.
const swing = 0.25

// Edges whose ends are farther apart than this share of their length are curled before they're
// closed.
const widest_gap = 0.75

// A frame keeps this share of the smaller end's area, both as it is and for its perimeter.
const least_area = 0.8

// A frame may reach this many times as far from its center as the farther-reaching end.
const most_reach = 1.1

// A round usually makes up most of the area that's lacking, but a plump frame with loops takes
// many.
const inflation_rounds = 32

// Stopping while a frame lacked more plumpness than this would make the frames jump.
const near_enough = 1e-12

// A shape hardly bends if its edges' turns are typically within 20 degrees of its own.
const slight_bend = tau / 18.0

// `share` is the edge's share of the perimeter, or 0 if the outline is all in one place.
pub data Edge { share: F64, heading: F64 }

// `plumpness` is an outline's area in square perimeters, where a part that's inside out counts
// against it. `side` is that of a square with the same area, which can't overflow as the area
// could. `reach` is the distance from its center to its farthest vertex.
data Bulk { plumpness: F64, side: F64, reach: F64 }

fn Bulk.new(vertices: [Point], center: Point, perimeter: F64, winding: Winding) -> Bulk {
  plumpness = winding.sign() * relative_area(vertices)
  Bulk {
    plumpness,
    side: max(plumpness, 0.0).sqrt() * perimeter,
    reach: reach_of(vertices, center),
  }
}

pub type Pose {
  pub readonly vertices: List<Point>,
  winding: Winding,
  // These four describe the outline with its flaws mended.
  pub readonly edges: List<Edge>,
  perimeter: F64,
  pub readonly center: Point,
  bulk: Bulk,
  // How far each vertex is from its mended place. It's empty if there are no flaws.
  flaws: List<Point> = [],
  flawed_perimeter: F64,
  flawed_center: Point,
  flawed_bulk: Bulk,
} where edges.size == vertices.size

// `headings` has the heading of each edge, since one that has no length doesn't show it.
pub fn Pose.new(take vertices: [Point], headings: [F64], winding: Winding) -> Pose {
  require vertices.size >= 1, headings.size == vertices.size

  Balance { center, perimeter } = balance(vertices)
  sides = sides_of(vertices)
  edges = List.filled_by(sides.size, k => Edge {
    share: if perimeter > 0.0 { length_of(sides[k]) / perimeter } else { 0.0 },
    heading: headings[k],
  })

  bulk = Bulk.new(vertices, center, perimeter, winding)
  Pose {
    vertices,
    winding,
    edges,
    perimeter,
    center,
    bulk,
    flawed_perimeter: perimeter,
    flawed_center: center,
    flawed_bulk: bulk,
  }
}

// `headings` are those of the mended outline.
pub fn Pose.flawed(
  take vertices: [Point],
  mended: [Point],
  headings: [F64],
  winding: Winding,
) -> Pose {
  require mended.size == vertices.size

  flaws = List.filled_by(vertices.size, k => vertices[k] - mended[k])
  Balance { center: flawed_center, perimeter: flawed_perimeter } = balance(vertices)
  Pose {
    ..Pose.new(mended, headings, winding),
    vertices,
    flaws,
    flawed_perimeter,
    flawed_center,
    flawed_bulk: Bulk.new(vertices, flawed_center, flawed_perimeter, winding),
  }
}

// Takes whole turns off the headings, if the edges would otherwise make more than half a turn from
// `start` on average. An exact half turn stays as it is.
pub fn Pose.take_short_way(edit self, start: Pose) {
  claim identical(@vertices, old @vertices)

  if @perimeter == 0.0 or start.perimeter == 0.0 { return }
  turn = @turn_from(start)
  if turn.abs() <= pi + negligible { return }
  @add_turn(-tau * (turn / tau).round())
}

// Returns the mean of the edges' turns from `start`, by length.
pub fn Pose.turn_from(self, start: Pose) -> F64 {
  // On the way to or from a point, they all turn alike.
  if @perimeter == 0.0 or start.perimeter == 0.0 {
    return @edges[0].heading - start.edges[0].heading
  }

  var turn = 0.0
  for k, first in start.edges {
    weight = (first.share + @edges[k].share) / 2.0
    turn += weight * (@edges[k].heading - first.heading)
  }

  turn
}

pub fn Pose.hardly_bends_from(self, start: Pose) -> Bool {
  turn = @turn_from(start)
  var square = 0.0
  for k, first in start.edges {
    weight = (first.share + @edges[k].share) / 2.0
    square += weight * (@edges[k].heading - first.heading - turn).powi(2)
  }

  square.sqrt() <= slight_bend
}

pub fn Pose.add_turn(edit self, turn: F64) {
  claim identical(@vertices, old @vertices)

  for edit edge in @edges { edge.heading += turn }
}

// Returns the outline that's `fraction` of the way from one pose to another. Its center moves at an
// even rate. Its perimeter changes at one too, unless that would make it swell.
pub fn between(start: Pose, finish: Pose, fraction: F64) -> List<Point> {
  require start.edges.size >= 1, finish.edges.size == start.edges.size
  claim result.size == start.vertices.size

  count = start.edges.size
  center = start.center + (finish.center - start.center) * fraction
  (leaving, coming) = ((1.0 - fraction) * start.perimeter, fraction * finish.perimeter)
  perimeter = leaving + coming
  if perimeter == 0.0 { return List.filled(count, center) }

  // The work is done at a perimeter of 1, so that no size of outline can overflow or vanish.
  var rods = List.filled_by(count, k => {
    (first, last) = (start.edges[k], finish.edges[k])
    heading = mix(first.heading, last.heading, fraction)
    Rod { length: mix(first.share, last.share, coming / perimeter), direction: cos_sin(heading) }
  })

  curl_if_straight(edit rods)

  // Sides that bend at different times can close up or cross, so the area is put back too.
  least = least_plumpness(start.bulk, finish.bulk, perimeter)
  mended = filled_out(draw_closed(rods), least, start.winding, perimeter)
  if start.flaws.is_empty() and finish.flaws.is_empty() {
    scale = scale_to_fit(mended, Point.zero(), start.bulk, finish.bulk, start.winding)
    return mended.map(vertex => center + vertex * scale)
  }

  flawed_perimeter = mix(start.flawed_perimeter, finish.flawed_perimeter, fraction)
  var frame = with_flaws(mended, start, finish, fraction, flawed_perimeter)

  is_heavy = start.has_heavy_flaws() or finish.has_heavy_flaws()
  is_slight = not is_heavy and not start.has_long_flaws() and not finish.has_long_flaws()

  // Mending a hairline's ends takes away much of its area, which has to be kept too.
  if flawed_perimeter > 0.0 and is_slight {
    least_flawed = least_plumpness(start.flawed_bulk, finish.flawed_bulk, flawed_perimeter)
    scaled = frame.map(vertex => vertex / flawed_perimeter)
    frame = filled_out(scaled, least_flawed, start.winding, flawed_perimeter)
  }

  offset = balance(frame).center
  var scale = scale_to_fit(frame, offset, start.flawed_bulk, finish.flawed_bulk, start.winding)

  // A coil can have as much area as its shape, and mustn't be the reason that the shape shrivels.
  side = smaller_side(start.bulk, finish.bulk)
  if not is_slight and (start.has_bulky_flaws(side) or finish.has_bulky_flaws(side)) {
    scale = max(scale, least_scale(mended, side, start.winding))
  }

  // A heavy flaw is left out of the center, or the shape would be seen to swing round it.
  if is_heavy { return frame.map(vertex => center + vertex * scale) }

  flawed_center = start.flawed_center + (finish.flawed_center - start.flawed_center) * fraction
  frame.map(vertex => flawed_center + (vertex - offset) * scale)
}

// Returns the scale, of at most 1, that brings a frame's reach within the limit. It stops short
// where the frame would have less area than the smaller end.
fn scale_to_fit(frame: [Point], center: Point, first: Bulk, last: Bulk, winding: Winding) -> F64 {
  limit = most_reach * max(first.reach, last.reach)

  // Most frames are within the limit, and squares show that faster than lengths do.
  inverse = 1.0 / limit
  if frame.all(vertex => ((vertex - center) * inverse).length_squared() <= 1.0) { return 1.0 }

  fitted = limit / max(reach_of(frame, center), limit)
  max(fitted, least_scale(frame, smaller_side(first, last), winding))
}

// Returns the `side` of the end with less area. A line's area may be a rounding error, and frames
// would flicker if theirs were compared with it.
fn smaller_side(first: Bulk, last: Bulk) -> F64 {
  if min(first.plumpness, last.plumpness) < negligible { 0.0 } else { min(first.side, last.side) }
}

// Returns the scale that leaves a frame the area of a square with this side, or 1 if it has less.
fn least_scale(frame: [Point], side: F64, winding: Winding) -> F64 {
  if side == 0.0 { return 0.0 }
  own_side = max(winding.sign() * relative_area(frame), 0.0).sqrt() * perimeter_of(frame)
  side / max(own_side, side)
}

// Returns the plumpness that a frame with this perimeter mustn't fall below.
fn least_plumpness(first: Bulk, last: Bulk, perimeter: F64) -> F64 {
  // Slips can leave a line or a figure of eight with less than no area.
  slimmer = min(first.plumpness, last.plumpness)
  if slimmer < 0.0 { return slimmer }
  least_area * max(slimmer, (min(first.side, last.side) / perimeter).powi(2))
}

// Inflates an outline whose perimeter is about 1 until its plumpness is at least about `least`.
// It's then centered on the origin, and scaled to `perimeter`.
fn filled_out(
  take closed: List<Point>,
  least: F64,
  winding: Winding,
  perimeter: F64,
) -> List<Point> {
  claim result.size == closed.size

  var vertices = closed, drawn = balance(vertices)
  for _ in 0..inflation_rounds {
    lacking = least * drawn.perimeter.powi(2) - winding.sign() * area_of(vertices)
    if lacking <= near_enough { break }
    vertices = inflated(vertices, winding.sign() * lacking)
    drawn = balance(vertices)
  }

  length = if drawn.perimeter > 0.0 { drawn.perimeter } else { 1.0 }
  vertices.map(vertex => (vertex - drawn.center) / length * perimeter)
}

// Flaws that add under a thousandth to the perimeter can't pull the center as far as this.
fn Pose.has_heavy_flaws(self) -> Bool {
  length_of(@flawed_center - @center) > 2.0 * flaw_share * @perimeter
}

// Jitter or a coil this long changes an outline's plumpness in ways that can't be seen.
fn Pose.has_long_flaws(self) -> Bool { @flawed_perimeter > 1.1 * @perimeter }

// Returns whether flaws add or take away more area than a square with this side could spare.
fn Pose.has_bulky_flaws(self, side: F64) -> Bool {
  ((@flawed_bulk.side / side).powi(2) - (@bulk.side / side).powi(2)).abs() > 1.0 - least_area
}

// Puts both poses' flaws back on a frame that's centered on the origin. They turn with their edges,
// and those of the start fade out as those of the finish fade in. It ends up with `perimeter`.
fn with_flaws(
  mended: [Point],
  start: Pose,
  finish: Pose,
  fraction: F64,
  perimeter: F64,
) -> List<Point> {
  claim result.size == mended.size

  var faded = copy mended, lingering = copy mended
  for k in 0..mended.size {
    turn = finish.edges[k].heading - start.edges[k].heading
    (leaving, coming) = (start.flaw(k, turn * fraction), finish.flaw(k, turn * (fraction - 1.0)))
    faded[k] += leaving * (1.0 - fraction) + coming * fraction
    lingering[k] = leaving * fraction + coming * (1.0 - fraction)
  }

  // Jitter that has faded by half has lost more than half of its extra length, and scaling the
  // frame to make that up would swell it. So the flaws linger for as much of it as they can give.
  // That's nothing at either end, and a fixed number of guesses keeps the frames from jumping.
  most = 4.0 * fraction * (1.0 - fraction)
  longest = perimeter_of(moved(faded, lingering, most))

  // Lingering may add next to no length. With this much held in reserve, it still moves no vertex
  // further than the length that's lacking, and so doesn't set in all at once.
  reserve = lingering.map(length_of).max() else panic("a frame has a vertex")
  var frame = faded, length = perimeter_of(frame), amount = 0.0
  for _ in 0..3 {
    if length >= perimeter { break }
    amount = mix(amount, most, (perimeter - length) / (max(longest, perimeter) - length + reserve))
    frame = moved(faded, lingering, amount)
    length = perimeter_of(frame)
  }

  if length > 0.0 { frame.map(vertex => vertex / length * perimeter) } else { frame }
}

fn Pose.flaw(self, vertex: Size, turn: F64) -> Point {
  if @flaws.is_empty() { vec2(0.0, 0.0) } else { @flaws[vertex].rotate(cos_sin(turn)) }
}

fn moved(vertices: [Point], steps: [Point], amount: F64) -> List<Point> {
  List.filled_by(vertices.size, k => vertices[k] + steps[k] * amount)
}

// One of a frame's edges, before it's joined to the others. It can stretch and swing a little.
data Rod { length: F64, direction: Point }

// Returns how far a rod's end moves when it's pulled. Long rods give more than short ones,
// and all give more along their length than across it.
fn Rod.give(self, pull: Point) -> Point {
  (pull * swing + @direction * (@direction.dot(pull) * (1.0 - swing))) * @length
}

// Returns the way back from the end of the last rod to the start of the first.
fn gap_in(rods: [Rod]) -> Point {
  var gap = vec2(0.0, 0.0)
  for rod in rods { gap -= rod.direction * rod.length }
  gap
}

// The turns of outlines that cross themselves can cancel out, and closing a straight line would
// shrink it to a point. So the straighter the rods are, the more they're curled, up to a whole
// circle.
fn curl_if_straight(edit rods: [Rod]) {
  curl = tau * (gap_in(rods).length() - widest_gap) / (1.0 - widest_gap)
  if curl <= 0.0 { return }

  var from_middle = -0.5
  for edit rod in rods {
    angle = curl * (from_middle + rod.length / 2.0)
    rod.direction = rod.direction.rotate(cos_sin(angle))
    from_middle += rod.length
  }
}

// Lays the rods end to end. They seldom come back to where they began, so each gives way to the
// one pull that closes the gap. That's the least-squares way to share out the change.
fn draw_closed(rods: [Rod]) -> List<Point> {
  pull = pull_across(gap_in(rods), rods)
  var vertices = List<Point>(), pen = vec2(0.0, 0.0)
  for rod in rods {
    vertices.push(pen)
    pen += rod.direction * rod.length + rod.give(pull)
  }

  vertices
}

// Returns the pull that moves the end of the last rod across a gap.
fn pull_across(gap: Point, rods: [Rod]) -> Point {
  var give_x = vec2(0.0, 0.0), give_y = vec2(0.0, 0.0)
  for rod in rods {
    give_x += rod.give(vec2(1.0, 0.0))
    give_y += rod.give(vec2(0.0, 1.0))
  }

  // The divisor is at least `swing` times the square of the rods' whole length.
  vec2(gap.cross(give_y), give_x.cross(gap)) / give_x.cross(give_y)
}

// Adds about `area` to a closed outline, as if by pressure from inside. Its sides give way as they
// do in closing, so this too is the least-squares way to share out the change.
fn inflated(vertices: [Point], area: F64) -> List<Point> {
  claim result.size == vertices.size

  sides = sides_of(vertices)
  rods = sides.map(side => Rod { length: side.length(), direction: side.normalize_or_zero() })

  // A change to a side adds the most area if it's at right angles to the way to its middle.
  pushes = List.filled_by(sides.size, k => (vertices[k] + sides[k] / 2.0).rotate(vec2(0.0, 1.0)))
  var gap = vec2(0.0, 0.0)
  for k, rod in rods { gap -= rod.give(pushes[k]) }
  pull = pull_across(gap, rods)

  var steps = List<Point>(), step = vec2(0.0, 0.0), gain = 0.0
  for k, rod in rods {
    steps.push(step)
    change = rod.give(pushes[k] + pull)
    step += change
    gain += change.dot(pushes[k] + pull)
  }

  if gain > 0.0 { moved(vertices, steps, area / gain) } else { vertices }
}
