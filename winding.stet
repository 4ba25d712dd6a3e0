// Decides which way an outline runs, and whether two outlines run opposite ways.
//
// An outline's *winding* is nearly always the sign of its area. But if it's thin and touches
// itself, flaws may have decided that sign. It then goes by its ink, or failing that by its mended
// shape. Slipped corners can mislead those too, so a thin, tangled outline is walked the way that
// makes it a copy of the other, if there is one. A frame that's only a point has no winding at all.
import ./crossing { touches_itself }
import ./flaws { flaw_share, mend }
import ./geometry { Bounds, Point, negligible, relative_area }
import ./ink { Ink, ink_of }
import ./morph { Pin, runs_clockwise, shows_its_direction }
import ./outline { Outline }
import ./pins { go_backward }
import ./symmetry { likeness, slip, slipped_turn }
import ./walk { Walk }

// An outline shows its direction if this many times as much ink runs one way as the other.
const clear_lead = 4.0

// A hairline fits about as well either way round, so just missing the limit one way shows nothing.
const near_miss = 1.25

pub type Winding = counterclockwise | clockwise

// Returns the sign of an area, or of a turn, that goes this way.
pub fn Winding.sign(self) -> F64 {
  if self is :counterclockwise { 1.0 } else { -1.0 }
}

// Returns the way that an outline runs round its area, or none if it has no area on balance, as
// with a line or an even figure of eight.
pub fn winding_of(corners: [Point]) -> Winding? {
  claim if shows_its_direction(corners) {
    result == if runs_clockwise(corners) { Winding.clockwise } else { Winding.counterclockwise }
  }

  area = relative_area(corners)
  as_drawn = try winding_for(area)
  if area.abs() > flaw_share { return as_drawn }

  // Flaws may account for so small an area, but mending mustn't turn a hairline over.
  as_seen = winding_of_ink(corners) else mended_winding(corners, as_drawn)
  if as_seen != as_drawn and touches_itself(corners) { as_seen } else { as_drawn }
}

// Returns none if neither way clearly has more ink, as with a figure of eight.
fn winding_of_ink(corners: [Point]) -> Winding? {
  Ink { counterclockwise, clockwise } = ink_of(corners)
  if counterclockwise > clear_lead * clockwise + negligible { return :counterclockwise }
  if clockwise > clear_lead * counterclockwise + negligible { :clockwise } else { none }
}

fn mended_winding(corners: [Point], guess: Winding) -> Winding? {
  mended = mend(corners)
  area = relative_area(mended.corners)
  if mended.blur == 0.0 or area.abs() > mended.blur / 2.0 { return winding_for(area) }

  // If it's still in doubt, the turns decide. Those of a figure of eight cancel out.
  winding_for(Outline.new(mended.corners, guess, mended.limit).total_turn)
}

fn winding_for(signed: F64) -> Winding? {
  if signed.abs() < negligible {
    none
  } else if signed > 0.0 {
    :counterclockwise
  } else {
    :clockwise
  }
}

// Returns whether `b` has to be walked backward to go round the same way as `a`.
pub fn run_opposite_ways(a: [Point], b: [Point]) -> Bool {
  claim if shows_its_direction(a) and shows_its_direction(b) {
    result == (runs_clockwise(a) != runs_clockwise(b))
  }

  is_opposite = winding_of(a) is some(first) and winding_of(b) is some(second) and first != second

  // Slips may have decided a winding, so a copy is walked the way that makes it one. But a thin
  // shape's mirror image can pass for a copy too, and only a tangle shows that slips were at work.
  (is_a_thin, is_b_thin) = (is_thin(a), is_thin(b))
  has_slipped = (is_a_thin or is_b_thin)
    and is_copy_against_windings(a, b, is_opposite)
    and ((is_a_thin and is_tangled(a)) or (is_b_thin and is_tangled(b)))
  is_opposite != has_slipped
}

// Returns whether `b` is a copy of `a` when it's walked the other way from what the windings say.
fn is_copy_against_windings(a: [Point], b: [Point], is_opposite: Bool) -> Bool {
  as_wound = if is_opposite { b.reversed() } else { copy b }
  turn = turn_to_copy(a, as_wound.reversed()) else return false
  turn_as_wound = turn_to_copy(a, as_wound, near_miss) else return true

  // A figure of eight can be a copy both ways, and mustn't turn further than an even one would as
  // it's listed.
  is_opposite and turn_as_wound > turn + slipped_turn
}

// Returns whether an outline touches itself, other than by its flaws.
fn is_tangled(corners: [Point]) -> Bool {
  touches_itself(corners) and touches_itself(mend(corners).corners)
}

// Returns whether slips could account for an outline's area. Jitter makes any outline seem thin
// until it's mended, by lengthening its perimeter.
fn is_thin(corners: [Point]) -> Bool {
  relative_area(corners).abs() <= slip and relative_area(mend(corners).corners).abs() <= slip
}

fn turn_to_copy(from: [Point], to: [Point], leeway: F64 = 1.0) -> F64? {
  (a, b) = (mend(from).corners, mend(to).corners)
  found = try likeness(Outline.new(a, :counterclockwise), Outline.new(b, :counterclockwise), leeway)
  found.turn.abs()
}

// The two outlines of a morph, and the ways that they run. Their corners have been checked.
pub data Ends {
  from: [Point],
  to: [Point],
  // Whether `from` is another plan's frame, and is a point, or is but for rounding.
  is_from_point: Bool = false,
  from_winding: Winding?,
  // Whether to walk `to` backward. Going round the two in opposite directions would turn the shape
  // inside out.
  is_reversed: Bool,
}

pub fn Ends.new(from: [Point], to: [Point]) -> Ends {
  Ends { from, to, from_winding: winding_of(from), is_reversed: run_opposite_ways(from, to) }
}

// If the frame is only a point, `leading_pins` say which way to walk `to`, where they show a way.
pub fn Ends.from_frame(frame: [Point], to: [Point], leading_pins: [Pin] = []) -> Ends {
  if not is_only_a_point(frame, to) { return Ends.new(frame, to) }
  is_reversed = go_backward(leading_pins) else run_opposite_ways(frame, to)
  Ends { from: frame, to, is_from_point: true, from_winding: none, is_reversed }
}

// Returns whether a frame has vanished, or so nearly that its shape is lost in rounding. The target
// would be seen to crumple if it grew from that shape.
fn is_only_a_point(frame: [Point], to: [Point]) -> Bool {
  rounding = 1000.0 * F64.epsilon() * frame[0].max_abs_component()
  extent = Bounds.new(frame).extent()
  extent == 0.0 or extent < min(rounding, negligible * Bounds.new(to).extent())
}

// Returns the way that the frames are taken to run, given the walk round `to`.
pub fn Ends.winding(self, to_walk: Walk) -> Winding {
  shown = if @is_from_point {
    winding_of(to_walk.arrange(@to))
  } else {
    @from_winding else winding_of(@to)
  }

  shown else :counterclockwise
}
