// Plans an *only hole*, which is an outline that's alone in its holder at both ends. It gets up to
// three plans, so as to keep the stroke between the two:
//
// 1. The first moves and turns with its holder, as every held outline's does.
// 2. If that spins it into the side, it's planned again, to stay upright in its holder.
// 3. If its holder is an outermost part, and it might stay further from the side by ignoring that
//    part, it's planned as if it had no holder.
import ./boxes { has_even_stroke, have_same_strokes, is_box }
import ./geometry { mix, perimeter_of }
import ./hollow { Hollow, least_steps, longest_step, thinnest }
import ./matching { Carriage, is_spin }
import ./morph { Options, Pin, Plan, Problem, plan_between }
import ./route { full_size }
import ./seating { Member, Passage }
import ./winding { Ends }

// A hole goes along with its part, unless it would have this many times the clearance apart.
const worthwhile = 1.5

// README.md promises half. This allows for a stroke that's thinnest between two frames.
const kept_stroke = 2.0 / 3.0

// The holder may be a hole too, but it's called the part here.
pub fn plan_only_hole(ends: Ends, pins: [Pin], options: Options, part: Member) -> (Plan, Passage)
    fails Problem {
  claim if succeeds { result.0.is_true_to(ends.from, ends.to, pins) }

  var carriage = Carriage { turn: part.motion.turn }
  var hole = plan_between(ends, pins, options, carriage)

  // A hole is narrower than its part, so the search turns it sooner.
  may_spin = options.turn_cost == 0.0 or not pins.is_empty()
  if not may_spin and spins_into_side(part.plan, hole) {
    steadied = Carriage { ..carriage, is_steadied: true }
    upright = plan_between(ends, pins, options, steadied)
    if upright.hardly_bends() and keeps_its_stroke(part.plan, upright) {
      (carriage, hole) = (steadied, upright)
    }
  }

  // A part that's held may be made smaller, so only fitting each frame keeps its hole inside.
  if part.couple.holder is not none { return (hole, :fitted) }
  verdict = try_carrying(part.plan, hole)
  to_beat = verdict.to_beat else return (hole, verdict.passage)

  // If nothing carried the hole round, its plan is already the one that it would have apart.
  apart = if carriage == Carriage {} { copy hole } else { plan_between(ends, pins, options) }
  if Hollow.apart(part.plan, apart).least_clearance() > to_beat {
    (apart, :apart)
  } else {
    (hole, verdict.passage)
  }
}

// Returns whether a hole spins in a part that hardly bends, and so spoils the stroke. Any spin
// spoils a box's, if it's even all the way round or the same at both ends.
fn spins_into_side(part: Plan, hole: Plan) -> Bool {
  turn = hole.motion().turn
  if not is_spin(turn - part.motion().turn) or not part.hardly_bends() { return false }
  (from, to) = ([part.at(0.0), hole.at(0.0)], [part.at(1.0), hole.at(1.0)])
  is_even = has_even_stroke(from[0], from[1]) and has_even_stroke(to[0], to[1])
  if is_even or have_same_strokes(from, to) { return true }

  // A hole that stays upright in a part that turns may lie almost on its target, and mustn't be
  // made to spin. But an outlined box has to keep its stroke.
  are_boxes = from.all(each => is_box(each)) and to.all(each => is_box(each))
  (is_spin(turn) or are_boxes) and not keeps_its_stroke(part, hole)
}

// Returns whether a hole that goes along with its part keeps most of the thinner end's stroke.
fn keeps_its_stroke(part: Plan, hole: Plan) -> Bool {
  hollow = Hollow.carried(part, hole) else return false
  least = kept_stroke * min(hollow.stroke_at(0.0), hollow.stroke_at(1.0))
  every step in 1..least_steps { hollow.stroke_at(F64(step) * longest_step) > least }
}

// `passage` is that of a hole that goes along with its part. It should go apart instead if it would
// have more clearance than `to_beat`, which is none if the ends rule that out.
data Verdict { passage: Passage, to_beat: F64? = none }

fn try_carrying(part: Plan, hole: Plan) -> Verdict {
  hollow = Hollow.carried(part, hole) else return Verdict { passage: :fitted }
  clearance = hollow.least_clearance()
  to_beat = worthwhile * if clearance > 0.0 and keeps_its_size(hole) { clearance } else { thinnest }
  Verdict {
    passage: if clearance > 0.0 { :carried } else { :fitted },
    to_beat: if [0.0, 1.0].all(end => hollow.clearance_at(end) > to_beat) { to_beat } else { none },
  }
}

// A plan makes its own frames smaller where they'd reach too far.
fn keeps_its_size(hole: Plan) -> Bool {
  (first, last) = (perimeter_of(hole.at(0.0)), perimeter_of(hole.at(1.0)))
  every step in 1..least_steps {
    fraction = F64(step) / F64(least_steps)
    perimeter_of(hole.at(fraction)) >= full_size * mix(first, last, fraction)
  }
}
