// Settles which way an outline turns where it doubles back.
//
// A flaw or rounding can decide whether it seems to turn left or right there, and the wrong choice
// would make the morph unwind a loop that can't be seen. So a hairpin turns the way that its sides
// show where they part.
import math { pi, tau }
import ./geometry { negligible }
import ./winding { Winding }

// A corner that turns more than this is a hairpin, whose two sides a flaw could have swapped.
pub const hairpin = 2.0 * pi / 3.0

// Beyond this turn, a side runs back along itself, and no longer shows where it lies.
const fold = 5.0 * pi / 6.0

// An outline with more loops than this was drawn with them, as a spirograph is, however narrow they
// are.
const most_stray_loops = 3

// Turn k comes at the end of length k. `unseen` is the widest gap that's too small to see.
pub fn settle_hairpins(edit turns: List<F64>, lengths: [F64], winding: Winding, unseen: F64) {
  sign = winding.sign()
  measured = copy turns

  // Jitter can make one side of a line a little longer than the other, so this is short of half a
  // lap.
  far_end = 0.45 * lengths.sum()
  var reversals = List<Size>(), doubts = List<(F64, Size)>()
  for k, turn in measured {
    if turn.abs() <= hairpin { continue }
    Parting { reach, gap } = parting_from(k, measured, lengths, unseen, far_end)

    // Sides that never part are those of a line, whose ends both turn with the outline.
    side = if gap.abs() > unseen { gap } else if reach == far_end { sign } else { 0.0 }
    is_overruled = side.sign() == -turn.sign()
    if is_overruled { turns[k] -= tau * turn.sign() }
    if side == 0.0 and turn.abs() > pi - negligible {
      reversals.push(k)
    } else if side == 0.0 or is_overruled {
      doubts.push((gap.abs(), k))
    }
  }

  settle_reversals(edit turns, reversals, sign)
  settle_doubts(edit turns, doubts.sorted_by(((gap, _)) => gap).map(((_, k)) => k), sign)
}

// `gap` is how far apart a hairpin's sides are at the distance `reach` from its tip. It's positive
// if they're placed as they would be by a left turn.
data Parting { reach: F64, gap: F64 }

// Follows both sides of a hairpin until they're seen to part, one of them folds, or they reach
// `far_end`.
fn parting_from(tip: Size, turns: [F64], lengths: [F64], unseen: F64, far_end: F64) -> Parting {
  count = turns.size
  var back = tip, ahead = (tip + 1) % count, back_end = lengths[back], ahead_end = lengths[ahead]
  var reach = 0.0, gap = 0.0, angle = pi * turns[tip].sign() - turns[tip]
  loop {
    end = min(min(back_end, ahead_end), far_end)
    gap += (end - reach) * 2.0 * (angle.clamp(-pi, pi) / 2.0).sin()
    reach = end
    is_back = back_end <= ahead_end
    corner = if is_back { (back + count - 1) % count } else { ahead }
    if gap.abs() > unseen or reach == far_end or turns[corner].abs() > fold {
      return Parting { reach, gap }
    }

    angle -= turns[corner]
    if is_back {
      back = corner
      back_end += lengths[back]
    } else {
      ahead = (corner + 1) % count
      ahead_end += lengths[ahead]
    }
  }
}

// Settles the places where the outline doubles straight back, and whose sides don't show which way.
// Each is a spike, which turns with the outline, until that makes more than one lap. The rest are
// slits, and are told by the turns beside them.
fn settle_reversals(edit turns: List<F64>, take reversals: List<Size>, sign: F64) {
  count = turns.size
  for k in reversals { turns[k] = sign * pi }

  reversals.sort_by(k => -sign * (turns[(k + count - 1) % count] + turns[(k + 1) % count]))
  var laps = (sign * turns.sum() / tau).round()
  for k in reversals {
    if laps <= 1.0 { break }
    turns[k] = -sign * pi
    laps -= 1.0
  }
}

// Settles the hairpins whose sides fold again before they're seen to part, or part against the turn
// at the tip. As many are turned the other way as it takes to leave one lap, or none if that can't
// be done. `doubts` begins with the narrowest.
fn settle_doubts(edit turns: List<F64>, doubts: [Size], sign: F64) {
  excess = (turns.sum() / tau - sign).round().to_int() else panic("turns are finite")
  suspects = doubts.filter(k => turns[k] * F64(excess) > 0.0)
  if excess.abs() > min(suspects.size, most_stray_loops) { return }
  for k in suspects[..excess.abs()] { turns[k] -= tau * turns[k].sign() }
}
