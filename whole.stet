// Morphs one whole shape into another. A shape is a list of outlines, which are its parts and
// holes.
part of morph

import ./motion { Motion, Setting }
import ./nesting { Nesting }
import ./partners { Couple, Profile, axes_of, couples_among }
import ./seating { Seating }
import ./ties { Ties }

// A corner of each shape, which have to be matched. That pairs their outlines, and so their
// holders.
pub data ShapePin { from_outline: Int, from_corner: Int, to_outline: Int, to_corner: Int }

// Each number is the index of an outline, but for the last in `bad_corner`, which is the corner's.
pub type ShapeProblem =
  | no_corners(Side, Size)
  | bad_corner(Side, Size, Size)
  // These two cross or touch, and at least one of them has a holder.
  | outlines_touch(Side, Size, Size)
  | no_such_outline(ShapePin)
  | depths_differ(ShapePin)
  // These give two partners to one of their outlines, or to one that holds them.
  | two_partners(ShapePin, ShapePin)
  | pin_out_of_range(ShapePin)
  | pins_share_corner(ShapePin, ShapePin)
  | pins_cross(ShapePin, ShapePin, ShapePin)

ShapeProblem is Shown {
  fn text(self) -> Text {
    match self {
      :no_corners(side, index) => "outline {index} of the `{side.name}` shape has no corners"
      :bad_corner(side, index, corner) => "corner {corner} of outline {index} of the `{side.name}` shape isn't a number within {max_coordinate} of 0"
      :outlines_touch(side, a, b) =>
        "outlines {a} and {b} of the `{side.name}` shape cross or touch, but one has a holder"
      :no_such_outline(pin) => "the pin {pin.label()} names an outline that doesn't exist"
      :depths_differ(pin) => "the pin {pin.label()} joins outlines at different depths"
      :two_partners(a, b) => "the pins {a.label()} and {b.label()} give an outline two partners"
      :pin_out_of_range(pin) => "the pin {pin.label()} names a corner that doesn't exist"
      :pins_share_corner(a, b) => "the pins {a.label()} and {b.label()} share a corner"
      :pins_cross(a, b, c) => "the pins {a.label()}, {b.label()} and {c.label()} would cross"
    }
  }
}

fn ShapePin.label(self) -> Text {
  "{@from_corner}->{@to_corner} (outlines {@from_outline}->{@to_outline})"
}

// Describes one of the outlines that every frame has.
pub data FrameOutline {
  // The indexes of the outlines that it comes from and goes to. With no `from`, it grows from a
  // point, and with no `to`, it shrinks to one. That point counts as an outline with one corner.
  from: Size?,
  to: Size?,
  // The index of its holder in the frame, which is less than its own.
  holder: Size?,
  is_hole: Bool,
  // Where each vertex begins and ends.
  matches: List<Match>,
  // Whether the vertices go backward through each of its two outlines.
  is_from_reversed: Bool,
  is_to_reversed: Bool,
}

pub type ShapePlan {
  pub readonly outlines: List<FrameOutline>,
  plans: List<Plan>,
  seating: Seating,
}

// Matches two shapes. Each is a list of closed outlines, in any order and direction.
pub fn plan_shapes(
  from: [List<Point>],
  to: [List<Point>],
  pins: [ShapePin] = [],
  options: Options = Options {},
) -> ShapePlan fails ShapeProblem {
  (from_nesting, to_nesting) = (nesting_of(from, :from), nesting_of(to, :to))
  tied = Ties.new(pins, from_nesting, to_nesting)
  (from_axes, to_axes) = (axes_of(from), axes_of(to))
  var couples = couples_among(
    Map.of(from_nesting.unheld, k => (k, Profile.new(from[k], from_axes))),
    Map.of(to_nesting.unheld, k => (k, Profile.new(to[k], to_axes))),
    tied,
    none,
  )

  // What a pair holds can only be paired once it's known how that pair turns and bends.
  var outlines = List<FrameOutline>(), plans = List<Plan>(), motions = List<Motion>()
  while plans.size < couples.size {
    couple = couples[plans.size]
    turn = if couple.holder is some(holder) { motions[holder].turn } else { 0.0 }
    (first, last) = (couple.start(from, to), couple.finish(from, to))
    found = plan_turning(first, last, tied.pins_on(couple.from), options, turn) catch problem {
      fail problem_with(couple, problem)
    }

    moves = Motion.new(found.start, found.finish)

    from_held = from_nesting.held_by(couple.from)
    to_held = to_nesting.held_by(couple.to)
    if from_held.size + to_held.size > 0 {
      start = Setting.new(found.start.vertices, moves.axes_at(0.0))
      finish = Setting.new(found.finish.vertices, moves.axes_at(1.0))
      couples += couples_among(
        Map.of(from_held, k => (k, Profile.held_at_start(from[k], start, finish))),
        Map.of(to_held, k => (k, Profile.held_at_finish(to[k], start, finish))),
        tied,
        plans.size,
      )
    }

    is_hole = couple.holder is some(holder) and not outlines[holder].is_hole
    outlines.push(
      FrameOutline.new(
        couple,
        found,
        is_hole,
        winding_of(first) else winding_of(found.finish.vertices),
      )
    )
    plans.push(found)
    motions.push(moves)
  }

  ShapePlan { outlines, seating: Seating.new(couples, plans, motions), plans }
}

// Returns the shape at a fraction of the change, with an item for each of `outlines`. Parts have
// a positive area and holes a negative one, so it can be filled by the nonzero rule.
pub fn ShapePlan.at(self, fraction: Fraction) -> List<List<Point>> {
  alone = @plans.map(each => each.at(fraction))
  placed = @seating.placed(alone, fraction)
  List.filled_by(@outlines.size, k => {
    // Placing an outline rounds its corners, which have to be exact where it's as it was given.
    own = @outlines[k]
    is_given =
      (fraction == 0.0 and own.from is not none) or (fraction == 1.0 and own.to is not none)
    own.directed(if is_given { alone[k] } else { placed[k] })
  })
}

fn nesting_of(shape: [List<Point>], side: Side) -> Nesting fails ShapeProblem {
  for index, corners in shape {
    check_corners(corners, side) catch problem {
      if problem is :bad_corner(_, corner) { fail ShapeProblem.bad_corner(side, index, corner) }
      fail ShapeProblem.no_corners(side, index)
    }
  }

  Nesting.new(shape) catch touch {
    fail ShapeProblem.outlines_touch(side, touch.first, touch.second)
  }
}

// Returns a pair's refusal of its pins, with the outlines named.
fn problem_with(couple: Couple, problem: Problem) -> ShapeProblem {
  match problem {
    :no_corners(_) | :bad_corner(_, _) => panic("the corners were checked")
    :pin_out_of_range(pin) => :pin_out_of_range(pin.on(couple))
    :pins_share_corner(a, b) => :pins_share_corner(a.on(couple), b.on(couple))
    :pins_cross(a, b, c) => :pins_cross(a.on(couple), b.on(couple), c.on(couple))
  }
}

fn Pin.on(self, couple: Couple) -> ShapePin {
  (some(from_outline), some(to_outline)) =
    (couple.from, couple.to) else panic("only a pair has pins")
  ShapePin { from_outline, from_corner: @from, to_outline, to_corner: @to }
}

// `winding` is the way that the plan's own frames run, if they have any area.
fn FrameOutline.new(couple: Couple, found: Plan, is_hole: Bool, winding: Winding?) -> FrameOutline {
  is_backward = winding == if is_hole { Winding.counterclockwise } else { Winding.clockwise }
  FrameOutline {
    from: couple.from,
    to: couple.to,
    holder: couple.holder,
    is_hole,
    matches: if is_backward { backward(found.matches) } else { found.matches },
    is_from_reversed: is_backward,
    is_to_reversed: is_backward != found.is_reversed,
  }
}

// Returns a frame of the outline's own plan, running the way that a part or a hole should.
fn FrameOutline.directed(self, frame: [Point]) -> List<Point> {
  if @is_from_reversed { frame.reversed() } else { frame }
}

// Returns the same matches, as they're met by going round the other way.
fn backward(matches: [Match]) -> List<Match> {
  matches.reversed().map(each => Match { from: each.from.backward(), to: each.to.backward() })
}

fn Place.backward(self) -> Place {
  match self {
    :corner(_) => self
    :between(before, after, along) => :between(after, before, 1.0 - along)
  }
}
