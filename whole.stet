// Morphs one whole shape into another. A shape is a list of outlines, which are its parts and
// holes.
part of morph

import ./motion { Motion }
import ./nesting { Nesting }
import ./only_hole { plan_only_hole }
import ./partners { Couple, Profile, axes_of, couples_among }
import ./seating { Member, Passage, Seating }
import ./ties { Ties }
import ./winding { winding_of }

// A corner of each shape, which have to be matched. That pairs their outlines, and so their
// holders.
pub data ShapePin { from_outline: Int, from_corner: Int, to_outline: Int, to_corner: Int }

// Each number is the index of an outline, but for the last in `bad_corner`, which is the corner's.
pub type ShapeProblem =
  | no_corners(Side, Size)
  | bad_corner(Side, Size, Size)
  // These two cross or touch, and at least one of them has a holder.
  | outlines_touch(Side, Size, Size)
  | no_such_outline(ShapePin)
  | depths_differ(ShapePin)
  // These give two partners to one of their outlines, or to one that holds them.
  | two_partners(ShapePin, ShapePin)
  | pin_out_of_range(ShapePin)
  | pins_share_corner(ShapePin, ShapePin)
  | pins_cross(ShapePin, ShapePin, ShapePin)

ShapeProblem is Shown {
  fn text(self) -> Text {
    match self {
      :no_corners(side, index) => "outline {index} of the `{side.name}` shape has no corners"
      :bad_corner(side, index, corner) => {
        named = "corner {corner} of outline {index} of the `{side.name}` shape"
        "{named} isn't a number within {max_coordinate} of 0"
      }
      :outlines_touch(side, a, b) =>
        "outlines {a} and {b} of the `{side.name}` shape cross or touch, but one has a holder"
      :no_such_outline(pin) => "the pin {pin.label()} names an outline that doesn't exist"
      :depths_differ(pin) => "the pin {pin.label()} joins outlines at different depths"
      :two_partners(a, b) => "the pins {a.label()} and {b.label()} give an outline two partners"
      :pin_out_of_range(pin) => "the pin {pin.label()} names a corner that doesn't exist"
      :pins_share_corner(a, b) => "the pins {a.label()} and {b.label()} share a corner"
      :pins_cross(a, b, c) => "the pins {a.label()}, {b.label()} and {c.label()} would cross"
    }
  }
}

fn ShapePin.label(self) -> Text {
  "{@from_corner}->{@to_corner} (outlines {@from_outline}->{@to_outline})"
}

// Describes one of the outlines that every frame has.
pub data FrameOutline {
  // The indexes of the outlines that it comes from and goes to. With no `from`, it grows from a
  // point, and with no `to`, it shrinks to one. That point counts as an outline with one corner.
  from: Size?,
  to: Size?,
  // The index of its holder in the frame, which is less than its own.
  holder: Size?,
  is_hole: Bool,
  // Where each vertex begins and ends.
  matches: List<Match>,
  // Whether the vertices go backward through each of its two outlines.
  is_from_reversed: Bool,
  is_to_reversed: Bool,
}

pub type ShapePlan {
  pub readonly outlines: List<FrameOutline>,
  plans: List<Plan>,
  seating: Seating,
}
  claim @plans.size == @outlines.size
    and every k, each in @outlines { each.matches.size == @plans[k].size() }

// Matches two shapes. Each is a list of closed outlines, in any order and direction.
pub fn plan_shapes(
  from: [List<Point>],
  to: [List<Point>],
  pins: [ShapePin] = [],
  options: Options = Options {},
) -> ShapePlan fails ShapeProblem {
  claim if succeeds {
    every k, each in result.outlines { each.is_true_to(result.plans[k], from, to, pins) }
  }

  plan_nested(from, nesting_of(from, :from), to, pins, options)
}

internal fn Plan.motion(self) -> Motion { Motion.new(@start, @finish) }

// Returns whether the outline does little but turn and change its proportions.
internal fn Plan.hardly_bends(self) -> Bool { @finish.hardly_bends_from(@start) }

// Returns the shape at a fraction of the change, with an item for each of `outlines`. Parts have
// a positive area and holes a negative one, so it can be filled by the nonzero rule.
pub fn ShapePlan.at(self, fraction: Fraction) -> List<List<Point>> {
  claim result.size == @outlines.size
  claim every k, each in @outlines { result[k].size == each.matches.size }
  claim every k, each in @outlines {
    if fraction == 0.0 and each.from is not none {
      identical(result[k], each.directed(@plans[k].start.vertices))
    }
  }

  claim every k, each in @outlines {
    if fraction == 1.0 and each.to is not none {
      identical(result[k], each.directed(@plans[k].finish.vertices))
    }
  }

  alone = @plans.map(each => each.at(fraction))
  placed = @seating.placed(alone, fraction)
  List.filled_by(@outlines.size, k => {
    // Placing an outline rounds its corners, which have to be exact where it's as it was given.
    own = @outlines[k]
    is_given =
      (fraction == 0.0 and own.from is not none) or (fraction == 1.0 and own.to is not none)
    own.directed(if is_given { alone[k] } else { placed[k] })
  })
}

// Changes course: returns a new plan, from this one's frame at a fraction to a new target. That
// frame's outlines and vertices are those of `from` in its pins, matches and refusals. Each outline
// keeps its holder, even if it's only a point.
pub fn ShapePlan.redirected(
  self,
  fraction: Fraction,
  to: [List<Point>],
  pins: [ShapePin] = [],
  options: Options = Options {},
) -> ShapePlan fails ShapeProblem {
  claim if succeeds {
    every k, each in result.outlines { each.is_true_to(result.plans[k], @at(fraction), to, pins) }
  }

  // Whatever state the frame is in, it isn't refused.
  claim if fails :no_corners(side, _) { side is :to }
  claim if fails :bad_corner(side, _, _) { side is :to }
  claim if fails :outlines_touch(side, _, _) { side is :to }

  frame = @at(fraction)
  plan_nested(frame, Nesting.of_frame(frame, @outlines.map(each => each.holder)), to, pins, options)
}

fn nesting_of(shape: [List<Point>], side: Side) -> Nesting fails ShapeProblem {
  for index, corners in shape {
    check_corners(corners, side) catch problem {
      if problem is :bad_corner(_, corner) { fail ShapeProblem.bad_corner(side, index, corner) }
      fail ShapeProblem.no_corners(side, index)
    }
  }

  Nesting.new(shape) catch touch {
    fail ShapeProblem.outlines_touch(side, touch.first, touch.second)
  }
}

// Matches two shapes, given the holders in the first.
fn plan_nested(
  from: [List<Point>],
  from_nesting: Nesting,
  to: [List<Point>],
  pins: [ShapePin],
  options: Options,
) -> ShapePlan fails ShapeProblem {
  claim if succeeds {
    every k, each in result.outlines { each.is_true_to(result.plans[k], from, to, pins) }
  }

  to_nesting = nesting_of(to, :to)
  ties = Ties.new(pins, from_nesting, to_nesting)
  request = Request { from, to, from_nesting, to_nesting, pins, ties, options }

  // This works inward, since what a pair holds can only be paired once it's known how that pair
  // turns and bends.
  var couples = request.outermost_couples(), members = List<Member>()
  while members.size < couples.size {
    invariant every each in members { each.outline.is_true_to(each.plan, from, to, pins) }

    member = request.plan_couple(couples[members.size], members)
    couples += request.couples_in(member, members.size)
    members.push(member)
  }

  seating = Seating.new(members, from_nesting.is_of_frame)
  var outlines = List<FrameOutline>(), plans = List<Plan>()
  for member in take members {
    outlines.push(take member.outline)
    plans.push(take member.plan)
  }

  ShapePlan { outlines, plans, seating }
}

// Two shapes that are to be morphed, with all that's known before any pair is planned.
type Request {
  from: [List<Point>],
  to: [List<Point>],
  from_nesting: read Nesting,
  to_nesting: Nesting,
  pins: [ShapePin],
  ties: Ties,
  options: Options,
}

fn Request.outermost_couples(self) -> List<Couple> {
  (from_axes, to_axes) = (axes_of(@from), axes_of(@to))
  couples_among(
    Map.of(@from_nesting.unheld, k => (k, Profile.new(@from[k], from_axes))),
    Map.of(@to_nesting.unheld, k => (k, Profile.new(@to[k], to_axes))),
    @ties,
    none,
  )
}

// Pairs up the outlines in a holder, which has this index in the frame.
fn Request.couples_in(self, holder: Member, index: Size) -> List<Couple> {
  from_held = @from_nesting.held_by(holder.couple.from)
  to_held = @to_nesting.held_by(holder.couple.to)
  if from_held.is_empty() and to_held.is_empty() { return [] }

  (start, finish) = (holder.setting_at(0.0), holder.setting_at(1.0))
  couples_among(
    Map.of(from_held, k => (k, Profile.held_at_start(@from[k], start, finish))),
    Map.of(to_held, k => (k, Profile.held_at_finish(@to[k], start, finish))),
    @ties,
    index,
  )
}

// `earlier` has the members so far, and so the couple's holder.
fn Request.plan_couple(self, couple: Couple, earlier: [Member]) -> Member fails ShapeProblem {
  claim if succeeds { result.outline.is_true_to(result.plan, @from, @to, @pins) }

  // Without these, the claims on a change of course's refusals take the longer search.
  claim never fails :no_corners(_, _)
  claim never fails :bad_corner(_, _, _)
  claim never fails :outlines_touch(_, _, _)

  (first, last) = (couple.start(@from, @to), couple.finish(@from, @to))
  var pins = @pins.filter(pin => couple.from == pin.from_outline).map(pin => pin.corners())

  // Any match with a point is as good as another, and a pin spares the search from trying them all.
  if couple.is_left_over() { pins.push(Pin { from: 0, to: 0 }) }

  // The user didn't choose the way that a frame's point is listed, so the pins may lead either way.
  ends = if @from_nesting.is_of_frame {
    Ends.from_frame(first, last, pins)
  } else {
    Ends.new(first, last)
  }

  (found, passage) = @plan_in_holder(ends, pins, couple.holder, earlier) catch problem {
    fail problem_with(couple, problem)
  }

  is_hole = couple.holder is some(holder) and not earlier[holder].outline.is_hole
  winding = ends.from_winding else winding_of(found.finish.vertices)
  is_backward = winding == if is_hole { Winding.counterclockwise } else { Winding.clockwise }
  proof holds_backward(found, first, last, pins)
  outline = FrameOutline.new(couple, found, is_hole, is_backward)
  Member { couple, outline, motion: found.motion(), plan: found, passage }
}

// Plans a pair of outlines to go along with their holder, if they have one.
fn Request.plan_in_holder(
  self,
  ends: Ends,
  pins: [Pin],
  holder_index: Size?,
  earlier: [Member],
) -> (Plan, Passage) fails Problem {
  claim if succeeds { result.0.is_true_to(ends.from, ends.to, pins) }

  index = holder_index else return (plan_between(ends, pins, @options), :apart)
  holder = earlier[index]
  if @holds_just_one(holder.couple) { return plan_only_hole(ends, pins, @options, holder) }
  (plan_between(ends, pins, @options, Carriage { turn: holder.motion.turn }), :fitted)
}

// Returns whether a couple holds just one outline at each end.
fn Request.holds_just_one(self, couple: Couple) -> Bool {
  @from_nesting.held_by(couple.from).size == 1 and @to_nesting.held_by(couple.to).size == 1
}

fn FrameOutline.new(couple: Couple, own: Plan, is_hole: Bool, is_backward: Bool) -> FrameOutline {
  FrameOutline {
    from: couple.from,
    to: couple.to,
    holder: couple.holder,
    is_hole,
    matches: if is_backward { backward(own.matches) } else { own.matches },
    is_from_reversed: is_backward,
    is_to_reversed: is_backward != own.is_reversed,
  }
}

fn ShapePin.corners(self) -> Pin { Pin { from: @from_corner, to: @to_corner } }

// Returns a pair's refusal of its pins, with the outlines named.
fn problem_with(couple: Couple, problem: Problem) -> ShapeProblem {
  match problem {
    :no_corners(_) | :bad_corner(_, _) => panic("the corners were checked")
    :pin_out_of_range(pin) => :pin_out_of_range(pin.on(couple))
    :pins_share_corner(a, b) => :pins_share_corner(a.on(couple), b.on(couple))
    :pins_cross(a, b, c) => :pins_cross(a.on(couple), b.on(couple), c.on(couple))
  }
}

fn Pin.on(self, couple: Couple) -> ShapePin {
  (some(from_outline), some(to_outline)) =
    (couple.from, couple.to) else panic("only a pair has pins")
  ShapePin { from_outline, from_corner: @from, to_outline, to_corner: @to }
}

// Returns a frame of the outline's own plan, running the way that a part or a hole should.
fn FrameOutline.directed(self, frame: [Point]) -> List<Point> {
  if @is_from_reversed { frame.reversed() } else { frame }
}

// Returns the same matches, as they're met by going round the other way.
fn backward(matches: [Match]) -> List<Match> {
  matches.reversed().map(each => Match { from: each.from.backward(), to: each.to.backward() })
}

fn Place.backward(self) -> Place {
  match self {
    :corner(_) => self
    :between(before, after, along) => :between(after, before, 1.0 - along)
  }
}

// Whether one of a frame's outlines keeps the rules on corners, order and pins, given its own plan.
pub spec fn FrameOutline.is_true_to(
  self,
  own: Plan,
  from: [List<Point>],
  to: [List<Point>],
  pins: [ShapePin],
) -> Bool {
  (start, finish) = (@directed(own.start.vertices), @directed(own.finish.vertices))
  @matches.size == own.size()
    and (if @from is some(k) {
      k < from.size and traces(start, @matches.map(each => each.from), from[k], @is_from_reversed)
    })
    and (if @to is some(k) {
      k < to.size and traces(finish, @matches.map(each => each.to), to[k], @is_to_reversed)
    })
    and every pin in pins {
      if @from == pin.from_outline { is_matched(pin.corners(), @matches) }
    }
}

// Whether a frame has every corner of an outline exactly, and goes round it once in order.
pub spec fn traces(frame: [Point], places: [Place], corners: [Point], is_reversed: Bool) -> Bool {
  shows_every_corner(frame, places, corners)
    and goes_round_once(places, corners.size, is_reversed)
    and advances_along_edges(places)
    and every place in places { place.corner_behind() < corners.size }
}

pub spec fn Place.corner_behind(self) -> Int {
  match self {
    :corner(index) => index
    :between(index, _, _) => index
  }
}

// Going round a plan the other way keeps the same rules.
proof fn holds_backward(own: Plan, from: [Point], to: [Point], pins: [Pin]) {
  require traces(own.start.vertices, own.from_places(), from, false)
  require traces(own.finish.vertices, own.to_places(), to, own.is_reversed)
  require every pin in pins { is_matched(pin, own.matches) }

  spec matches = backward(own.matches)

  claim traces(own.start.vertices.reversed(), matches.map(each => each.from), from, true)
  claim traces(
    own.finish.vertices.reversed(),
    matches.map(each => each.to),
    to,
    not own.is_reversed,
  )
  claim every pin in pins { is_matched(pin, matches) }

  traces_backward(
    own.start.vertices,
    own.from_places(),
    matches.map(each => each.from),
    from,
    false,
  )
  traces_backward(
    own.finish.vertices,
    own.to_places(),
    matches.map(each => each.to),
    to,
    own.is_reversed,
  )
}

spec fn are_backward(turned_back: [Place], places: [Place]) -> Bool {
  turned_back.size == places.size
    and every k, place in turned_back { identical(place, places[places.size - 1 - k].backward()) }
}

proof fn traces_backward(
  frame: [Point],
  places: [Place],
  turned_back: [Place],
  corners: [Point],
  is_reversed: Bool,
) {
  require traces(frame, places, corners, is_reversed), are_backward(turned_back, places)
  claim traces(frame.reversed(), turned_back, corners, not is_reversed)

  count = places.size
  prove every k in 1..count {
    comes_after(turned_back[k - 1], turned_back[k], corners.size, not is_reversed)
  } by {
    at = count - 1 - k
    step_backward(
      places[if at == 0 { count - 1 } else { at - 1 }],
      places[at],
      places[at + 1],
      corners.size,
      is_reversed,
    )
  }

  step_backward(places[max(count - 2, 0)], places[count - 1], places[0], corners.size, is_reversed)
}

spec fn comes_after(place: Place, next: Place, size: Int, is_reversed: Bool) -> Bool {
  follows(place, next, size, is_reversed)
    and next.is_not_behind(place)
    and next.is_within_edge()
    and next.corner_behind() < size
}

// Only the step that leads to a place shows that its edge joins two neighbors.
proof fn step_backward(before: Place, place: Place, next: Place, size: Int, is_reversed: Bool) {
  require comes_after(before, place, size, is_reversed), comes_after(place, next, size, is_reversed)
  claim comes_after(next.backward(), place.backward(), size, not is_reversed)
}
