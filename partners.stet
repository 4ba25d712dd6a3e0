// Chooses which outline becomes which, by their sizes and places.
import graph
import ./geometry { Bounds, Point, balance, cos_sin, length_of, reach_of }
import ./motion { Axes, Setting }
import ./nesting { side_of }
import ./ties { Ties }

// An outline's size and place, in the axes of its shape or holder. `side` is that of a square with
// its area. One of the places is its own, and the other is where its holder would carry it.
pub data Profile { side: F64, width: F64, slant: Point, at_start: Point, at_finish: Point }

pub fn Profile.new(corners: [Point], axes: Axes) -> Profile {
  center = balance(corners).center
  unit = if axes.unit > 0.0 { axes.unit } else { 1.0 }
  width = 2.0 * reach_of(corners, center) / unit
  Profile {
    side: side_of(corners) / unit,
    width,
    slant: slant_of(corners.map(corner => Axes { ..axes, center }.local(corner)), width),
    at_start: axes.local(center),
    at_finish: axes.local(center),
  }
}

// Returns how much longer a centered outline is one way than the other, which is all that tells the
// bars of an X apart. It points at twice the angle, so that a bar's two ends agree.
fn slant_of(corners: [Point], width: F64) -> Point {
  var moment = Point.zero(), weight = 0.0
  for k, a in corners {
    b = corners[(k + 1) % corners.size]
    moment += (a.rotate(a) + a.rotate(b) + b.rotate(b)) * ((b - a).length() / 3.0)
    weight += (b - a).length() * width
  }

  if weight > 0.0 { moment / weight } else { moment }
}

pub fn Profile.held_at_start(corners: [Point], start: Setting, finish: Setting) -> Profile {
  own = Profile.new(corners, start.axes)
  Profile { ..own, at_finish: start.carried(own.at_start, finish) }
}

pub fn Profile.held_at_finish(corners: [Point], start: Setting, finish: Setting) -> Profile {
  own = Profile.new(corners, finish.axes)
  Profile { ..own, at_start: finish.carried(own.at_finish, start) }
}

// Returns the axes of the box round a whole shape.
pub fn axes_of(shape: [List<Point>]) -> Axes {
  corners: List<Point> = if shape.is_empty() {
    [Point.zero()]
  } else {
    shape.flat_map(each => each)
  }

  Bounds { low, high } = Bounds.new(corners)
  Axes { center: (low + high) / 2.0, unit: length_of(high - low) / 2.0, heading: cos_sin(0.0) }
}

// Two outlines that pair, or one that's left over. `holder` is the number of the couple that holds
// them.
pub data Couple { from: Size?, to: Size?, holder: Size? }

pub fn Couple.is_left_over(self) -> Bool { @from is none or @to is none }

pub fn Couple.start(self, from: [List<Point>], to: [List<Point>]) -> List<Point> {
  if @from is some(index) { from[index] } else { center_of(to, @to) }
}

pub fn Couple.finish(self, from: [List<Point>], to: [List<Point>]) -> List<Point> {
  if @to is some(index) { to[index] } else { center_of(from, @from) }
}

// Returns the point that stands in for the partner of an outline that's left over.
fn center_of(shape: [List<Point>], index: Size?) -> List<Point> {
  [balance(shape[index else panic("a couple has an outline")]).center]
}

// Pairs up outlines, given the profile for each one's index. Pairs come before those that are left
// over, and then the larger come first.
pub fn couples_among(
  from: Map<Size, Profile>,
  to: Map<Size, Profile>,
  ties: Ties,
  holder: Size?,
) -> List<Couple> {
  free_from = from.entry_list().filter(entry => ties.partner_of(entry.key) is none)
  free_to = to.entry_list().filter(entry => not ties.is_taken(entry.key))
  chosen = partners_for(free_from.map(entry => entry.value), free_to.map(entry => entry.value))

  var couples = List<Couple>()
  for index, _ in from {
    if ties.partner_of(index) is some(partner) {
      couples.push(Couple { from: index, to: partner, holder })
    }
  }

  for k, entry in free_from {
    couples.push(Couple { from: entry.key, to: chosen[k].map(other => free_to[other].key), holder })
  }

  for k, entry in free_to {
    if not chosen.has(k) { couples.push(Couple { from: none, to: entry.key, holder }) }
  }

  couples.sorted_by(each => (each.is_left_over(), -side_in(from, each.from) - side_in(to, each.to)))
}

fn side_in(profiles: Map<Size, Profile>, index: Size?) -> F64 {
  key = index else return 0.0
  profiles.get(key)?.side else panic("pins only pair outlines whose holders are paired")
}

fn Profile.difference(self, other: Profile) -> F64 {
  places =
    (@at_start - other.at_start).length_squared() + (@at_finish - other.at_finish).length_squared()
  (@side - other.side).powi(2)
    + (@width - other.width).powi(2)
    + (@slant - other.slant).length_squared()
    + places / 2.0
}

// Makes as many pairs as there can be, with the least difference in all. Returns the index in `to`
// of each partner.
fn partners_for(from: [Profile], to: [Profile]) -> List<Size?> {
  var most = 1.0
  for a in from {
    for b in to { most = max(most, a.difference(b)) }
  }

  var costs = List<u32>()
  for a in from {
    for b in to {
      cost = (a.difference(b) / most * F64(u32.max_value())).round()
      costs.push(u32(cost.to_int() else panic("differences are finite")))
    }
  }

  graph.min_cost_assignment(from.size, to.size, costs).map(partner => partner.map(k => Size(k)))
}
