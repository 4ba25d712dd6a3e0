// Checks that shapes keep their area on the way, through the calls that a user has.
import morph { Options, Pin, Plan, Point, plan }
import ./helpers/checks { expect_no_jump, expect_rules }
import ./helpers/frames { frames_of }
import ./helpers/icons { IconNumber, icons, letter_m, letter_s }
import ./helpers/measures { area, difference, perimeter, plumpness }
import ./helpers/outlines {
  Sketch, blob, box, direction, looped_bar, outline_of, points, polygon, rectangle, relisted,
  turned,
}
import ./helpers/pins { good_pins }

// Areas are signed, so a part that's inside out counts against them.
fn expect_area_kept(from: [Point], to: [Point], found: Plan) {
  for step in 1..=50 {
    frame = found.at(F64(step) / 50.0)
    expect area(frame) >= 0.75 * min(area(from), area(to))
    expect plumpness(frame) >= 0.75 * min(plumpness(from), plumpness(to))
  }
}

fn expect_no_shriveling(from: [Point], to: [Point], found: Plan) {
  expect_area_kept(from, to, found)

  // Keeping the area mustn't make the shape lurch.
  var previous = found.at(0.0)
  for step in 1..=50 {
    frame = found.at(F64(step) / 50.0)
    stride = difference(frame.map(p => p - frame[0]), previous.map(p => p - previous[0]))
    expect stride <= 0.1 * max(perimeter(from), perimeter(to))
    previous = frame
  }
}

test "an M with two awkward pins keeps its area on the way to an S" {
  (from, to) = (letter_m(), letter_s())
  found = plan(from, to, [Pin { from: 1, to: 11 }, Pin { from: 5, to: 10 }])
  expect_no_shriveling(from, to, found)
  expect_rules(from, to, found)
  expect_no_jump(found)
}

test "it keeps its area when it's listed clockwise too" {
  found =
    plan(letter_m().reversed(), letter_s(), [Pin { from: 10, to: 11 }, Pin { from: 6, to: 10 }])
  expect -area(found.at(F64(each(1..10)) / 10.0)) >= 0.75 * area(letter_s())
}

test "no letter or icon shrivels on the way to another" {
  set_time_limit(120s)
  from = icons()[each(0..17)]
  for to in icons() { expect_no_shriveling(from, to, plan(from, to)) }
}

type Count = Int where 3 <= it <= 30
type UntangledOutline = icon(IconNumber) | blob(Count, u64)

fn UntangledOutline.corners(self) -> List<Point> {
  match self {
    :icon(number) => icons()[number]
    :blob(count, seed) => blob(count, seed).map(corner => corner * 10.0)
  }
}

test "no shape shrivels or jumps, whatever its pins and options" (
  from_shape: UntangledOutline,
  to_shape: UntangledOutline,
  angle: u8,
  drawn: [(u8, u8); 2],
  options: Options?,
) {
  set_time_limit(120s)
  (from, to) = (from_shape.corners(), turned(to_shape.corners(), F64(angle)))
  pins = good_pins(drawn, from, to)
  for count in 0..=pins.size {
    found = plan(from, to, pins[..count], options else Options {})
    expect_no_shriveling(from, to, found)
    expect_rules(from, to, found)
    expect_no_jump(found)
  }
}

// Mending its narrow end makes two of its sides cross.
fn splinter() -> List<Point> {
  points([
    (2160, 237),
    (2190, 196),
    (8540, 102),
    (2420, 217),
    (9430, 100),
    (5230, 185),
    (7440, 173),
    (8370, 253),
  ])
}

test "mending a thin shape's narrow end doesn't give it a loop to unwind" {
  to = icons()[each(0..17)].map(corner => corner * 1000.0)
  expect_no_shriveling(splinter(), to, plan(splinter(), to))
}

test "a closing corner that misses doesn't turn a thin shape inside out" {
  from = splinter() + [Point { x: 2159.99, y: 236.99 }]
  to = icons()[each(0..17)].map(corner => corner * 1000.0)
  expect_no_shriveling(from, to, plan(from, to))
}

test "a thin shape doesn't shrivel or turn inside out" (
  from_shape: UntangledOutline,
  to_shape: UntangledOutline,
  thinness: Count,
  drawn: [(u8, u8); 2],
) {
  set_time_limit(120s)
  from = from_shape.corners().map(corner => Point { ..corner, x: corner.x * 3.0 * F64(thinness) })
  to = to_shape.corners().map(corner => corner * F64(thinness))
  pins = good_pins(drawn, from, to)
  for count in 0..=pins.size {
    found = plan(from, to, pins[..count])
    expect_right_side_out(found)
    expect_no_shriveling(from, to, found)
  }
}

test "a hairline keeps its area as it bends into a Z" {
  from = points([(23, -11), (8668, 18024), (8623, 18045), (-23, 11)])
  to = points([(8841, 11061), (-1159, 9958), (9877, 1114), (-3, 25)])
    + points([(3, -25), (10002, 1078), (-1033, 9922), (8846, 11011)])
  expect_no_shriveling(from, to, plan(from, to, [Pin { from: 3, to: 0 }, Pin { from: 0, to: 1 }]))
}

type Bend = Int where -80 <= it <= 80
type Headings = List<Bend> where 1 <= it.size <= 4

// Returns a strip that's narrower than a flaw. It has a leg at each heading, in degrees.
fn bent_hairline(headings: Headings, thinness: Count) -> List<Point> {
  var path: List<Point> = [Point.zero()]
  for k, heading in headings { path.push(path[k] + direction(F64(heading).to_radians())) }
  path + path.reversed().map(corner => Point { ..corner, y: corner.y + 0.01 / F64(thinness) })
}

test "no hairline shrivels or jumps" (
  from_headings: Headings,
  to_headings: Headings,
  thinness: Count,
  drawn: [(u8, u8); 2],
) {
  set_time_limit(120s)
  (from, to) = (bent_hairline(from_headings, thinness), bent_hairline(to_headings, thinness))
  pins = good_pins(drawn, from, to)
  for count in 0..=pins.size {
    found = plan(from, to, pins[..count])
    expect_no_shriveling(from, to, found)
    expect_rules(from, to, found)
    expect_no_jump(found)
  }

  // Most frames have area to spare, so more pins are tried.
  for k in 0..to.size {
    expect_area_kept(from, to, plan(from, to, [Pin { ..pins[0], to: k }]))
  }
}

fn expect_right_side_out(found: Plan) {
  for step in 1..50 { expect plumpness(found.at(F64(step) / 50.0)) >= -1e-9 }
}

test "a line, a hairline or a flattened T doesn't turn inside out on the way to a spiral" {
  flattened = icons()[4].map(corner => Point { ..corner, x: corner.x * 60.0 })
  from = each(points([(0, 0), (1000, 0)]), rectangle(1000, 1), flattened)
  to = icons()[7].map(corner => corner * 20.0)
  expect_right_side_out(plan(from, to, [Pin { from: 0, to: each(0..16) }]))
}

test "a bar with a small loop keeps its area on the way to a square" {
  (from, to) = (looped_bar().map(corner => corner * 10.0), rectangle(140, 140))
  expect_no_shriveling(from, to, plan(from, to))
}

type Percent = Int where 1 <= it <= 20

// A loop halfway along an edge, whose size is a share of that edge.
data Kink { edge: u8, size: Percent, is_inside: Bool }

fn Kink.added_to(self, corners: [Point]) -> List<Point> {
  listed = relisted(corners, Int(@edge) % corners.size)
  (start, end) = (listed[listed.size - 1], listed[0])
  unit = (end - start) * F64(@size) / 100.0
  height = if @is_inside { 1 } else { -1 }
  listed
    + points([(1, 0), (0, height), (-1, 0)]).map(step => start.mix(end, 0.5) + step.rotate(unit))
}

type Kinks = List<Kink> where it.size <= 3
type Tangle = looped(UntangledOutline, Kinks) | sketch(Sketch)

// Its area is never negative.
fn Tangle.corners(self) -> List<Point> {
  corners = match self {
    :sketch(sketch) => outline_of(sketch)
    :looped(shape, kinks) => {
      var looped = shape.corners()
      for kink in kinks { looped = kink.added_to(looped) }
      looped
    }
  }

  if area(corners) < 0.0 { corners.reversed() } else { corners }
}

test "no outline shrivels, however it crosses itself" (
  from_tangle: Tangle,
  to_tangle: Tangle,
  drawn: [(u8, u8); 2],
  options: Options?,
) {
  set_time_limit(120s)
  (from, to) = (from_tangle.corners(), to_tangle.corners())

  // With less area than this, a tangle doesn't show which side is its inside.
  if [from, to].any(corners => area(corners) <= 0.0021 * perimeter(corners).powi(2)) { return }
  pins = good_pins(drawn, from, to)
  for count in 0..=pins.size {
    expect_area_kept(from, to, plan(from, to, pins[..count], options else Options {}))
  }
}

test "a bar with a small loop doesn't writhe on the way to a square" {
  (from, to) = (looped_bar().map(corner => corner * 10.0), box(50, 50, 190, 190))
  for frame in frames_of(plan(from, to)) {
    expect frame.all(vertex => 40.0 <= vertex.x <= 200.0 and 40.0 <= vertex.y <= 200.0)
  }
}

// Returns the share of the perimeter that's on its way to swing over a quarter turn against the
// rest.
fn share_swung(found: Plan) -> F64 {
  (early, late) = (found.at(0.25), found.at(0.75))
  swings = List.filled_by(found.size(), k => {
    next = (k + 1) % found.size()
    (before, after) = (early[next] - early[k], late[next] - late[k])
    direction(before.cross(after).atan2(before.dot(after))) * (before.length() + after.length())
  })

  mean = Point { x: swings.sum(swing => swing.x), y: swings.sum(swing => swing.y) }
  swung =
    swings.filter(swing => swing.cross(mean).abs() > swing.dot(mean)).sum(swing => swing.length())
  swung / (perimeter(early) + perimeter(late))
}

test "a small loop on a regular polygon is unwound where it is" (
  from_count: Count,
  to_count: Count,
  drawn: Kink,
  angle: u8,
) {
  set_time_limit(120s)
  looped = Kink { ..drawn, size: min(drawn.size, 5) }.added_to(polygon(from_count))
  plain = turned(polygon(to_count), F64(angle))
  for found in [plan(looped, plain), plan(plain, looped)] { expect share_swung(found) <= 0.25 }
}
