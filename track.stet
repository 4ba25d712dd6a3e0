// Chooses the stations on an outline, which are the places that the search may match with each
// other.
//
// A corner that isn't a station is still in the plan. It keeps its place in proportion between the
// stations on either side.
import ./geometry { Point, balance, length_of, mix, nearest_on, negligible }
import ./outline { Outline }
import ./pairing { Piece }

// Long edges get stations of their own, so that a corner can land partway along one. No piece is
// longer than the perimeter divided by this.
const least_pieces = 48

// `next_corner` is the position of the first corner at or after the station.
pub data Station { distance: F64, next_corner: Int, is_corner: Bool }

// Piece k runs from station k to the next. Both lists go round twice, so that any lap is a slice.
// `fixed` has the index of the station for each corner that was asked for.
// `doubt` is the angle that flaws may have put a piece's heading out by.
pub data Track {
  size: Size,
  stations: List<Station>,
  pieces: List<Piece>,
  fixed: List<Int>,
  doubt: F64,
}

// `fixed` has the positions of corners that must be stations, rising within one lap. The track
// begins at the first of them, or at a prominent corner if there are none. Up to `detail` more
// corners become stations.
//
// Differences within `blur`, a share of the perimeter, don't add a station. If flaws did, a flawed
// square would spin to line its extra stations up with those of another.
pub fn Track.new(outline: Outline, fixed: [Int], detail: Size, blur: F64 = 0.0) -> Track {
  seeds: List<Int> = if fixed.is_empty() { [landmark(outline)] } else { copy fixed }
  var stations = List<Station>(), fixed_stations = List<Int>()
  for span in simplify(outline, seeds, detail, blur) {
    if fixed.get(fixed_stations.size) == span.first { fixed_stations.push(stations.size) }
    add_stations(edit stations, outline, span, blur)
  }

  size = stations.size
  for k in 0..=size {
    stations.push(Station {
      ..stations[k],
      distance: stations[k].distance + 1.0,
      next_corner: stations[k].next_corner + outline.size(),
    })
  }

  // A loop that's to be unwound has no creases, or they'd outweigh the shape's own corners.
  var pieces = pieces_of(outline, stations)
  smooth = if outline.smoothed(fixed) is some(plain) {
    pieces_of(plain, stations)
  } else {
    copy pieces
  }

  for k in 0..size {
    crease = smooth[size + k].heading - smooth[size + k - 1].heading
    (pieces[k].crease, pieces[size + k].crease) = (crease, crease)
  }

  Track { size, stations, pieces, fixed: fixed_stations, doubt: blur * F64(least_pieces) }
}

// Returns the indexes of the corners that matter most to an outline's shape.
pub fn telling_corners(outline: Outline, detail: Size) -> List<Int> {
  simplify(outline, [landmark(outline)], detail, 0.0)
    .map(span => span.first.floor_mod(outline.size()))
}

pub fn Track.total_turn(self) -> F64 { @pieces[@size].heading - @pieces[0].heading }

// Returns the corner that's farthest from the center. The slight lean to one side breaks ties the
// same way wherever the list begins.
fn landmark(outline: Outline) -> Int {
  center = balance(outline.corners).center
  lean = Point { x: 1e-6, y: 1e-7 }
  farthest =
    outline.corners.find_max_by(corner => length_of(corner - center) + lean.dot(corner - center))
  var position: Int = farthest else panic("an outline has a corner")

  // The list may begin partway through a repeated corner, such as a flaw that was mended.
  while not outline.is_point() and outline.corner(position - 1) == outline.corner(position) {
    position -= 1
  }

  position
}

// The corners from `first` to `last`, and the one between them that strays most from a straight
// line.
// `error` is how far it strays, in whole units of `negligible`.
data Span { first: Int, last: Int, farthest: Int, error: F64 }

fn Span.new(outline: Outline, first: Int, last: Int) -> Span {
  var span = Span { first, last, farthest: first, error: 0.0 }
  if outline.is_point() { return span }

  origin = outline.corner(first)
  chord = (outline.corner(last) - origin) / outline.perimeter
  for position in first + 1..last {
    point = (outline.corner(position) - origin) / outline.perimeter
    distance = (point - nearest_on(Point.zero(), chord, point)).length()

    // If rounding broke ties, two copies of a gear would keep different teeth, and spin to match
    // them.
    error = (distance / negligible).floor()
    if error > span.error { span = Span { first, last, farthest: position, error } }
  }

  span
}

// Cuts a lap into spans at the seeds, and then at the corners that matter most to its shape
// (Douglas and Peucker's method). It stops early if every span is straight to within `blur`.
fn simplify(outline: Outline, seeds: [Int], detail: Size, blur: F64) -> List<Span> {
  ends = seeds + [seeds[0] + outline.size()]
  var spans = List.filled_by(seeds.size, k => Span.new(outline, ends[k], ends[k + 1]))
  for _ in 0..detail {
    worst = spans.find_max_by(span => span.error) else panic("a lap has a span")
    Span { first, last, farthest, error } = spans[worst]
    if error * negligible <= blur { break }
    spans[worst] = Span.new(outline, first, farthest)
    spans.insert(worst + 1, Span.new(outline, farthest, last))
  }

  spans
}

// Adds a station at the span's first corner, and more at even distances if the span is long.
fn add_stations(edit stations: List<Station>, outline: Outline, span: Span, blur: F64) {
  (start, end) = (outline.distance(span.first), outline.distance(span.last))
  stations.push(Station { distance: start, next_corner: span.first, is_corner: true })

  // The slack keeps rounding from cutting two equal edges differently.
  count = ((end - start - blur) * F64(least_pieces) - 1e-6).ceil().to_int()
    else panic("a share is at most 1")
  var next_corner = span.first
  for k in 1..count {
    distance = mix(start, end, F64(k) / F64(count))
    while outline.distance(next_corner) < distance { next_corner += 1 }
    stations.push(Station { distance, next_corner, is_corner: false })
  }
}

fn pieces_of(outline: Outline, stations: [Station]) -> List<Piece> {
  List.filled_by(stations.size - 1, k => piece_between(outline, stations[k], stations[k + 1]))
}

// Returns a straight piece with the length and the mean heading of the outline between two
// stations.
fn piece_between(outline: Outline, start: Station, end: Station) -> Piece {
  var length = 0.0, weighted = 0.0
  for edge in start.next_corner - 1..end.next_corner {
    overlap =
      min(outline.distance(edge + 1), end.distance) - max(outline.distance(edge), start.distance)
    if overlap > 0.0 {
      length += overlap
      weighted += overlap * outline.heading(edge)
    }
  }

  Piece {
    length,
    heading: if length > 0.0 { weighted / length } else { outline.heading(start.next_corner) },
  }
}
