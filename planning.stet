// Makes the plan for one pair of outlines, whether it's alone or in a whole shape.
part of morph

import ./chart { Chart }
import ./course { Course }
import ./matching { Carriage, Choice, choose_match }
import ./outline { Outline }
import ./pins { Laps, are_good, names_bad_pins }
import ./walk { Trail, Weave, interleave }
import ./winding { Winding }

internal fn plan_between(
  ends: Ends,
  pins: [Pin],
  options: Options,
  carriage: Carriage = Carriage {},
) -> Plan fails Problem {
  claim succeeds == are_good(pins, ends)
  claim if fails problem { names_bad_pins(problem, pins, ends) }
  claim if succeeds { result.is_reversed == ends.is_reversed }
  claim if succeeds { result.size() <= ends.from.size + ends.to.size }
  claim if succeeds { result.is_true_to(ends.from, ends.to, pins) }
  claim if succeeds {
    shows_every_insertion(result.start.vertices, result.from_places(), ends.from)
      and shows_every_insertion(result.finish.vertices, result.to_places(), ends.to)
  }

  laps = Laps.new(ends, pins)
  winding = ends.winding(laps.to)
  Choice { chart, from, to, added_turn } = choose_match(ends, laps, winding, options, carriage)
  weave = interleave(chart.from.times, chart.to.times, laps.stops)
  (from_places, to_places) = places_of(weave, chart, laps)
  matches = List.filled_by(from_places.size, k => Match { from: from_places[k], to: to_places[k] })

  // Without these steps, the claims on order take the longer search.
  prove identical(matches.map(each => each.from), from_places)
  prove identical(matches.map(each => each.to), to_places)

  // Each pin is a stop, each stop is a vertex, and numbering that vertex gives the pin back.
  prove every pin in pins { is_matched(pin, matches) } by {
    prove laps.from.corner(laps.from.offset(pin.from)) == pin.from
    prove laps.to.corner(laps.to.offset(pin.to)) == pin.to
    prove any k in 0..matches.size {
      weave.from.marks[k].is_at(laps.from.offset(pin.from))
        and weave.to.marks[k].is_at(laps.to.offset(pin.to))
    }
  }

  (from_headings, to_headings) = edge_headings(weave, chart, from, to)
  start = pose_of(ends.from, laps.from.restore(from.corners), from_places, from_headings, winding)
  var finish = pose_of(ends.to, laps.to.restore(to.corners), to_places, to_headings, winding)

  // The search's turn can be out where a repeated corner opens, or a loop unwinds across the seam.
  finish.take_short_way(start)
  if added_turn != 0.0 { finish.add_turn(added_turn) }
  Plan { matches, is_reversed: ends.is_reversed, start, finish }
}

// Returns each vertex's place on each outline.
fn places_of(weave: Weave, chart: Chart, laps: Laps) -> (List<Place>, List<Place>) {
  proved require weave.from.corners == laps.from.size and weave.to.corners == laps.to.size

  // A frame begins at the lowest pin, or else wherever the search chose.
  is_pinned = not laps.stops.is_empty()
  from_lap = if is_pinned { laps.from } else { laps.from.advanced(chart.from.first) }
  to_lap = if is_pinned { laps.to } else { laps.to.advanced(chart.to.first) }
  from = places_on(from_lap, weave.from, chart.from, weave.times)
  to = places_on(to_lap, weave.to, chart.to, weave.times)
  (from, to)
}

// Returns each vertex's place on one outline, numbered as the user listed it.
fn places_on(lap: Walk, trail: Trail, course: Course, times: [F64]) -> List<Place> {
  proved require trail.corners == lap.size
  claim result.size == trail.marks.size
  claim every k, place in result { is_place_for(place, trail.marks[k], lap) }
  claim goes_round_once(result, lap.size, lap.is_reversed)
  claim advances_along_edges(result)
  claim every index in 0..lap.size {
    any place in result { place.is_corner(index) }
  } by {
    prove any mark in trail.marks { mark.is_at(lap.offset(index)) }
  }

  var places = List<Place>()
  for k, mark in trail.marks {
    invariant places.size == k and every j in 0..k { is_place_for(places[j], trail.marks[j], lap) }
    invariant every place in places { place.is_within_edge() }
    invariant every j in 1..k { places[j].is_not_behind(places[j - 1]) }
    invariant if k > 0 and trail.marks[k - 1].offset == lap.size - 1 {
      places[0].is_not_behind(places[k - 1])
    }

    corner = lap.corner(mark.offset)
    if mark.is_corner {
      places.push(:corner(corner))
      continue
    }

    // Rounding mustn't put a vertex behind the one before, or carry the lap past its own start.
    least = if places.last() is some(:between(_, _, previous)) { previous } else { 0.0 }
    most = if mark.offset == lap.size - 1 and places[0] is :between(_, _, first) {
      first
    } else {
      1.0
    }

    along = course.along(mark.offset, times[k]).clamp(least, most)
    places.push(:between(corner, lap.corner(mark.offset + 1), along))
  }

  places
}

// Returns the heading of the edge after each vertex, at the start and at the finish.
fn edge_headings(weave: Weave, chart: Chart, from: Outline, to: Outline) -> (List<F64>, List<F64>) {
  first = weave.from.marks.map(mark => chart.from.heading(mark.offset))
  last = List.filled_by(
    weave.to.marks.size,
    k => chart.last_heading(first[k], chart.to.heading(weave.to.marks[k].offset)),
  )

  // An outline that's all in one place has no headings of its own, so the other just grows from it.
  match (from.is_point(), to.is_point()) {
    (false, false) => (first, last)
    (false, true) => (first, first)
    (true, false) => (last, last)
    (true, true) => (last, first)
  }
}

fn pose_of(
  corners: [Point],
  mended: [Point],
  places: [Place],
  headings: [F64],
  winding: Winding,
) -> Pose {
  claim result.vertices.size == places.size
  claim shows_every_insertion(result.vertices, places, corners)
  claim every k, place in places {
    if place is :corner(index) {
      index < corners.size and identical(result.vertices[k], corners[index])
    }
  }

  claim if every index in 0..corners.size {
    any place in places { place.is_corner(index) }
  } {
    shows_every_corner(result.vertices, places, corners)
  }

  vertices = places.map(place => point_at(corners, place))
  if mended == corners { return Pose.new(vertices, headings, winding) }
  Pose.flawed(vertices, places.map(place => point_at(mended, place)), headings, winding)
}

fn point_at(corners: [Point], place: Place) -> Point {
  match place {
    :corner(index) => corners[index]
    :between(before, after, along) => corners[before] + (corners[after] - corners[before]) * along
  }
}

// Whether a plan keeps the rules on corners, order and pins.
internal spec fn Plan.is_true_to(self, from: [Point], to: [Point], pins: [Pin]) -> Bool {
  traces(@start.vertices, @from_places(), from, false)
    and traces(@finish.vertices, @to_places(), to, @is_reversed)
    and every pin in pins { is_matched(pin, @matches) }
}
