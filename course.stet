// Says where one outline is at each time, as the steps of an alignment go by. Step k lasts from
// time k to time k + 1, and goes at an even speed.
import math { tau }
import ./alignment { Weights, align }
import ./geometry { mix }
import ./outline { Outline }
import ./track { Track }
import ./walk { Stop }

pub type Course {
  outline: Outline,
  // The position of the first corner that's reached, and each corner's time from there on.
  pub readonly first: Int,
  pub readonly times: List<F64>,
  // The distance round the outline at each whole time.
  distances: List<F64>,
  // What's added to every heading.
  rewind: F64 = 0.0,
} where times.size == outline.size()

// Searches for the best match between two outlines, and returns the course of each.
pub fn chart(
  from: Outline,
  to: Outline,
  stops: [Stop],
  weights: Weights,
  detail: Size,
  blur: F64,
) -> (Course, Course) {
  claim result.0.times.size == from.size() and result.1.times.size == to.size()

  from_track = Track.new(from, stops.map(stop => stop.from), detail, blur)
  to_track = Track.new(to, stops.map(stop => stop.to), detail, blur)
  found = align(from_track, to_track, weights)
  from_course = Course.new(from, from_track, found.from_start, found.steps.map(step => step.from))
  var to_course = Course.new(to, to_track, found.to_start, found.steps.map(step => step.to))

  // Whole turns are taken off, so that the shape goes the short way round.
  to_course.rewind = -tau * (found.mean_turn(from_track, to_track) / tau).round()
  (from_course, to_course)
}

// `strides` has the number of pieces in each step, and makes one lap from the station `start`.
fn Course.new(take outline: Outline, track: Track, start: Size, strides: [Size]) -> Course {
  var times = List<F64>(), distances: List<F64> = [track.stations[start].distance], at = start
  for step, stride in strides {
    (here, next) = (track.stations[at], track.stations[at + stride])
    for position in here.next_corner..next.next_corner {
      times.push(F64(step) + share(outline.distance(position), here.distance, next.distance))
    }

    distances.push(next.distance)
    at += stride
  }

  Course { outline, first: track.stations[start].next_corner, times, distances }
}

// Returns the heading of an edge, which is counted from the first corner.
pub fn Course.heading(self, offset: Int) -> F64 { @outline.heading(@first + offset) + @rewind }

// Returns how far along an edge the outline is at a time. The edge is counted from the first
// corner.
pub fn Course.along(self, offset: Int, time: F64) -> F64 {
  // The end of the lap belongs to the last step.
  step = min(time.floor().to_int() else panic("times are finite"), @distances.size - 2)
  (start, end) = (@distances[step], @distances[step + 1])
  distance = min(mix(start, end, time - F64(step)), end)
  along =
    share(distance, @outline.distance(@first + offset), @outline.distance(@first + offset + 1))
  if offset < @times.size - 1 { return along }

  // The lap ends on the edge where it began, and rounding mustn't carry it past its own start.
  min(along, share(@distances[0], @outline.distance(@first - 1), @outline.distance(@first)))
}

// Returns how far a distance is from `start` to `end`. Rounding can put it just outside them.
fn share(distance: F64, start: F64, end: F64) -> F64 {
  if end > start { ((distance - start) / (end - start)).clamp(0.0, 1.0) } else { 0.0 }
}
