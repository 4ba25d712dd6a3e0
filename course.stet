// Says where one outline is at each time, as the steps of an alignment go by. Step k lasts from
// time k to time k + 1, and goes at an even speed.
import ./geometry { mix, negligible }
import ./morph { Fraction }
import ./outline { Outline }
import ./track { Track }

pub type Course {
  outline: Outline,
  // The position of the first corner that's reached, and each corner's time from there on.
  pub readonly first: Int,
  pub readonly times: List<F64>,
  // The distance round the outline at each whole time.
  distances: List<F64>,
  // What's added to every heading.
  rewind: F64 = 0.0,
} where times.size == outline.size()

// `strides` has the number of pieces in each step, and makes one lap from the station `start`.
pub fn Course.new(
  take outline: Outline,
  track: Track,
  start: Size,
  strides: [Size],
  rewind: F64 = 0.0,
) -> Course {
  var times = List<F64>(), distances: List<F64> = [track.stations[start].distance], at = start
  for step, stride in strides {
    (here, next) = (track.stations[at], track.stations[at + stride])
    for position in here.next_corner..next.next_corner {
      times.push(F64(step) + share(outline.distance(position), here.distance, next.distance))
    }

    distances.push(next.distance)
    at += stride
  }

  Course { outline, first: track.stations[start].next_corner, times, distances, rewind }
}

// Returns the course that's at each of these distances in turn, and then finishes its lap. Where
// they go backward, it waits halfway.
pub fn Course.through(take outline: Outline, marks: [F64]) -> Course {
  claim result.times.size == outline.size()

  var farthest = marks + [marks[0] + 1.0], nearest = copy farthest
  for k in 1..marks.size {
    farthest[k] = marks[k].clamp(farthest[k - 1], marks[0] + 1.0)
  }

  for k in reverse 1..marks.size { nearest[k] = marks[k].clamp(marks[0], nearest[k + 1]) }
  distances = List.filled_by(marks.size + 1, k => (farthest[k] + nearest[k]) / 2.0)
  first = outline.position_at(marks[0])
  times = List.filled_by(outline.size(), offset => {
    distance = outline.distance(first + offset)
    step = distances[1..marks.size].partition_point(end => end <= distance)
    F64(step) + share(distance, distances[step], distances[step + 1])
  })

  Course { outline, first, times, distances }
}

// Returns the heading of an edge, which is counted from the first corner.
pub fn Course.heading(self, offset: Int) -> F64 { @outline.heading(@first + offset) + @rewind }

// Returns how far along an edge the outline is at a time. The edge is counted from the first
// corner.
pub fn Course.along(self, offset: Int, time: F64) -> Fraction {
  (start, end) = (@outline.distance(@first + offset), @outline.distance(@first + offset + 1))
  share(@distance_at(time), start, end)
}

// Returns the time of a corner, and of those before it that are in the same place.
pub fn Course.times_at(self, position: Int) -> List<F64> {
  count = position + 1 - @outline.position_at(@outline.distance(position) - negligible)
  List.filled_by(count, k => @times[(position - k - @first).floor_mod(@times.size)])
}

pub fn Course.step_count(self) -> Int { @distances.size - 1 }

pub fn Course.step_length(self, step: Int) -> F64 { @distances[step + 1] - @distances[step] }

pub fn Course.heading_at(self, time: F64) -> F64 {
  @heading(@outline.position_at(@distance_at(time)) - 1 - @first)
}

pub fn Course.distance_at(self, time: F64) -> F64 {
  // The end of the lap belongs to the last step.
  step = min(time.floor().to_int() else panic("times are finite"), @distances.size - 2)
  (start, end) = (@distances[step], @distances[step + 1])
  min(mix(start, end, time - F64(step)), end)
}

// Returns how far a distance is from `start` to `end`. Rounding can put it just outside them.
fn share(distance: F64, start: F64, end: F64) -> F64 {
  if end > start { ((distance - start) / (end - start)).clamp(0.0, 1.0) } else { 0.0 }
}
