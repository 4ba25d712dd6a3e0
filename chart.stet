// Describes one match between two outlines, and measures how it turns and moves them.
import math { tau }
import ./course { Course }
import ./geometry { length_of }
import ./outline { Outline }
import ./overlay { Pair }
import ./walk { same_time }

// This many samples in a lap find its turn to within a degree.
const turn_samples = 1000

// `turn` is the angle that the shape turns through as a whole. `is_overlaid` says that the outlines
// were matched by laying one on the other.
pub data Chart { from: Course, to: Course, turn: F64, is_overlaid: Bool = false }

// Whether every corner of both outlines has a time.
pub spec fn Chart.covers(self, from: Outline, to: Outline) -> Bool {
  @from.times.size == from.size() and @to.times.size == to.size()
}

// Returns whether two corners are reached together, and so is every repeat of them.
pub fn Chart.joins(self, pair: Pair) -> Bool {
  times = @from.times_at(pair.from) + @to.times_at(pair.to)
  times.all(time => (time - times[0]).abs() <= same_time)
}

// Returns the heading that an edge ends at, given its headings on the two outlines. If they're
// overlaid, a loop that only one has is small, so it shrinks away and isn't unwound.
pub fn Chart.last_heading(self, from: F64, to: F64) -> F64 {
  if @is_overlaid { to - tau * ((to - from - @turn) / tau).round() } else { to }
}

// Returns the mean of the edges' turns. Where corners slide, that can be well beyond the turn that
// lays one outline on the other.
pub fn Chart.mean_turn(self) -> F64 { @samples().sum(each => @turn_at(each.time) * each.length) }

// Returns the root mean square of the edges' turns.
pub fn Chart.typical_turn(self) -> F64 {
  @samples().sum(each => @turn_at(each.time).powi(2) * each.length).sqrt()
}

// Returns the farthest that an edge turns, either way.
pub fn Chart.widest_turn(self) -> F64 {
  @samples().map(each => @turn_at(each.time).abs()).max() else panic("a lap has a sample")
}

// Returns the farthest that the match moves a place, if the outlines lie as these do.
pub fn Chart.travel(self, from: Outline, to: Outline) -> F64 {
  var farthest = 0.0
  for each in @samples() {
    start = from.point_at(@from.distance_at(each.time))
    farthest = max(farthest, length_of(to.point_at(@to.distance_at(each.time)) - start))
  }

  farthest
}

fn Chart.turn_at(self, time: F64) -> F64 {
  first = @from.heading_at(time)
  @last_heading(first, @to.heading_at(time)) - first
}

// `length` is the share of the lap that the sample stands for.
data Sample { time: F64, length: F64 }

fn Chart.samples(self) -> List<Sample> {
  var samples = List<Sample>()
  for step in 0..@from.step_count() {
    length = (@from.step_length(step) + @to.step_length(step)) / 2.0
    count = (length * F64(turn_samples)).ceil().to_int() else panic("a share is at most 1")
    for k in 0..count {
      samples.push(Sample {
        time: F64(step) + (F64(k) + 0.5) / F64(count),
        length: length / F64(count),
      })
    }
  }

  samples
}
