// Walks round two outlines together, and decides the order in which their corners are reached.
//
// Times say when each corner is due, but only as advice. Whatever they hold, every corner is
// reached once and in order.

// Corners that are due this close together are reached at once.
pub const same_time = 1e-6

// A lap of an outline's corners. An *offset* counts corners from the first one that's reached.
pub data Walk { size: Size, first: Size, is_reversed: Bool } where first < size

// Returns the index of a corner in the outline's own list. The offsets -1 and `size` are the
// neighbors across the seam.
pub fn Walk.corner(self, offset: Int) -> Size {
  require -1 <= offset <= @size

  index = if @is_reversed { @first - offset } else { @first + offset }
  if index < 0 { index + @size } else if index >= @size { index - @size } else { index }
}

pub fn Walk.offset(self, corner: Int) -> Size {
  require 0 <= corner < @size

  offset = if @is_reversed { @first - corner } else { corner - @first }
  if offset < 0 { offset + @size } else { offset }
}

// Returns the same lap, begun some corners later.
pub fn Walk.advanced(self, count: Int) -> Walk {
  Walk { ..self, first: @corner(count.floor_mod(@size)) }
}

// Returns an outline's corners in the order that they're reached.
pub fn Walk.arrange<T: Copy>(self, corners: [T]) -> List<T> {
  List.filled_by(@size, offset => corners[@corner(offset)])
}

// Undoes `arrange`.
pub fn Walk.restore<T: Copy>(self, arranged: [T]) -> List<T> {
  List.filled_by(@size, corner => arranged[@offset(corner)])
}

// A vertex as one outline sees it: at the corner with this offset, or on the edge that follows it.
// A vertex that comes before the first corner has the offset -1.
pub data Progress { offset: Int, is_corner: Bool }

pub spec fn Progress.is_at(self, offset: Int) -> Bool { @is_corner and @offset == offset }

// The vertices so far, as one outline sees them, and the number of its corners among them.
pub type Trail { pub readonly marks: List<Progress> = [], pub readonly corners: Size = 0 }
  // The offset begins at -1, and goes up by one at each corner and nowhere else.
  claim every k, mark in @marks {
    mark.offset == (if k == 0 { -1 } else { @marks[k - 1].offset }) + Int(mark.is_corner)
  }

  claim @corners == if @marks.is_empty() { 0 } else { @marks[@marks.size - 1].offset + 1 }

  // So the corners are all there, and in order.
  claim every mark in @marks { Int(mark.is_corner) - 1 <= mark.offset < @corners }
  claim every offset in 0..@corners {
    any mark in @marks { mark.is_at(offset) }
  }
  claim every later, mark in @marks {
    every k in 0..later { @marks[k].offset + Int(mark.is_corner) <= mark.offset }
  }

fn Trail.add(edit self, is_corner: Bool) {
  claim @corners == old @corners + Int(is_corner)
  claim @marks == old @marks + [Progress { offset: @corners - 1, is_corner }]

  if is_corner { @corners += 1 }
  @marks.push(Progress { offset: @corners - 1, is_corner })
}

// All three have an item for each vertex.
pub data Weave { from: Trail, to: Trail, times: List<F64> }

// The offsets of two corners that have to be reached together.
pub data Stop { from: Size, to: Size }

// Whether the stops are all within the two outlines, and rise on both.
pub spec fn are_rising(stops: [Stop], from_size: Int, to_size: Int) -> Bool {
  (every stop in stops { stop.from < from_size and stop.to < to_size })
    and every k in 1..stops.size {
      stops[k - 1].from < stops[k].from and stops[k - 1].to < stops[k].to
    }
}

pub spec fn is_made(stop: Stop, from: [Progress], to: [Progress]) -> Bool {
  any k in 0..min(from.size, to.size) { from[k].is_at(stop.from) and to[k].is_at(stop.to) }
}

// Returns a vertex for each corner of either outline, or one for both where they're due together or
// make a stop.
pub fn interleave(from_times: [F64], to_times: [F64], stops: [Stop]) -> Weave {
  proved require are_rising(stops, from_times.size, to_times.size)
  claim result.from.corners == from_times.size and result.to.corners == to_times.size
  claim result.from.marks.size == result.times.size and result.to.marks.size == result.times.size
  claim result.times.size <= from_times.size + to_times.size
  claim every stop in stops { is_made(stop, result.from.marks, result.to.marks) }

  var from = Trail {}, to = Trail {}, times = List<F64>(), stops_made: Size = 0
  while from.corners < from_times.size or to.corners < to_times.size {
    invariant from.marks.size == times.size and to.marks.size == times.size
    invariant times.size <= from.corners + to.corners
    invariant if stops.get(stops_made) is some(next) {
      from.corners <= next.from and to.corners <= next.to
    }

    invariant every k in 0..stops_made { is_made(stops[k], from.marks, to.marks) }

    // An outline that has reached the next stop, or its end, waits there for the other.
    stop = stops.get(stops_made) else Stop { from: from_times.size, to: to_times.size }
    (from_waits, to_waits) = (from.corners == stop.from, to.corners == stop.to)
    lead: Lead = match (from_waits, to_waits) {
      (true, true) => :both
      (true, false) => :to
      (false, true) => :from
      (false, false) => lead_at(from_times[from.corners], to_times[to.corners])
    }

    if from_waits and to_waits { stops_made += 1 }
    times.push(if lead is :to { to_times[to.corners] } else { from_times[from.corners] })
    from.add(lead is not :to)
    to.add(lead is not :from)
  }

  Weave { from, to, times }
}

// Which outline has the next corner.
type Lead = from | to | both

fn lead_at(from_time: F64, to_time: F64) -> Lead {
  if (from_time - to_time).abs() <= same_time { return :both }
  if from_time < to_time { :from } else { :to }
}
