// Walks round two outlines together, and decides the order in which their corners are reached.
//
// Times say when each corner is due, but only as advice. Whatever they hold, every corner is
// reached once and in order.

// Corners that are due this close together are reached at once.
const same_time = 1e-6

// A lap of an outline's corners. An *offset* counts corners from the first one that's reached.
pub data Walk { size: Size, first: Size, is_reversed: Bool } where first < size

// Returns the index of a corner in the outline's own list. The offsets -1 and `size` are the
// neighbors across the seam.
pub fn Walk.corner(self, offset: Int) -> Size {
  require -1 <= offset <= @size

  index = if @is_reversed { @first - offset } else { @first + offset }
  if index < 0 { index + @size } else if index >= @size { index - @size } else { index }
}

pub fn Walk.offset(self, corner: Int) -> Size {
  require 0 <= corner < @size

  offset = if @is_reversed { @first - corner } else { corner - @first }
  if offset < 0 { offset + @size } else { offset }
}

// Returns the same lap, begun some corners later.
pub fn Walk.advanced(self, count: Int) -> Walk {
  Walk { ..self, first: @corner(count.floor_mod(@size)) }
}

// Returns an outline's corners in the order that they're reached.
pub fn Walk.arrange<T: Copy>(self, corners: [T]) -> List<T> {
  List.filled_by(@size, offset => corners[@corner(offset)])
}

// A vertex as one outline sees it: at the corner with this offset, or on the edge that follows it.
// A vertex that comes before the first corner has the offset -1.
pub data Progress { offset: Int, is_corner: Bool }

// The vertices so far, as one outline sees them, and the number of its corners among them.
pub type Trail { pub readonly marks: List<Progress> = [], pub readonly corners: Size = 0 }

fn Trail.add(edit self, is_corner: Bool) {
  if is_corner { @corners += 1 }
  @marks.push(Progress { offset: @corners - 1, is_corner })
}

// All three have an item for each vertex.
pub data Weave { from: Trail, to: Trail, times: List<F64> }

// The offsets of two corners that have to be reached together.
pub data Stop { from: Size, to: Size }

// Returns a vertex for each corner of either outline, or one for both where they're due together or
// make a stop. The stops have to rise on both sides.
pub fn interleave(from_times: [F64], to_times: [F64], stops: [Stop]) -> Weave {
  var from = Trail {}, to = Trail {}, times = List<F64>(), stops_made: Size = 0
  while from.corners < from_times.size or to.corners < to_times.size {
    // An outline that has reached the next stop, or its end, waits there for the other.
    stop = stops.get(stops_made) else Stop { from: from_times.size, to: to_times.size }
    (from_waits, to_waits) = (from.corners == stop.from, to.corners == stop.to)
    lead: Lead = match (from_waits, to_waits) {
      (true, true) => :both
      (true, false) => :to
      (false, true) => :from
      (false, false) => lead_at(from_times[from.corners], to_times[to.corners])
    }

    if from_waits and to_waits { stops_made += 1 }
    times.push(if lead is :to { to_times[to.corners] } else { from_times[from.corners] })
    from.add(lead is not :to)
    to.add(lead is not :from)
  }

  Weave { from, to, times }
}

// Which outline has the next corner.
type Lead = from | to | both

fn lead_at(from_time: F64, to_time: F64) -> Lead {
  if (from_time - to_time).abs() <= same_time { return :both }
  if from_time < to_time { :from } else { :to }
}
