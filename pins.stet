// Puts the user's pins in the order that they're reached, and refuses those that can't all be kept.
import ./morph { Pin, Problem, can_all_be_kept, share_a_corner, would_cross }
import ./walk { Stop, Walk, are_rising }
import ./winding { Ends }

// The order in which two outlines' corners are taken, and where the pins join them.
pub data Laps { from: Walk, to: Walk, stops: List<Stop> }

pub fn Laps.new(ends: Ends, pins: [Pin]) -> Laps fails Problem {
  claim succeeds == are_good(pins, ends)
  claim if fails problem { names_bad_pins(problem, pins, ends) }

  for pin in pins {
    if not (0 <= pin.from < ends.from.size and 0 <= pin.to < ends.to.size) {
      fail :pin_out_of_range(pin)
    }
  }

  // Beginning at the lowest pin keeps the order that they're listed in from mattering.
  first = pins.min_by(pin => pin.from) else Pin { from: 0, to: 0 }
  from = Walk { size: ends.from.size, first: first.from, is_reversed: false }
  to = Walk { size: ends.to.size, first: first.to, is_reversed: ends.is_reversed }
  Laps { from, to, stops: stops_for(pins, from, to) }
}

// Returns a stop for each different pin.
fn stops_for(pins: [Pin], from: Walk, to: Walk) -> List<Stop> fails Problem {
  proved require not from.is_reversed
  proved require every pin in pins { is_within(pin, from, to) }
  proved require pins.is_empty() or pins.has(Pin { from: from.first, to: to.first })
  claim succeeds == can_all_be_kept(pins, to.is_reversed)
  claim never fails :no_corners(_)
  claim never fails :bad_corner(_, _)
  claim never fails :pin_out_of_range(_)
  claim if fails :pins_share_corner(a, b) { share_a_corner(a, b, pins) }
  claim if fails :pins_cross(a, b, c) { would_cross(a, b, c, pins, to.is_reversed) }
  claim if succeeds { are_rising(result, from.size, to.size) }
  claim if succeeds {
    every pin in pins {
      any stop in result { is_stop_for(stop, pin, from, to) }
    }
  }

  if pins.is_empty() { return [] }
  first = Pin { from: from.first, to: to.first }
  proof seen_from_first(pins, from, to)

  sorted = pins.sorted_by(each => from.offset(each.from))
  var stops: List<Stop> = [Stop { from: 0, to: 0 }], last = first
  for at, pin in sorted {
    invariant pins.has(last) and are_rising(stops, from.size, to.size)
    invariant stops.size >= 1 and is_stop_for(stops[stops.size - 1], last, from, to)
    invariant last == if at == 0 { first } else { sorted[at - 1] }
    invariant every k in 0..at {
      any stop in stops { is_stop_for(stop, sorted[k], from, to) }
    }

    invariant every k in 0..at { sorted[k] == last or precedes(sorted[k], last, from, to) }
    invariant every j in 0..at {
      every k in 0..at { agree(sorted[j], sorted[k], from, to) }
    }

    prove pins.has(pin) and from.offset(last.from) <= from.offset(pin.from)
    if pin == last { continue }
    if pin.from == last.from or pin.to == last.to { fail :pins_share_corner(last, pin) }
    if pin.to == first.to { fail :pins_share_corner(first, pin) }
    if to.offset(pin.to) < to.offset(last.to) { fail :pins_cross(first, last, pin) }
    stops.push(Stop { from: from.offset(pin.from), to: to.offset(pin.to) })
    last = pin
  }

  stops
}

// Returns whether pins go backward round `to` as they go forward round `from`, or none if they go
// as often each way, as any two do. Pins that are in order only step the other way at the seam.
pub fn go_backward(pins: [Pin]) -> Bool? {
  sorted = pins.sorted_by(pin => (pin.from, pin.to))
  var lead = 0
  for k, pin in sorted {
    next = sorted[(k + 1) % sorted.size]
    lead += Int(next.to < pin.to) - Int(next.to > pin.to)
  }

  if lead == 0 { none } else { lead > 0 }
}

pub spec fn names_corners(pin: Pin, ends: Ends) -> Bool {
  0 <= pin.from < ends.from.size and 0 <= pin.to < ends.to.size
}

pub spec fn are_good(pins: [Pin], ends: Ends) -> Bool {
  (every pin in pins { names_corners(pin, ends) }) and can_all_be_kept(pins, ends.is_reversed)
}

pub spec fn names_bad_pins(problem: Problem, pins: [Pin], ends: Ends) -> Bool {
  match problem {
    :no_corners(_) | :bad_corner(_, _) => false
    :pin_out_of_range(pin) => pins.has(pin) and not names_corners(pin, ends)
    :pins_share_corner(a, b) => share_a_corner(a, b, pins)
    :pins_cross(a, b, c) => would_cross(a, b, c, pins, ends.is_reversed)
  }
}

pub spec fn is_stop_for(stop: Stop, pin: Pin, from: Walk, to: Walk) -> Bool {
  is_within(pin, from, to) and stop.from == from.offset(pin.from) and stop.to == to.offset(pin.to)
}

pub spec fn is_within(pin: Pin, from: Walk, to: Walk) -> Bool {
  0 <= pin.from < from.size and 0 <= pin.to < to.size
}

// Whether both walks reach pin a before pin b.
spec fn precedes(a: Pin, b: Pin, from: Walk, to: Walk) -> Bool {
  is_within(a, from, to)
    and is_within(b, from, to)
    and from.offset(a.from) < from.offset(b.from)
    and to.offset(a.to) < to.offset(b.to)
}

spec fn agree(a: Pin, b: Pin, from: Walk, to: Walk) -> Bool {
  a == b or precedes(a, b, from, to) or precedes(b, a, from, to)
}

// Once both outlines are cut open at one pin, it's enough to compare the others two at a time.
proof fn seen_from_first(pins: [Pin], from: Walk, to: Walk) {
  require not from.is_reversed, every pin in pins { is_within(pin, from, to) }
  require pins.has(Pin { from: from.first, to: to.first })
  claim can_all_be_kept(pins, to.is_reversed) == every a in pins {
    every b in pins { agree(a, b, from, to) }
  }
}
