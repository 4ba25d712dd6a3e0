// Puts the user's pins in the order that they're reached, and refuses those that can't all be kept.
import ./morph { Pin, Problem }
import ./walk { Stop, Walk }

// Returns a stop for each different pin. Both walks have to begin at the first pin.
pub fn stops_for(pins: [Pin], from: Walk, to: Walk) -> List<Stop> fails Problem {
  first = pins.first() else return []
  var stops: List<Stop> = [Stop { from: 0, to: 0 }], last = first
  for pin in pins.sorted_by(each => from.offset(each.from)) {
    if pin == last { continue }
    if pin.from == last.from or pin.to == last.to { fail :pins_share_corner(last, pin) }
    if pin.to == first.to { fail :pins_share_corner(first, pin) }
    if to.offset(pin.to) < to.offset(last.to) { fail :pins_cross(first, last, pin) }
    stops.push(Stop { from: from.offset(pin.from), to: to.offset(pin.to) })
    last = pin
  }

  stops
}
