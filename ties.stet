// Finds the outlines that pins pair with each other, and refuses the pins that can't all be kept.
import ./morph { Pin, ShapePin, ShapeProblem }
import ./nesting { Nesting }

// `pin` is the first that gave the outline this partner.
data Tie { partner: Size, pin: ShapePin }

// Each list has an item for each outline of one shape. `pins` goes by the first shape's.
pub type Ties { from: List<Tie?>, to: List<Tie?>, pins: List<List<Pin>> }

pub fn Ties.new(pins: [ShapePin], from: Nesting, to: Nesting) -> Ties fails ShapeProblem {
  (from_count, to_count) = (from.holders.size, to.holders.size)
  var ties = Ties {
    from: List.filled(from_count, none),
    to: List.filled(to_count, none),
    pins: List.filled(from_count, []),
  }

  for pin in pins {
    if not (0 <= pin.from_outline < from_count and 0 <= pin.to_outline < to_count) {
      fail :no_such_outline(pin)
    }

    if from.depths[pin.from_outline] != to.depths[pin.to_outline] { fail :depths_differ(pin) }
    ties.pins[pin.from_outline].push(Pin { from: pin.from_corner, to: pin.to_corner })

    var first: Size? = pin.from_outline, last: Size? = pin.to_outline
    while first is some(a) and last is some(b) {
      if ties.from[a] is some(tie) {
        if tie.partner == b { break }
        fail :two_partners(tie.pin, pin)
      }

      if ties.to[b] is some(tie) { fail :two_partners(tie.pin, pin) }
      (ties.from[a], ties.to[b]) = (Tie { partner: b, pin }, Tie { partner: a, pin })
      (first, last) = (from.holders[a], to.holders[b])
    }
  }

  ties
}

// Returns the outline that one of the first shape's has to become.
pub fn Ties.partner_of(self, from: Size) -> Size? { @from[from]?.partner }

pub fn Ties.is_taken(self, to: Size) -> Bool { @to[to] is not none }

pub fn Ties.pins_on(self, from: Size?) -> List<Pin> {
  if from is some(index) { @pins[index] } else { [] }
}
