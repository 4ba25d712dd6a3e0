// Finds the outlines that pins pair with each other, and refuses the pins that can't all be kept.
import ./morph { ShapePin, ShapeProblem }
import ./nesting { Nesting }

// `pin` is the first that gave the outline this partner.
data Tie { partner: Size, pin: ShapePin }

// Each list has an item for each outline of one shape.
pub type Ties { from: List<Tie?>, to: List<Tie?> }

pub fn Ties.new(pins: [ShapePin], from: Nesting, to: Nesting) -> Ties fails ShapeProblem {
  claim if succeeds {
    every pin in pins {
      names_outlines(pin, from, to)
        and from.depths[pin.from_outline] == to.depths[pin.to_outline]
        and result.pairs(pin)
    }
  }

  claim if fails :no_such_outline(pin) { pins.has(pin) and not names_outlines(pin, from, to) }
  claim if fails :depths_differ(pin) {
    pins.has(pin)
      and names_outlines(pin, from, to)
      and from.depths[pin.from_outline] != to.depths[pin.to_outline]
  }

  (from_count, to_count) = (from.depths.size, to.depths.size)
  var ties = Ties { from: List.filled(from_count, none), to: List.filled(to_count, none) }

  for pin in pins {
    if not (0 <= pin.from_outline < from_count and 0 <= pin.to_outline < to_count) {
      fail :no_such_outline(pin)
    }

    if from.depths[pin.from_outline] != to.depths[pin.to_outline] { fail :depths_differ(pin) }

    var first: Size? = pin.from_outline, last: Size? = pin.to_outline
    while first is some(a) and last is some(b) {
      invariant ties.pairs(pin) or (first == pin.from_outline and last == pin.to_outline)

      if ties.from[a] is some(tie) {
        if tie.partner == b { break }
        fail :two_partners(tie.pin, pin)
      }

      if ties.to[b] is some(tie) { fail :two_partners(tie.pin, pin) }
      (ties.from[a], ties.to[b]) = (Tie { partner: b, pin }, Tie { partner: a, pin })
      (first, last) = (from.holders[a], to.holders[b])
    }
  }

  ties
}

// Returns the outline that one of the first shape's has to become.
pub fn Ties.partner_of(self, from: Size) -> Size? { @from[from]?.partner }

pub fn Ties.is_taken(self, to: Size) -> Bool { @to[to] is not none }

pub spec fn names_outlines(pin: ShapePin, from: Nesting, to: Nesting) -> Bool {
  0 <= pin.from_outline < from.depths.size and 0 <= pin.to_outline < to.depths.size
}

pub spec fn Ties.pairs(self, pin: ShapePin) -> Bool {
  0 <= pin.from_outline < @from.size and @partner_of(pin.from_outline) == pin.to_outline
}
