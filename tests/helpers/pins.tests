// Short ways to write pins, and a pinned morph that several tests try.
import morph { Pin, Plan, Point, ShapePin, plan }
import vectors { vec2 }
import ./outlines { thin_u }

pub fn pins_of(pairs: [(Int, Int)]) -> List<Pin> { pairs.map(((from, to)) => Pin { from, to }) }

pub fn pin(from_outline: Int, from_corner: Int, to_outline: Int, to_corner: Int) -> ShapePin {
  ShapePin { from_outline, from_corner, to_outline, to_corner }
}

// Two pins can't cross, so they're good unless they share a corner.
pub fn good_pins(drawn: [(u8, u8); 2], from: [Point], to: [Point]) -> List<Pin> {
  pins = drawn.map(((a, b)) => Pin { from: Int(a) % from.size, to: Int(b) % to.size })
  if pins[0].from == pins[1].from or pins[0].to == pins[1].to { pins[..1] } else { pins }
}

// Bends the arms of the thin U, which may have more corners after its own, until they point the
// other way.
pub fn flip(letter: [Point]) -> Plan {
  flipped = thin_u().map(corner => vec2(corner.x, 24.0 - corner.y))
  plan(letter, flipped, pins_of([(0, 1), (1, 0), (4, 5), (5, 4)]))
}
