// Morphs two outlines of a million corners each, with no pins and then with many.
import math { tau }
import morph { Pin, Point }

const count = 1_000_000

fn flower(petals: F64) -> List<Point> {
  List.filled_by(count, k => {
    angle = tau * F64(k) / F64(count)
    Point { x: angle.cos(), y: angle.sin() } * (1.0 + 0.3 * (petals * angle).sin())
  })
}

fn perimeter(corners: [Point]) -> F64 {
  List.filled_by(corners.size, k => (corners[(k + 1) % corners.size] - corners[k]).length()).sum()
}

fn main() -> u8 {
  (from, to) = (flower(3.0), flower(5.0))
  for pin_count in [0, 10_000] {
    pins = List.filled_by(pin_count, k => Pin { from: k * 100, to: k * 100 + 7 })
    began = Clock.monotonic()
    plan = morph.plan(from, to, pins)
    halfway = plan.at(0.5)
    Console.print("{pin_count} pins: {halfway.size} vertices in {Clock.monotonic() - began}")

    // Neither flower comes within 0.7 of its center. Petals that unbend may reach out farther.
    is_full = halfway.all(vertex => vertex.length() >= 0.7)
    if not is_full
        or not perimeter(halfway).is_near((perimeter(from) + perimeter(to)) / 2.0, 1e-9) {
      Log.line("the halfway frame has lost its shape")
      return 1
    }
  }

  0
}
