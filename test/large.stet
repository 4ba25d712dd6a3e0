// Morphs two outlines of a million corners each, with no pins, with many, with jitter, and as
// rounded copies, and then changes course.
import math { tau }
import morph { Pin, Point }
import random

const count = 1_000_000

// Both flowers reach 1.3 from the origin.
const most_reach = 1.1 * 1.3

fn flower(petals: F64) -> List<Point> {
  List.filled_by(count, k => {
    angle = tau * F64(k) / F64(count)
    Point { x: angle.cos(), y: angle.sin() } * (1.0 + 0.3 * (petals * angle).sin())
  })
}

fn perimeter(corners: [Point]) -> F64 {
  List.filled_by(corners.size, k => (corners[(k + 1) % corners.size] - corners[k]).length()).sum()
}

// The jitter is too small to see, but makes the outline some 50 times as long.
fn jittered(corners: [Point], seed: u64) -> List<Point> {
  var rng = random.new(seed), shaken = List<Point>()
  for corner in corners {
    shaken.push(corner + Point { x: rng.float() - 0.5, y: rng.float() - 0.5 } * 0.001)
  }

  shaken
}

fn rounded(corners: [Point]) -> List<Point> {
  corners.map(corner => corner.map(part => (part * 100.0).round() / 100.0))
}

fn main() -> u8 {
  (from, to) = (flower(3.0), flower(5.0))
  for pin_count in [0, 10_000] {
    pins = List.filled_by(pin_count, k => Pin { from: k * 100, to: k * 100 + 7 })
    began = Clock.monotonic()
    plan = morph.plan(from, to, pins)
    halfway = plan.at(0.5)
    Console.print("{pin_count} pins: {halfway.size} vertices in {Clock.monotonic() - began}")

    // Neither flower comes within 0.7 of its center. Petals that unbend may reach out farther.
    is_full = halfway.all(vertex => 0.7 <= vertex.length() <= most_reach + 1e-9)
    is_at_limit = halfway.any(vertex => vertex.length() >= most_reach - 1e-9)
    shortfall = (perimeter(from) + perimeter(to)) / 2.0 - perimeter(halfway)
    if not is_full or not (shortfall.abs() <= 1e-9 or (shortfall > 0.0 and is_at_limit)) {
      Log.line("the halfway frame has lost its shape")
      return 1
    }
  }

  began = Clock.monotonic()
  halfway = morph.plan(jittered(from, 1), jittered(from, 2)).at(0.5)
  Console.print("jitter: {halfway.size} vertices in {Clock.monotonic() - began}")
  if not halfway.all(vertex => 0.68 <= vertex.length() <= 1.32) {
    Log.line("the jittery flower has changed its size")
    return 1
  }

  rounded_at = Clock.monotonic()
  grown = morph.plan(rounded(to.map(p => p * 8.0)), rounded(to.map(p => p * 10.0)))
  (start, finish) = (grown.at(0.0), grown.at(1.0))
  Console.print("rounded: {start.size} vertices in {Clock.monotonic() - rounded_at}")
  for k, vertex in start {
    if (vertex * 1.25 - finish[k]).length() > 0.3 {
      Log.line("the rounded flower has turned")
      return 1
    }
  }

  redirected_at = Clock.monotonic()
  onward = grown.redirected(0.5, from)
  Console.print("redirected: {onward.size()} vertices in {Clock.monotonic() - redirected_at}")
  if not onward.at(0.5).all(vertex => 3.0 <= vertex.length() <= 8.0) {
    Log.line("the redirected flower has lost its shape")
    return 1
  }

  0
}
