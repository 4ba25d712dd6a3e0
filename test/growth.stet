// Checks that a plan's time doesn't grow much faster than its outlines do.
import math { tau }
import morph { Point }

const count = 400_000

// Timing against a circle allows for the speed of the machine. The slowest shape takes about 6
// times as long, and work that grows as the square of the corners takes over 100.
const most_slowdown = 25

fn circle() -> List<Point> { List.filled_by(count, k => direction(F64(k) / F64(count))) }

fn direction(turns: F64) -> Point { Point { x: (tau * turns).cos(), y: (tau * turns).sin() } }

fn sunburst() -> List<Point> {
  List.filled_by(count, k => direction(F64(k) / F64(count)) * [1.0, 0.1][k % 2])
}

fn time_to_mirror(corners: [Point]) -> Duration {
  mirrored = corners.map(corner => Point { ..corner, y: -corner.y })
  began = Clock.monotonic()
  _ = morph.plan(corners, mirrored)
  Clock.monotonic() - began
}

fn main() -> u8 {
  usual = time_to_mirror(circle())
  for (name, corners) in [("sunburst", sunburst())] {
    took = time_to_mirror(corners)
    Console.print("{name}: {took}, where a circle takes {usual}")
    if took > usual * most_slowdown {
      Log.line("the {name} is too slow")
      return 1
    }
  }

  0
}
