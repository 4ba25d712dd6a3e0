// Checks that a plan's time doesn't grow much faster than its outlines do.
import math { tau }
import morph { Point }
import random

const count = 400_000

// Timing against a circle allows for the speed of the machine. The slowest shape takes about 6
// times as long, and work that grows as the square of the corners takes over 100.
const most_slowdown = 25

fn circle() -> List<Point> { List.filled_by(count, k => direction(F64(k) / F64(count))) }

fn direction(turns: F64) -> Point { Point { x: (tau * turns).cos(), y: (tau * turns).sin() } }

fn sunburst() -> List<Point> {
  List.filled_by(count, k => direction(F64(k) / F64(count)) * [1.0, 0.1][k % 2])
}

// Its teeth lie level, one above another.
fn comb() -> List<Point> {
  teeth = List.filled_by(count, k => Point {
    x: [0.0, 1.0, 1.0, 0.0][k % 4],
    y: F64(k / 2 * 2) / F64(count),
  })

  teeth + [Point { x: -0.1, y: 1.0 }, Point { x: -0.1, y: 0.0 }]
}

// It winds out, and back in between its own turns.
fn spiral() -> List<Point> {
  arm = List.filled_by(count / 2, k => direction(F64(k) / 4.0) * F64(k + 4))
  arm + arm.reversed().map(corner => corner - corner.normalize_or_zero())
}

fn scribble() -> List<Point> {
  var rng = random.new(1)
  List.filled_by(count, _ => Point { x: rng.float(), y: rng.float() })
}

type AwkwardOutline = comb | upright_comb | sunburst | spiral | scribble | coil | shuttle | dot

fn AwkwardOutline.corners(self) -> List<Point> {
  match self {
    :comb => comb()
    :upright_comb => comb().map(corner => Point { x: corner.y, y: corner.x })
    :sunburst => sunburst()
    :spiral => spiral()
    :scribble => scribble()
    :coil => List.filled_by(count, k => direction(F64(k) / 60.0))
    :shuttle => List.filled_by(count, k => Point { x: F64(k % 2), y: 0.0 })
    :dot => List.filled(count, Point.zero())
  }
}

fn time_to_mirror(corners: [Point]) -> Duration {
  mirrored = corners.map(corner => Point { ..corner, y: -corner.y })
  began = Clock.monotonic()
  _ = morph.plan(corners, mirrored)
  Clock.monotonic() - began
}

fn main() -> u8 {
  usual = time_to_mirror(circle())
  for shape in AwkwardOutline.all {
    took = time_to_mirror(shape.corners())
    Console.print("{shape.name}: {took}, where a circle takes {usual}")
    if took > usual * most_slowdown {
      Log.line("the {shape.name} is too slow")
      return 1
    }
  }

  0
}
