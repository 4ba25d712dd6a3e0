// Checks that a flaw doesn't change which way a long, winding outline runs, through the calls that
// a user has.
import math { tau }
import morph { Options, Point, plan, plan_shapes }
import random { Rng }
import vectors { vec2 }
import ./helpers/frames { frames_of }
import ./helpers/measures { area }
import ./helpers/outlines { box, direction, points, relisted, turned }
import ./helpers/pins { pins_of }

// Returns the outline of a maze whose paths and gaps are one pixel wide. Each cell is joined to the
// one on its left, or else to the one below. It runs counterclockwise from the origin.
fn maze(cells: Int, joins_left: fn(Int, Int) -> Bool) -> List<Point> {
  var pixels = Set<(Int, Int)>()
  for x in 0..cells {
    for y in 0..cells {
      pixels.add((2 * x, 2 * y))
      if x == 0 and y == 0 { continue }
      is_left = y == 0 or (x > 0 and joins_left(x, y))
      pixels.add(if is_left { (2 * x - 1, 2 * y) } else { (2 * x, 2 * y - 1) })
    }
  }

  outline_round(pixels)
}

fn outline_round(pixels: Set<(Int, Int)>) -> List<Point> {
  var next = Map<(Int, Int), (Int, Int)>()
  for (x, y) in pixels {
    if not pixels.has((x, y - 1)) { next[(x, y)] = (x + 1, y) }
    if not pixels.has((x + 1, y)) { next[(x + 1, y)] = (x + 1, y + 1) }
    if not pixels.has((x, y + 1)) { next[(x + 1, y + 1)] = (x, y + 1) }
    if not pixels.has((x - 1, y)) { next[(x, y + 1)] = (x, y) }
  }

  var corners = List<(Int, Int)>(), before: (Int, Int) = (0, 1), here: (Int, Int) = (0, 0)
  for _ in 0..next.size {
    after = next.get(here) else panic("an outline is closed")
    if before.0 != after.0 and before.1 != after.1 { corners.push(here) }
    (before, here) = (here, after)
  }

  points(corners)
}

fn flawed_maze() -> List<Point> { maze(20, (x, y) => x * y % 7 < 2) + [vec2(0.01, -0.01)] }

test "a maze whose closing corner misses keeps its area on the way to a square, and back" {
  expect flawed_maze().size == 527
  for found in [plan(flawed_maze(), box(0, 0, 39, 39)), plan(box(0, 0, 39, 39), flawed_maze())] {
    expect not found.is_reversed
    for step in 0..=100 { expect area(found.at(F64(step) / 100.0)) >= 600.0 }
  }
}

test "good pins on a flawed maze are accepted" {
  pins = pins_of([(0, 0), (1, 1), (374, 2), (525, 3)])
  expect plan(flawed_maze(), box(0, 0, 39, 39), pins) succeeds
}

test "a flawed maze runs as a part does" {
  // The stray corner takes a sliver of 39 by 0.01 off the 799 pixels.
  start = plan_shapes([flawed_maze()], [box(0, 0, 39, 39)]).at(0.0)
  expect area(start[0]).is_near(799.0 - 0.195, 1e-9)
}

// A coil runs against its maze, and has more area.
type Flaw = missed_closing | knots | coil

fn Flaw.on(self, clean: [Point], edit rng: Rng) -> List<Point> {
  match self {
    :missed_closing => clean + [clean[0] + direction(tau * rng.float()) / 100.0]
    :knots => {
      var knotted = List<Point>()
      for corner in clean {
        count = if rng.below(50) == 0 { 4 } else { 0 }
        knotted += [corner]
          + List.filled_by(count, _ => corner + direction(tau * rng.float()) / 50.0)
      }

      knotted
    }
    :coil => {
      radius = min(area(clean) / 600.0, 1.0)
      turns = (area(clean) / radius.powi(2)).to_int() else panic("an area is finite")
      clean + List.filled_by(3 * turns, k => clean[0] + direction(-tau * F64(k) / 4.0) * radius)
    }
  }
}

fn drawn_maze(cells: Int, edit rng: Rng) -> List<Point> {
  choices = List.filled_by(cells * cells, _ => rng.below(2) == 0)
  maze(cells, (x, y) => choices[x * cells + y])
}

// A bridged maze touches itself, with a flaw or without. It has a line of no width across it.
test "no flaw changes which way a maze runs" (flaw: Flaw, is_bridged: Bool, seed: u64) {
  set_time_limit(120s)
  var rng = random.new(seed)
  cells = 12 + rng.below(40)
  var clean = drawn_maze(cells, edit rng)
  if is_bridged { clean += [clean[0], vec2(F64(cells), F64(cells) + 0.5)] }

  from = turned(flaw.on(relisted(clean, rng.below(clean.size)), edit rng), tau * rng.float())
  is_backward = rng.below(2) == 0
  listed = if is_backward { from.reversed() } else { from }
  found = plan(listed, box(0, 0, 2 * cells, 2 * cells), pins_of([(0, 0)]), Options { detail: 8 })
  expect found.is_reversed == is_backward
}

test "a missed closing corner or a few knots don't make a maze shrivel" {
  var rng = random.new(u64(each(0..6)))
  (clean, flaw) = (drawn_maze(20, edit rng), each(Flaw.missed_closing, :knots))
  least_areas = [flaw.on(clean, edit rng), clean].map(from => {
    frames = frames_of(plan(from, box(0, 0, 39, 39), pins_of([(0, 0)])))
    frames.map(frame => area(frame)).min() else panic("there are frames")
  })

  expect least_areas[0] >= 0.95 * least_areas[1]
}
