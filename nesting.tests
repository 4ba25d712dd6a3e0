import random
import ./tests/helpers/outlines { box, points, thin_u }

test "a target's rings hold each other, in any order and direction, and at any scale" {
  scale = each(1e-300, 1.0, 1e278)
  shape = [box(4, 4, 20, 20).reversed(), box(8, 8, 16, 16), box(0, 0, 24, 24)]
  nesting = Nesting.new(shape.map(corners => corners.map(corner => corner * scale)))
  expect nesting.holders == [2, 0, none] and nesting.depths == [1, 2, 0]
}

test "a U doesn't hold what lies between its arms" {
  expect Nesting.new([thin_u(), box(10, 10, 12, 12)]).unheld == [0, 1]
}

test "a bow tie with no area on balance only holds the outer of two rings" {
  bow_tie = points([(0, 0), (40, 20), (40, 0), (0, 20)])
  expect Nesting.new([bow_tie, box(1, 6, 9, 14), box(3, 8, 7, 12)]).holders == [none, 0, 1]
}

data Span { low: Int, high: Int }
data Block { x: Span, y: Span }

fn Span.holds(self, other: Span) -> Bool { @low < other.low and other.high < @high }

fn Span.meets(self, other: Span) -> Bool { @low <= other.high and other.low <= @high }

fn Block.holds(self, other: Block) -> Bool { @x.holds(other.x) and @y.holds(other.y) }

fn Block.touches(self, other: Block) -> Bool {
  @x.meets(other.x) and @y.meets(other.y) and not @holds(other) and not other.holds(self)
}

fn Block.area(self) -> Int { (@x.high - @x.low) * (@y.high - @y.low) }

fn drawn_span(edit rng: random.Rng, size: Int) -> Span {
  low = 20 - size + rng.below(7)
  Span { low, high: low + 2 * size + rng.below(3) }
}

test "boxes nest and are refused as the rules say" (seed: u64) {
  var rng = random.new(seed), blocks = List<Block>()
  for _ in 0..2 + rng.below(3) {
    size = rng.below(20)
    blocks.push(Block { x: drawn_span(edit rng, size), y: drawn_span(edit rng, size) })
  }

  least_areas =
    blocks.map(inner => blocks.filter(outer => outer.holds(inner)).map(outer => outer.area()).min())
  nesting = Nesting.new(blocks.map(b => box(b.x.low, b.y.low, b.x.high, b.y.high))) catch touch {
    expect touch.first < touch.second and blocks[touch.first].touches(blocks[touch.second])
    expect least_areas[touch.first] is not none or least_areas[touch.second] is not none
    return
  }

  for k, block in blocks {
    expect nesting.holders[k].map(holder => blocks[holder].area()) == least_areas[k]
    if nesting.holders[k] is some(holder) {
      expect blocks[holder].holds(block) and blocks.count(other => other.touches(block)) == 1
    }
  }
}
