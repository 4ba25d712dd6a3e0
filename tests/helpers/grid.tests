// Exact geometry in whole numbers, for the slow models of touching.

pub type Spot = (Int, Int)

pub fn turn(a: Spot, b: Spot, c: Spot) -> Int {
  (b.0 - a.0) * (c.1 - a.1) - (b.1 - a.1) * (c.0 - a.0)
}

pub fn is_on(a: Spot, b: Spot, spot: Spot) -> Bool {
  turn(a, b, spot) == 0 and (a <= spot <= b or b <= spot <= a)
}
