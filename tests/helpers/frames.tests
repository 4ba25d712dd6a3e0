// Measures how a morph moves, by looking at its frames.
import morph { Plan, Point, ShapePlan }
import ./measures { difference, less_mean, perimeter }
import ./outlines { turned }
import ./shapes { Shape }

// Returns the frames at the start, and after each of some even steps.
pub fn frames_of(found: Plan, steps: Size = 20) -> List<List<Point>> {
  List.filled_by(steps + 1, k => found.at(F64(k) / F64(steps)))
}

pub fn hundredths(found: ShapePlan) -> List<Shape> {
  List.filled_by(101, k => found.at(F64(k) / 100.0))
}

// Returns the farthest that any vertex gets from where it began.
pub fn travel(found: Plan) -> F64 {
  start = found.at(0.0)
  frames_of(found).map(frame => difference(frame, start)).max() else panic("there are frames")
}

// Returns the farthest that any vertex gets from where an even turn would put it.
pub fn bending(found: Plan, angle: F64) -> F64 {
  var farthest = 0.0
  for k, frame in frames_of(found) {
    rigid = turned(found.at(0.0), angle * F64(k) / 20.0)
    farthest = max(farthest, difference(frame.map(p => p - frame[0]), rigid.map(p => p - rigid[0])))
  }

  farthest
}

// Returns the angle that the shape turns through as a whole, added up from frame to frame.
pub fn spin(found: Plan) -> F64 {
  frames = frames_of(found).map(frame => less_mean(frame))
  var angle = 0.0
  for k in 1..frames.size {
    var across = 0.0, along = 0.0
    for j, vertex in frames[k - 1] {
      across += vertex.cross(frames[k][j])
      along += vertex.dot(frames[k][j])
    }

    angle += across.atan2(along)
  }

  angle
}

// One edge as it is in each frame. `weight` is the mean of its shares of the two ends' perimeters.
pub data FollowedEdge { sides: List<Point>, weight: F64 }

pub fn follow_edges(found: Plan, steps: Size) -> List<FollowedEdge> {
  frames = frames_of(found, steps)
  (first, last) = (perimeter(frames[0]), perimeter(frames[steps]))
  List.filled_by(found.size(), k => {
    sides = frames.map(frame => frame[(k + 1) % frame.size] - frame[k])
    weight = (share(sides[0].length(), first) + share(sides[steps].length(), last)) / 2.0
    FollowedEdge { sides, weight }
  })
}

fn share(part: F64, whole: F64) -> F64 {
  if whole > 0.0 { part / whole } else { 0.0 }
}

// Adds up the edge's turns between the frames in which it has a length.
pub fn FollowedEdge.turn(self) -> F64 {
  seen = @sides.filter(side => side.length() > 1e-9)
  var turn = 0.0
  for j in 1..seen.size {
    turn += seen[j - 1].cross(seen[j]).atan2(seen[j - 1].dot(seen[j]))
  }

  turn
}

// Returns the shape's turn in degrees, which is the mean of its edges' turns, by length.
pub fn mean_turn(found: Plan) -> F64 {
  follow_edges(found, 20).sum(edge => edge.weight * edge.turn()).to_degrees()
}
