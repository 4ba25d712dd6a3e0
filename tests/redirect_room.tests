// Checks that held outlines stay inside and apart after a change of course, from frames that no
// user could list as a shape.
import morph { ShapePlan, plan_shapes }
import random
import ../shapes { area, box, perimeter, points }
import ./room { depth_in, drawn_shape, six, zero }
import ./whole { Shape, hundredths }
import ./whole_pins { eight, pin, relisted_eight }
import ./whole_redirect { checked_redirect }

test "holes that are squeezing past each other stay apart" {
  first = plan_shapes(eight(), relisted_eight(), [pin(0, 0, 0, 0), pin(1, 0, 1, 0)])
  _ = checked_redirect(first, each(0.3, 0.5, 0.7), each(eight(), zero(), six()), [], 25)
}

test "holes that have closed on a line open inside their part" {
  first = plan_shapes(eight(), [points([(0, 12), (24, 12)])])
  _ = checked_redirect(first, 1.0 - each(0.0, 1e-16, 1e-14, 1e-5), each(eight(), six()), [], 25)
}

test "the rules hold through changes of course among drawn shapes" (seed: u64) {
  var rng = random.new(seed)
  var current = plan_shapes(drawn_shape(edit rng), drawn_shape(edit rng))
  for _ in 0..2 {
    fraction = [0.0, 1.0, 1.0 - 1e-15, rng.float(), rng.float()][rng.below(5)]
    current = checked_redirect(current, fraction, drawn_shape(edit rng), [], 10)
  }
}
